# A comment
SDH,GW,LON-NYC 1,2,3-7-1

  SONET , GW ,	LON-NYC 1 , 006 , 7 , 1 
SDH,GW,wide,0,4-8-9223372036854775807
