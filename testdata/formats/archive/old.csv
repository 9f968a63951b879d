SDH,GW,old,1,1-1-1
