SDH,GW,a,1,1-1-1
# A commentSDH,GW,b,1,1-1-2

SDH,GW,c,1,1-1-3