PDH,GW,a,1,1-1-1
,,,,,,,,,,
SDH
SDH,GW,a,1,1-1
SDH,GW,a,1,1-1-1-1
SDH,GW,a,1,1-1-1,spare
SDH,GW,a,-1,1-1-1
SDH,GW,a,1,1--1
SONET,GW,a,1,1
SONET,GW,a,1,1,1,spare
SONET,GW,a,1,1,1x
SONET,GW,a,9223372036854775808,1,1
SDH,GW,a,1,18446744073709551617-1-1
