# SONET,gateway,circuit,STS-1,VT group,VT2
SONET,NYC-1,LON-NYC 001,1,1,1
SONET,NYC-1,LON-NYC 002,3,7,2
SONET,NYC-1,PAR-CHI 001,5,4,3
SONET,NYC-1,PAR-CHI 002,4,3,2
