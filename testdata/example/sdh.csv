# SDH,gateway,circuit,VC-4,K-L-M
SDH,NYC-1,LON-NYC 001,1,1-1-1
SDH,NYC-1,LON-NYC 002,1,3-7-2
SDH,NYC-1,PAR-CHI 001,2,2-4-3
SDH,NYC-1,PAR-CHI 002,2,1-2-3
SDH,BOS-1,ROM-BOS 001,2,1-8-1
SDH,BOS-1,SPARE,1,1-1-1
