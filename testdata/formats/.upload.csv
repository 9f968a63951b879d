SDH,GW,half