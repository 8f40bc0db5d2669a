@30240360 T+1210,P101325;W00340
@30240840 T+2190,P101310;W01200
@30241800 T+1475,P101180;W00820
@30242280 T+2x40,P101050;W01530
@30242340 T+2405,P101045;W01610
@30243240 T+0950,P100720;W02410
@30243720 T+1330,P100810;W01890
