# Frames for each try. x2100 is a run that died 2100 frames into the section.
Forest: 5400 5460 5520 5580 5700 5940
Mines: 9000 9120 9180 9420 9600 x2100
Tower: 7200 7260 7380 7740 x3300 x6000
Dragon: 10800 10860 11040 11160 11400 x9000
