stem,defect,from_cm,to_cm
101,dry branches,620,980
102,rot,0,140
103,crook,690,770
103,dry branches,900,1100
105,crook,380,470
