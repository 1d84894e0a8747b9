building,kind,east,north
Ward Hospital,hospital,60,420
Tejukaya Chawl,home,120,190
Sai Sadan,home,150,830
Municipal School,school,-200,600
Kamgar Niwas,home,-420,-560
