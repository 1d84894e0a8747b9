stage,east,north,direction,level_db,from,to
Lalbaug,0,0,20,112,18:00,22:00
Lalbaug,8,0,340,112,18:00,22:00
Ganesh Galli,260,180,270,108,19:00,23:00
Ganesh Galli,260,186,,98,19:00,22:00
Parel Naka,150,900,180,106,10:00,22:00
Chinchpokli,-500,-700,200,96,17:00,22:00
