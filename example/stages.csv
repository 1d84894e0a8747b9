stage,minimum_db
Lalbaug,95
Ganesh Galli,92
Parel Naka,100
Chinchpokli,85
