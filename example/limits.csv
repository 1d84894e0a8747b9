kind,from,to,limit_db
home,06:00,22:00,55
home,22:00,06:00,45
school,07:00,18:00,50
hospital,06:00,22:00,50
hospital,22:00,06:00,40
