product,absolute_min,absolute_max,hot_above,max_hot_time,max_mkt,max_unknown_time
oxytocin,0,30,8,2d,15,2h
propofol,2,40,25,12h,25,4h
sutures,-10,50,30,3d,30,12h
