time,action,item,into,product,from
2027-01-04T07:00+01:00,move,carton,depot,,
2027-01-04T07:00+01:00,receive,OXY-1,cooler,oxytocin,
2027-01-04T07:00+01:00,receive,PRO-1,carton,propofol,
2027-01-04T07:00+01:00,receive,SUT-1,carton,sutures,
2027-01-04T19:00+01:00,move,carton,crate,,
2027-01-04T19:00+01:00,move,cooler,crate,,
2027-01-05T16:00+03:00,move,carton,truck,,
2027-01-05T16:00+03:00,move,cooler,truck,,
2027-01-05T16:00+03:00,split,OXY-1B,carton,,OXY-1
2027-01-05T19:00+03:00,move,carton,storeroom,,
2027-01-05T19:00+03:00,move,OXY-1,fridge,,
2027-01-05T19:00+03:00,move,OXY-1B,fridge,,
2027-01-05T19:00+03:00,receive,PRO-2,storeroom,propofol,
2027-01-06T08:00+03:00,split,OXY-1C,storeroom,,OXY-1
2027-01-06T08:00+03:00,split,SUT-1B,storeroom,,SUT-1
2027-01-06T12:30+03:00,move,OXY-1C,fridge,,
2027-01-06T12:30+03:00,finish,SUT-1B,,,
