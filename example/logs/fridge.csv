time,place,celsius
2027-01-05T19:00+03:00,fridge,5.2
2027-01-05T21:00+03:00,fridge,4.9
2027-01-05T23:00+03:00,fridge,4.8
2027-01-06T01:00+03:00,fridge,4.6
2027-01-06T03:00+03:00,fridge,4.5
2027-01-06T05:00+03:00,fridge,4.5
2027-01-06T07:00+03:00,fridge,4.9
2027-01-06T09:00+03:00,fridge,5.4
2027-01-06T11:00+03:00,fridge,5.8
2027-01-06T13:00+03:00,fridge,6.0
