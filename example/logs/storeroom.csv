time,place,celsius
2027-01-05T19:00+03:00,storeroom,24
2027-01-05T21:00+03:00,storeroom,23
2027-01-05T23:00+03:00,storeroom,22
2027-01-06T01:00+03:00,storeroom,21.5
2027-01-06T03:00+03:00,storeroom,21
2027-01-06T05:00+03:00,storeroom,21
2027-01-06T07:00+03:00,storeroom,22
2027-01-06T09:00+03:00,storeroom,23.5
2027-01-06T11:00+03:00,storeroom,24.5
2027-01-06T13:00+03:00,storeroom,26
