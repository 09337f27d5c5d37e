time,place,celsius
2027-01-04T18:00Z,crate,17
2027-01-04T19:00Z,crate,15.5
2027-01-04T20:00Z,crate,14
2027-01-04T21:00Z,crate,12.5
2027-01-04T22:00Z,crate,11
2027-01-04T23:00Z,crate,10.5
2027-01-05T00:00Z,crate,10
2027-01-05T01:00Z,crate,10
2027-01-05T02:00Z,crate,10.5
2027-01-05T03:00Z,crate,14
2027-01-05T04:00Z,crate,19
2027-01-05T05:00Z,crate,23
2027-01-05T06:00Z,crate,26.5
2027-01-05T07:00Z,crate,30
2027-01-05T08:00Z,crate,34
2027-01-05T09:00Z,crate,38.5
2027-01-05T10:00Z,crate,43.5
2027-01-05T11:00Z,crate,41
2027-01-05T12:00Z,crate,36
