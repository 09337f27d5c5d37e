time,place,celsius
2027-01-04T06:00Z,cooler,4.0
2027-01-04T08:00Z,cooler,4.1
2027-01-04T10:00Z,cooler,4.2
2027-01-04T12:00Z,cooler,4.3
2027-01-04T14:00Z,cooler,4.4
2027-01-04T16:00Z,cooler,4.4
2027-01-04T18:00Z,cooler,4.5
2027-01-04T20:00Z,cooler,4.4
2027-01-04T22:00Z,cooler,4.3
2027-01-05T00:00Z,cooler,4.3
2027-01-05T02:00Z,cooler,4.4
2027-01-05T04:00Z,cooler,4.8
2027-01-05T06:00Z,cooler,5.3
2027-01-05T08:00Z,cooler,6.1
2027-01-05T10:00Z,cooler,7.0
2027-01-05T12:00Z,cooler,7.8
2027-01-05T14:00Z,cooler,8.6
