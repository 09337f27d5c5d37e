time,place,celsius
2027-01-04T07:00+01:00,depot,17.5
2027-01-04T13:00+01:00,depot,18.2
