candidate,telescope,time,filter,magnitude,error,limit
AT2027aa,North,2027-01-04T09:10:00Z,r,,,21.0
AT2027aa,South,2027-01-05T23:30:00Z,r,19.21,0.04,
AT2027aa,South,2027-01-05T23:30:00Z,r,19.21,0.04,
AT2027aa,Broker,61410.9792,r,19.21,0.04,
AT2027aa,North,2027-01-07T09:00:00Z,r,20.08,0.06,
AT2027ab,Patrol,2027-01-04T10:00:00Z,r,,,18.5
AT2027ab,South,2027-01-06T00:10:00Z,r,20.40,0.09,
AT2027ab,South,2027-01-06T03:40:00Z,r,20.47,0.10,
AT2027ac,North,2027-01-04T09:20:00Z,g,,,21.2
AT2027ac,North,2027-01-06T09:15:00Z,g,19.80,0.07,
AT2027ac,Patrol,2027-01-07T10:00:00Z,g,,,18.9
AT2027ad,South,2027-01-06T00:20:00Z,r,19.62,0.05,
AT2027ad,South,2027-01-09T00:25:00Z,r,19.50,0.05,
AT2027ae,North,2027-01-04T09:30:00Z,g,,,21.1
AT2027ae,North,2027-01-06T09:25:00Z,g,18.10,0.03,
AT2027ae,North,2027-01-06T10:25:00Z,g,,,21.0
AT2027af,Patrol,2027-01-06T10:05:00Z,r,17.30,0.05,
AT2027ag,South,2027-01-06T00:40:00Z,r,19.90,0.06,
N26xyz,North,2026-12-20T10:00:00Z,r,20.30,0.11,
