door,2027-01-08T06:00:00Z,2027-01-08T06:01:00Z,10,open
lane1,2027-01-08T06:00:00Z,2027-01-08T06:01:00Z,0,open
lane2,2027-01-08T06:00:00Z,2027-01-08T06:01:00Z,0,open
door,2027-01-08T06:03:00Z,2027-01-08T06:04:00Z,10,open
lane1,2027-01-08T06:03:00Z,2027-01-08T06:04:00Z,5,open
lane2,2027-01-08T06:03:00Z,2027-01-08T06:04:00Z,5,open
door,2027-01-08T06:04:00Z,2027-01-08T06:05:00Z,0,open
lane1,2027-01-08T06:04:00Z,2027-01-08T06:05:00Z,5,open
lane2,2027-01-08T06:04:00Z,2027-01-08T06:05:00Z,5,open
door,2027-01-08T06:05:00Z,2027-01-08T06:08:00Z,0,open
lane1,2027-01-08T06:05:00Z,2027-01-08T06:08:00Z,0,open
lane2,2027-01-08T06:05:00Z,2027-01-08T06:08:00Z,0,open
