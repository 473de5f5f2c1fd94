door,2027-01-08T06:00:00Z,2027-01-08T06:01:00Z,12,open
lane,2027-01-08T06:00:00Z,2027-01-08T06:01:00Z,9,open
door,2027-01-08T06:01:00Z,2027-01-08T06:02:00Z,10,open
lane,2027-01-08T06:01:00Z,2027-01-08T06:02:00Z,9,open
door,2027-01-08T06:02:00Z,2027-01-08T06:03:00Z,8,open
lane,2027-01-08T06:02:00Z,2027-01-08T06:03:00Z,9,open
empty,2027-01-08T06:03:00Z
