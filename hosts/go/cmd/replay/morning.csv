door,2027-01-08T06:00:00Z,2027-01-08T06:01:00Z,12,open
lane1,2027-01-08T06:00:00Z,2027-01-08T06:01:00Z,2,open
lane2,2027-01-08T06:00:00Z,2027-01-08T06:01:00Z,0,closed
door,2027-01-08T06:01:00Z,2027-01-08T06:02:00Z,15,open
lane1,2027-01-08T06:01:00Z,2027-01-08T06:02:00Z,4,open
lane2,2027-01-08T06:01:00Z,2027-01-08T06:02:00Z,3,open
door,2027-01-08T06:02:00Z,2027-01-08T06:03:00Z,8,open
lane1,2027-01-08T06:02:00Z,2027-01-08T06:03:00Z,4,open
lane2,2027-01-08T06:02:00Z,2027-01-08T06:03:00Z,4,open
door,2027-01-08T06:03:00Z,2027-01-08T06:04:00Z,3,open
lane1,2027-01-08T06:03:00Z,2027-01-08T06:04:00Z,4,open
lane2,2027-01-08T06:03:00Z,2027-01-08T06:04:00Z,4,open
door,2027-01-08T06:04:00Z,2027-01-08T06:05:00Z,0,open
lane1,2027-01-08T06:04:00Z,2027-01-08T06:05:00Z,4,open
lane2,2027-01-08T06:04:00Z,2027-01-08T06:05:00Z,4,open
door,2027-01-08T06:05:00Z,2027-01-08T06:06:00Z,0,open
lane1,2027-01-08T06:05:00Z,2027-01-08T06:06:00Z,2,open
lane2,2027-01-08T06:05:00Z,2027-01-08T06:06:00Z,0,closed
door,2027-01-08T06:06:00Z,2027-01-08T06:07:00Z,0,open
lane1,2027-01-08T06:06:00Z,2027-01-08T06:07:00Z,0,open
lane2,2027-01-08T06:06:00Z,2027-01-08T06:07:00Z,0,closed
door,2027-01-08T06:07:00Z,2027-01-08T06:08:00Z,0,open
lane1,2027-01-08T06:07:00Z,2027-01-08T06:08:00Z,0,open
lane2,2027-01-08T06:07:00Z,2027-01-08T06:08:00Z,0,closed
door,2027-01-08T06:08:00Z,2027-01-08T06:09:00Z,0,open
lane1,2027-01-08T06:08:00Z,2027-01-08T06:09:00Z,0,open
lane2,2027-01-08T06:08:00Z,2027-01-08T06:09:00Z,0,closed
