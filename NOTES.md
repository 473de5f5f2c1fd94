# Notes

## Open questions about the spec
- Should a sighting also end no stretch if a hold ended within the minute before it, or while a lane
  is silent in its own? For now it does end one, as the rule is worded, and that still erases the
  hold's wait. If the lane reopens at 06:20:55, takes its eight people in 06:21, and staff see nobody
  at 06:21:55, they settle at 0 s with no warning. So they do if the lane reopens at 06:21, and its
  report on that minute is later than the grace.

## Rules that must always hold
1. The corrected queue length is never negative, with or without an allowance.
2. Raw counts plus the listed corrections equal the corrected counts exactly. An allowance is part
   of the correction, and never of the raw count.
3. A counter that has stopped reporting is never taken as evidence that the queue is empty.
4. Everyone in an accepted report is counted once, through any number of restarts, and a refused
   report changes nothing.
5. Minutes are settled once each, in order, and a settled minute never changes.
6. No miscount is carried past an empty queue, and counts that already add up are left alone. A
   provisional estimate's allowance is the one exception to that, and to adding no exits and as few
   people as it can.
7. A wait is never negative. Unless it's unknown, it's the mean that the corrected counts give,
   first in, first out.
8. A minute is only idle if one lane was open all through it, and enough idle time does settle.
9. The caller gets every estimate that's new or has changed, in order, and each queue length follows
   from the one before.
10. No provisional estimate rests on an entrance's silence without saying so, by its blind time and,
    in the silent minute itself, by an unknown wait. A settled estimate has neither.
11. Nobody leaves in a minute in which every lane was closed throughout.
12. Nothing settles without idle time, a long closure or a sighting, and a counter's silence never
    counts toward any of them.
13. A long closure does settle the minutes before it, and takes nobody who joined during it out of
    the queue.
14. No wait spans a lane's silence without saying so, settled or not.
15. What's been learned never changes a settled estimate, or when it settles. A settled estimate has
    no allowance.
16. The sign never rests on a counter's silence without saying so.
17. With no sighting, every answer is what the reports alone give.
18. A refused sighting changes nothing, and no sighting changes a settled estimate.
19. No minute settles without saying how long each side was silent in its stretch.

## Other rules
- One silent counter keeps every wait provisional until it's back, its lane is reported as closed, or
  there's a sighting.
- Minutes wait for idle time, a long closure or a sighting, however long that takes.
- A sighting shows that the queue was empty as its minute began, whether or not the counters are
  reporting. Its stretch settles at the first `Advance` by which all its minutes are due an estimate.
- If every lane was closed throughout the minute before a sighting's, it waits until its own minute
  is due too. It's accepted, but ends no stretch, if the lanes have a raw count in that minute by
  then, or if someone was counted in during that closure.
- The earliest evidence ends a stretch, and idle minutes are counted afresh after it. A closure that's
  known to be long comes before a sighting during it, but a sighting doesn't wait longer for that.
- A sighting is refused for a bad `now`, then for being later than now, with no grace, and then for
  being before the first unsettled minute. One within that minute, or a repeat, changes nothing.
- Two counters that are silent for the same minute add two minutes of blind time, lane silence or
  stretch silence.
- Beyond any allowance, a correction adds as few people as will explain the counts. Misses on the
  two sides that cancel out can't be seen.
- Missed entries go before the raw queue length's lowest point, and missed exits after it. Each
  minute's share follows its count, and silent time weighs 50 times its side's average flow.
  Closed lanes count toward that average, though not toward the usual flow.
- The people who would pass in silent time at the usual flow are rounded up to a whole person. Only
  silent time in the minutes that may take missed people counts toward that.
- A missed exit that would fall while every lane is closed goes in the next minute when one isn't. If
  a sighting ends a stretch during a closure, its missed exits all go before that closure.
- Extra exits correct the entries at once, in provisional estimates. Exits beyond the allowance wait
  for an empty queue.
- A report that spans minutes is divided among them by time. If it counted anyone, none of it is idle.
- A report that overlaps an earlier one from its counter, or begins before the first unsettled
  minute, is refused whole. So is one of more than 1,000,000 people.
- `Closed` means nothing on an entrance, or on a report that counted people.
- A long closure's own minutes begin the next stretch, so they stay provisional until that settles.
- A lane's lost report splits a closure in two.
- The queue is taken to begin empty. Anyone who was already in it is later taken for a missed entry.
- If the caller's clock steps back, the library's stays where it was.
- Each stretch adds its raw counts to the two learned totals as it settles, and both are then halved
  until neither is over 100,000. It teaches nothing if its counts differ by more than a tenth of the
  larger, or all of a side's silent time is more than one in 200 of the seconds that its usual flow
  is taken over. The totals can be read, and given as a setting, from 0 to 100,000.
- While both totals are at least 5,000, the side with the smaller gets an allowance in provisional
  minutes. Its running total is that side's raw count since the first unsettled minute, times the
  totals' difference, divided by the smaller, rounded down.
- An allowance counts as counted people in sharing out missed entries, and in the usual flow.
- The sign is for the latest estimated minute, as of the last `Advance` that wasn't refused, even
  one that didn't move the clock. It's closed if every lane was, unknown if a counter was silent in
  that minute, 0 s if nobody's queueing, and otherwise the queue length over the pace, rounded up,
  or unknown with no pace. It always gives each side's silent time in the provisional minutes.
  A minute that a sighting has settled still gives unknown, and not 0 s, by those rules.
- In Go, a sign's wait stops at the longest `time.Duration`, which only wild counts can reach.
- The pace is the mean of the corrected exits in the latest ten provisional minutes in which no lane
  was silent and the lanes weren't all closed.
- The small caller takes a new minute, or a new warning, as a change of the sign. It prints no sign
  until a minute is estimated.
- The small caller warns of stretch silence last on the line, even for a minute with no arrivals.
- The small caller's queue begins in the minute of the first line that's accepted, even a sighting. A
  refused line gives its warning and changes nothing else. A line of five fields is a report, even
  from a counter named `empty`.
