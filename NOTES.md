# Notes

## Open questions about the spec
- **Should a lane's lost report split a closure in two?** We say yes, since a closure is unbroken.
  So if someone joins at 02:00, a closed lane loses its report for 03:00 and nobody joins for the
  next hour, the queue is taken to be empty at 03:01, and they're settled as leaving at 03:00. The
  alternative is to let a closure run on through silence, without counting that time.

## Rules that must always hold
1. The corrected queue length is never negative.
2. Raw counts plus the listed corrections equal the corrected counts exactly.
3. A counter that has stopped reporting is never taken as evidence that the queue is empty.
4. Everyone in an accepted report is counted once, and a refused report changes nothing.
5. Minutes are settled once each, in order, and a settled minute never changes.
6. No miscount is carried past an empty queue, and counts that already add up are left alone.
7. A wait is never negative. Unless it's unknown, it's the mean that the corrected counts give,
   first in, first out.
8. A minute is only idle if one lane was open all through it, and enough idle time does settle.
9. The caller gets every estimate that's new or has changed, in order, and each queue length follows
   from the one before.
10. No provisional estimate rests on an entrance's silence without saying so, by its blind time and,
    in the silent minute itself, by an unknown wait. A settled estimate has neither.
11. Nobody leaves in a minute in which every lane was closed throughout.
12. Nothing settles without idle time or a long closure, and a counter's silence never counts toward
    either.
13. A long closure does settle the minutes before it, and takes nobody who joined during it out of
    the queue.
14. No wait spans a lane's silence without saying so, settled or not.

## Other rules
- One silent counter keeps every wait provisional until it's back, or its lane is reported as closed.
- Minutes wait for idle time or a long closure, however long that takes.
- Two counters that are silent for the same minute add two minutes of blind time or lane silence.
- A correction adds as few people as will explain the counts. Misses on the two sides that cancel
  out can't be seen.
- Missed entries go before the raw queue length's lowest point, and missed exits after it. Each
  minute's share follows its count, and silent time weighs 50 times its side's average flow.
  Closed lanes count toward that average, though not toward the usual flow.
- The people who would pass in silent time at the usual flow are rounded up to a whole person. Only
  silent time in the minutes that may take missed people counts toward that.
- A missed exit that would fall while every lane is closed goes in the next minute when one isn't.
- Extra exits correct the entries at once, in provisional estimates. Exits wait for an empty queue.
- A report that spans minutes is divided among them by time. If it counted anyone, none of it is idle.
- A report that overlaps an earlier one from its counter, or begins before the first unsettled
  minute, is refused whole. So is one of more than 1,000,000 people.
- `Closed` means nothing on an entrance, or on a report that counted people.
- A long closure's own minutes begin the next stretch, so they stay provisional until that settles.
- The queue is taken to begin empty. Anyone who was already in it is later taken for a missed entry.
- If the caller's clock steps back, the library's stays where it was.
