# Notes

## Open questions about the spec
- **Should a minute before an entrance's gap say that the gap touched it?** The entries that are
  missed in a gap are spread backward, so an earlier minute can get a small share of them, which
  lengthens its queue and its wait. We say no: blind time only runs through an estimate's own minute,
  and warns of figures that are too low. The share is listed as that minute's correction.

## Rules that must always hold
1. The corrected queue length is never negative.
2. Raw counts plus the listed corrections equal the corrected counts exactly.
3. A counter that has stopped reporting is never taken as evidence that the queue is empty.
4. Everyone in an accepted report is counted once, and a refused report changes nothing.
5. Minutes are settled once each, in order, and a settled minute never changes.
6. No miscount is carried past an empty queue, and counts that already add up are left alone.
7. A wait is never negative. Unless it's unknown, it's the mean that the corrected counts give,
   first in, first out.
8. A minute is only idle if one lane was open all through it, and enough idle time does settle.
9. The caller gets every estimate that's new or has changed, in order, and each queue length follows
   from the one before.
10. No provisional estimate rests on an entrance's silence without saying so, by its blind time and,
    in the silent minute itself, by an unknown wait. A settled estimate has neither.
11. Nobody leaves in a minute in which every lane was closed throughout.

## Other rules
- One silent counter keeps every wait provisional until it's back, or its lane is reported as closed.
- Nothing is settled without idle time, however long that takes.
- Two entrances that are silent for the same minute add two minutes of blind time.
- A correction adds as few people as will explain the counts. Misses on the two sides that cancel
  out can't be seen.
- Missed entries go before the raw queue length's lowest point, and missed exits after it. Each
  minute's share follows its count, and silent time weighs 50 times its side's average flow.
- A missed exit that would fall while every lane is closed goes in the next minute in which one isn't.
- Extra exits correct the entries at once, in provisional estimates. Exits wait for an empty queue.
- A report that spans minutes is divided among them by time. If it counted anyone, none of it is idle.
- A report that overlaps an earlier one from its counter, or begins before the first unsettled
  minute, is refused whole. So is one of more than 1,000,000 people.
- `Closed` means nothing on an entrance, or on a report that counted people.
- While every lane is closed nothing settles, so a day that ends with no idle time is settled at the
  next day's first.
- The queue is taken to begin empty. Anyone who was already in it is later taken for a missed entry.
- If the caller's clock steps back, the library's stays where it was.
