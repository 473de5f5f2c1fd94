# Notes

There are no open questions about the spec.

## Rules that must always hold
1. The corrected queue length is never negative, with or without an allowance.
2. Raw counts plus the listed corrections equal the corrected counts exactly. An allowance is part
   of the correction, and never of the raw count.
3. Nothing settles without idle time, a long closure or a sighting, and a counter's silence never
   counts toward any of them. A minute is only idle if one lane was open all through it.
4. Enough idle time, or a long closure, does settle the minutes before it.
5. Everyone in an accepted report is counted once, through any number of restarts. A refused report
   or sighting changes nothing.
6. Minutes are settled once each, in order, and nothing changes a settled minute.
7. No miscount is carried past an empty queue, and counts that already add up are left alone. A
   provisional estimate's allowance is the one exception to that, and to adding no exits and as few
   people as it can.
8. What's been learned has no effect on a settled estimate, or on when it settles. A settled estimate
   has no allowance.
9. A wait is never negative. Unless it's unknown, it's the mean that the corrected counts give,
   first in, first out.
10. The caller gets every estimate that's new or has changed, in order, and each queue length follows
    from the one before.
11. Nobody leaves in a minute in which every lane was closed throughout, so a closure of any length
    keeps whoever joined during it in the queue.
12. No figure rests on a counter's silence without saying so.
    - A provisional estimate shows an entrance's silence by its blind time and, in the silent minute
      itself, by an unknown wait. A settled estimate has neither.
    - A wait shows any lane's silence that it spans, settled or not.
    - A settled estimate shows how long each side was silent in its stretch.
    - The sign shows each side's silence.

## Other rules
These are the ones that SPEC.md, README.md and its REFERENCE.md don't give.

**Reports and sightings**
- If a report that spans minutes counted anyone, none of it is idle.
- `Closed` means nothing on an entrance, or on a report that counted people.
- A sighting is refused for a bad `now`, then for being later than now, with no grace, and then for
  being before the first unsettled minute.

**Settling**
- Minutes wait for evidence however long that takes. One silent counter keeps them all provisional
  until it's back, its lane is reported as closed, or there's a sighting.
- A long closure's own minutes begin the next stretch, so they stay provisional until that settles.
- A closure that's known to be long comes before a sighting during it, but a sighting doesn't wait
  longer for that.
- A sighting still ends a stretch if a hold ended within the minute before it, or while a lane is
  silent in its own minute, since the counts can't tell whether anyone was still queueing.

**Corrections**
- Misses on the two sides that cancel out can't be seen. Anyone who was already queueing at the start
  is later taken for a missed entry.
- Extra exits correct the entries at once, in provisional estimates. Exits beyond the allowance wait
  for an empty queue.
- Missed entries go before the raw queue length's lowest point, and missed exits after it. They're
  shared among those minutes by weight, and a counted person weighs 1.
- A silent second weighs 50 times the people that its side counted per reported second in those
  minutes, closed lanes included. That's rounded up to a whole number, and is at least 1. So a silent
  minute always weighs at least 60 people, which at a quiet checkpoint is far more than 50 times its
  flow. With one lane taking 2 a minute beside 19 closed ones, it would otherwise weigh 5.
- The people who would pass in silent time at the usual flow are rounded up to a whole person. Only
  silent time in the minutes that may take missed people counts toward that.
- An allowance counts as counted people in those weights, and in the usual flow.
- A missed exit that would fall while every lane is closed goes in the next minute when one isn't. If
  a sighting ends a stretch during a closure, its missed exits all go before that closure.

**The sign**
- The sign is as of the last `Advance` that wasn't refused, even one that didn't move the clock. If a
  counter was silent in its minute, it's unknown and not 0 s, even once a sighting has settled that.
- In Go, a sign's wait stops at the longest `time.Duration`, which only wild counts can reach.

**The small caller**
- It takes a new minute, or a new warning, as a change of the sign. It prints no sign until a minute
  is estimated.
- It warns of stretch silence last on the line, even for a minute with no arrivals.
- Its queue begins in the minute of the first line that's accepted, even a sighting. A refused line
  gives its warning and changes nothing else. A line of five fields is a report, even from a counter
  named `empty`.
