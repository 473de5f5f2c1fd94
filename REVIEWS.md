# Reviews

## 2027-01-08, at 3e0f1a8

Unless it says otherwise, a case begins at 06:00 on 2027-01-08, with the entrance "door", the lane
"lane", the default settings and reports of one minute.

### What I tried
- 30,000 random runs from Go, with late, lost, shuffled and huge reports, closures, sightings, odd
  names and extreme settings. None gave `ErrLost`, a negative figure or a minute settled twice. Each
  ended with README.md's restart, which gave the same estimates and sign unless it cut a report that
  had counted someone, as README.md warns.
- Extreme times and counts, times with fractions of a second, and eight goroutines sending the same
  reports and sightings under the race detector.
- The small caller on a log given twice, cut short, with CR LF, with a byte order mark, with refused
  lines, and of up to a week. Holds, nights and dead counters, with and without sightings.

I found no bug in the library's own answers. These are in the restart and the small caller.

### Bugs
1. **README.md's restart fails, or counts someone twice, if report times have fractions of a second.**
   `Report` allows them, and any time from `time.Now()` has one.
   - Input: each report runs from 0.2 s past one minute to 0.2 s past the next. The door counts 10,
     0, 0, 0, 12 and the lane 10, 0, 0, 0, 2, with an `Advance` after each minute. All are accepted,
     and the first unsettled minute is 06:04. Keep "the accepted reports that end after that minute
     begins", which takes in the two that end at 06:04:00.2, and call README.md's `resume` at 06:06.
   - Right: a queue that goes on from 06:04, as it does when the same times are whole seconds.
   - Got: no queue, and `ErrBadInterval`. Trying again later gives the same, so the service can't come
     back from what it saved.
   - Second input: the door reports 0 from 06:00:00.9, 6 from 06:00:55.9, and 0 from 06:01:05.9 until
     06:02:05.9. The lane reports 0 for all of that time. After a sighting for 06:01 and an `Advance`,
     06:00 has settled with 3 raw entries, and 06:01 has 3. Then `resume` from 06:01.
   - Right: 06:01 still has 3, since everyone is counted once (NOTES.md, rule 4).
   - Got: 4, with no error. That makes 7 raw entries from a report of 6.
2. **The small caller takes minutes on a few days' log that doesn't settle.**
   - Input: `replay -settled`, on three days that are never idle, as in the ticket. Four entrances
     count 5 a minute each, and 20 lanes count 1 each, which is 103,680 lines.
   - Right: seconds. With a sighting each hour, the same log takes 3.5 s and prints 4,320 minutes.
   - Got: 202 s, to print nothing. One day takes 18 s and two take 78 s, so the time grows with the
     square of the length. A week with just one door and two lanes takes 60 s.
3. **A refused report on the small caller's first line changes the answers for the rest.**
   - Input: the door counts 10, 10, 10 and the lane 5, 13, 15, and then both count nobody for three
     minutes. Put `gate9,2027-01-08T05:50:00Z,2027-01-08T05:51:00Z,4,open` first, and run
     `replay -settled -lanes lane`.
   - Right: a warning, and the same minutes as without that line, since a refused report changes
     nothing (NOTES.md, rule 4). Those wait 24 s, 23 s and 8 s.
   - Got: the warning, ten more settled minutes from 05:50 with waits of up to 8m36s, and then 42 s,
     29 s and 10 s with no flag.
   - With the same line dated 07:00 at the top of morning.csv, all 27 good lines are refused, no
     minute is printed, and the exit code is 0.

### For the owner to decide
Each follows the ticket, README.md or NOTES.md, but could hurt a user.
1. **A true sighting just after a hold erases the hold's wait.** Eight people join in 06:00, and the
   lane is closed from 06:01 until 06:21. It takes all eight, and staff see nobody at 06:21:55. Without
   the sighting, 06:00 settles at 21 minutes. With it, 06:00 settles at 0 s with no flag, and the eight
   are counted again as missed entries in 06:21. README.md only warns of a *mistaken* sighting.
2. **One count on a closed lane, or one lost report, empties the night's queue.** Twenty people join in
   06:04, during a closure that lasts until 07:21, and settle at 1h17m. If the lane counts one person
   in 06:10, such as a cleaner, they settle at 6 minutes with no flag. If that report is lost instead,
   it's 6 minutes too, flagged as perhaps too *long*.
3. **One door report that's lost at night gives a settled wait of hours.** The lane is closed from
   06:01 until 10:01, and the door's report on 07:00 is lost. Then 10 a minute pass for 20 minutes with
   no queue, and the door misses 10 of them. All 10 are put in 07:00, and wait 3h1m. The first arrivals
   after opening wait a minute, where it's 3 to 21 s with that report. None of these has `Blind` or
   `LaneSilence`.
4. **A dead door settles as no wait.** The door never reports, the lane counts 10 a minute, and there's
   a sighting for 06:04. Four minutes settle as `waited 0s`. Only `Entries.Silent` shows why, and
   neither the small caller nor README.md's `watch` prints that.
5. **A sighting can lose counts from after it.** The door reports every five minutes, and there's a
   sighting for 06:07. Its report of 50 people from 06:05 until 06:10 is refused whole, though three
   of those minutes aren't settled.
6. **A sighting that does nothing looks like one that worked** (the open question in NOTES.md). The
   door counts 10 and the lane 7, and then the door counts one more after the lane closes. A sighting
   six minutes later is accepted with no warning, and the queue length stays at 4.
7. **The small caller can't pass a gap of more than a day in its log,** such as a weekend. Every later
   line is refused as a jump of the clock, with a warning. The exit code is 0, and no option sets
   `MaxGap`.
