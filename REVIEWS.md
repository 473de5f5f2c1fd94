# Reviews

## 2027-01-08, at 3e0f1a8

Unless it says otherwise, a case begins at 06:00 on 2027-01-08, with the entrance "door", the lane
"lane", the default settings and reports of one minute.

### What I tried
- 30,000 random runs from Go, with late, lost, shuffled and huge reports, closures, sightings, odd
  names and extreme settings. None gave `ErrLost`, a negative figure or a minute settled twice. Each
  ended with README.md's restart, which gave the same estimates and sign unless it cut a report that
  had counted someone, as README.md warns.
- Extreme times and counts, times with fractions of a second, and eight goroutines sending the same
  reports and sightings under the race detector.
- The small caller on a log given twice, cut short, with CR LF, with a byte order mark, with refused
  lines, and of up to a week. Holds, nights and dead counters, with and without sightings.

I found no bug in the library's own answers. These are in the restart and the small caller.

### Bugs
1. **README.md's restart fails, or counts someone twice, if report times have fractions of a second.**
   `Report` allows them, and any time from `time.Now()` has one.
   - Input: each report runs from 0.2 s past one minute to 0.2 s past the next. The door counts 10,
     0, 0, 0, 12 and the lane 10, 0, 0, 0, 2, with an `Advance` after each minute. All are accepted,
     and the first unsettled minute is 06:04. Keep "the accepted reports that end after that minute
     begins", which takes in the two that end at 06:04:00.2, and call README.md's `resume` at 06:06.
   - Right: a queue that goes on from 06:04, as it does when the same times are whole seconds.
   - Got: no queue, and `ErrBadInterval`. Trying again later gives the same, so the service can't come
     back from what it saved.
   - Second input: the door reports 0 from 06:00:00.9, 6 from 06:00:55.9, and 0 from 06:01:05.9 until
     06:02:05.9. The lane reports 0 for all of that time. After a sighting for 06:01 and an `Advance`,
     06:00 has settled with 3 raw entries, and 06:01 has 3. Then `resume` from 06:01.
   - Right: 06:01 still has 3, since everyone is counted once (NOTES.md, rule 4).
   - Got: 4, with no error. That makes 7 raw entries from a report of 6.
2. **The small caller takes minutes on a few days' log that doesn't settle.**
   - Input: `replay -settled`, on three days that are never idle, as in the ticket. Four entrances
     count 5 a minute each, and 20 lanes count 1 each, which is 103,680 lines.
   - Right: seconds. With a sighting each hour, the same log takes 3.5 s and prints 4,320 minutes.
   - Got: 202 s, to print nothing. One day takes 18 s and two take 78 s, so the time grows with the
     square of the length. A week with just one door and two lanes takes 60 s.
3. **A refused report on the small caller's first line changes the answers for the rest.**
   - Input: the door counts 10, 10, 10 and the lane 5, 13, 15, and then both count nobody for three
     minutes. Put `gate9,2027-01-08T05:50:00Z,2027-01-08T05:51:00Z,4,open` first, and run
     `replay -settled -lanes lane`.
   - Right: a warning, and the same minutes as without that line, since a refused report changes
     nothing (NOTES.md, rule 4). Those wait 24 s, 23 s and 8 s.
   - Got: the warning, ten more settled minutes from 05:50 with waits of up to 8m36s, and then 42 s,
     29 s and 10 s with no flag.
   - With the same line dated 07:00 at the top of morning.csv, all 27 good lines are refused, no
     minute is printed, and the exit code is 0.

### For the owner to decide
Each follows the ticket, README.md or NOTES.md, but could hurt a user.
1. **A true sighting just after a hold erases the hold's wait.** Eight people join in 06:00, and the
   lane is closed from 06:01 until 06:21. It takes all eight, and staff see nobody at 06:21:55. Without
   the sighting, 06:00 settles at 21 minutes. With it, 06:00 settles at 0 s with no flag, and the eight
   are counted again as missed entries in 06:21. README.md only warns of a *mistaken* sighting.
2. **One count on a closed lane, or one lost report, empties the night's queue.** Twenty people join in
   06:04, during a closure that lasts until 07:21, and settle at 1h17m. If the lane counts one person
   in 06:10, such as a cleaner, they settle at 6 minutes with no flag. If that report is lost instead,
   it's 6 minutes too, flagged as perhaps too *long*.
3. **One door report that's lost at night gives a settled wait of hours.** The lane is closed from
   06:01 until 10:01, and the door's report on 07:00 is lost. Then 10 a minute pass for 20 minutes with
   no queue, and the door misses 10 of them. All 10 are put in 07:00, and wait 3h1m. The first arrivals
   after opening wait a minute, where it's 3 to 21 s with that report. None of these has `Blind` or
   `LaneSilence`.
4. **A dead door settles as no wait.** The door never reports, the lane counts 10 a minute, and there's
   a sighting for 06:04. Four minutes settle as `waited 0s`. Only `Entries.Silent` shows why, and
   neither the small caller nor README.md's `watch` prints that.
5. **A sighting can lose counts from after it.** The door reports every five minutes, and there's a
   sighting for 06:07. Its report of 50 people from 06:05 until 06:10 is refused whole, though three
   of those minutes aren't settled.
6. **A sighting that does nothing looks like one that worked** (the open question in NOTES.md). The
   door counts 10 and the lane 7, and then the door counts one more after the lane closes. A sighting
   six minutes later is accepted with no warning, and the queue length stays at 4.
7. **The small caller can't pass a gap of more than a day in its log,** such as a weekend. Every later
   line is refused as a jump of the clock, with a warning. The exit code is 0, and no option sets
   `MaxGap`.

## 2027-01-08, a second review, at f51feaa

The code is the same as above, and cases are set up in the same way. I didn't repeat that review's.

### What I tried
- The library inside a Go process, from another module: 64 queues at once under the profiler, 5,000
  open together, 70,000 made and closed, threads that end, and two years of reports with refusals.
  The 64 gave the same waits as they did alone, and memory stayed under 30 MB.
- 20,000 random hours, given live and then as one shuffled backlog, with the lanes in another order
  and other learned totals. All but eight settled alike. Those each had a sighting during a closure
  that later grew long, as NOTES.md allows, and a wait moved by 28 s at most.
- README.md's restart twice in a row, after up to a month unsettled, and with a counter renamed.
- Days built from a known answer, with gaps on both sides, 20 lanes, junk counts, reports that
  straddle minutes, a backlog in reverse and a clock that jumps ahead.
- The small caller with odd options, time zones, lines out of order, a full disk and its own output.

### Bugs
All three are small, and the first four cases for the owner would hurt a user more.
1. **Two of README.md's restarts within one report lose a person,** even with whole seconds.
   - Input: the door reports 10 people from 06:00 until 06:04, and the lane 8. At 06:04, give
     sightings for 06:01, 06:03 and 06:04, with an `Advance` after each. After each of the first two,
     call `resume` with the two accepted reports.
   - Right: the settled raw entries add up to 10 (NOTES.md, rule 4). With no restart they're 2, 3, 3
     and 2. README.md only warns that a cut "can move a person by a minute".
   - Got: 2, 3, 2 and 2, which is 9, with no error.
2. **README.md's restart takes minutes if `MaxGap` is short and much is unsettled.**
   - Input: `resume` with `MaxGap` at a minute, which suits an `Advance` every five seconds, and the
     reports of 30 days that are never idle. Four entrances count 5 a minute, and 20 lanes count 1.
   - Right: about a second. With the default `MaxGap` it takes 0.7 s.
   - Got: 128 s. A week takes 7 s, and two weeks 24 s.
3. **At a quiet checkpoint, silent time weighs far more than NOTES.md says.**
   - Input: there are 19 more lanes, all reported as closed. The door counts 42 in 06:00, and 2 a
     minute from 06:01 through 07:40. "lane" counts 2 a minute from 06:00 through 07:50, but its report
     on 06:50 is lost. Three idle minutes follow, so there are 22 missed exits to place.
   - Right: 06:50 gets the usual flow, which is 2. "Silent time weighs 50 times its side's average
     flow", closed lanes included. That's under 5 against 220 counted, so half a person by weight.
   - Got: 06:50 settles with exits of 0+5.

### For the owner to decide
I wouldn't call these bugs, but each could hurt a user.
1. **A lane's outage can be learned as its usual miscount, and then the sign hides a queue.** With
   19 more lanes that are closed, 10 a minute pass for 16 hours, and the open lane is silent for 90
   minutes. Closed time dilutes that to under one second in 200, so the totals become 9,600 and 8,700,
   though the counters are perfect. Then a queue of 200 forms, and stands while 10 a minute pass.
   After 200 minutes of that, the sign says 0 s with no flag. Without the outage it says 20 minutes.
2. **Two gaps that are hours apart cancel out, and spoil every wait between them.** 10 a minute pass
   with no queue. The lane is silent from 06:10 until 06:30, and the door from 10:00 until 10:20.
   Neither gap gets anyone, so 06:30, 08:00 and 09:40 all settle at 20 minutes, with no flag and no
   silent time of their own. With the door's gap first, a true wait of 25 minutes settles as 5.
3. **A backlog that comes newest first is lost.** The door counts 20 a minute for half an hour, the
   lane counts 10 for an hour, and three idle minutes follow. Give it all at 07:03, with an `Advance`
   after each minute's reports. Oldest first, 06:29 waits 29m30s. Newest first, the idle minutes settle
   the hour with no arrivals, and the other 120 reports are refused. README.md only says to let a
   counter catch up before a *sighting*.
4. **One unused lane that stays open erases a hold.** Add a lane "crew" that counts nobody. For ten
   minutes the door counts 20 and "lane" 10. Then "lane" is closed for 20 minutes, and nobody joins.
   With 100 people queueing, the sign says 0 s, and 06:09 settles at 0 s with no flag. If "crew" is
   closed too, 06:09 settles at 29m30s.
5. **One junk count rewrites its whole stretch.** After four hours of 10 a minute with no queue, the
   lane reports 65,535, as a 16-bit counter might. That's under the limit of a million, so 08:00
   settles with a wait of two hours and a queue of 32,898. Only the size of the correction shows it.
6. **The day's last passenger can wait all night.** The door's reports run from half past one minute
   to half past the next. Both counters count one person at about 06:02:40, and the lane is closed
   from 06:03 for seven hours. The entry is put in 06:03, and settles at 7 hours with no flag.
7. **One `Advance` that's an hour ahead does more than README.md says,** which is that `AtLeast`
   waits run long. The sign is also unknown until the real time catches up. And there's no grace, so
   a sighting settles the minute before it at once, and a report that's two seconds late is refused.
   In the small caller, one line dated 18:00 in morning.csv makes every later sign unknown.
8. **The small caller refuses good lines that begin before its first line's minute.** Move line 4 of
   morning.csv to the top. The three reports on 06:00 get warnings, 06:01 settles at 47 s in place of
   1m39s with no flag, and the exit code is 0. A log in order of arrival can do the same, if the door
   reports every minute and the lane every five.
9. **README.md's restart fails if a counter was renamed in the settings,** with `ErrUnknownCounter`
   from its kept reports. And after 25 unsettled hours, it first delivers 1,439 minutes as blind,
   though their reports were kept, and only then puts them right.
10. **A service that uses `go mod vendor` doesn't build,** for lack of lib/checkpoint.h. README.md's
    own steps work.
