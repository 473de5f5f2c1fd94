// The wait for someone who joins now, from the queue's length and the lanes' recent pace.

part of checkpoint

pub data Sign {
  // The Unix time at which the latest estimated minute begins, if there is one. The wait is for
  // someone who joins as it ends.
  minute: Int? = none,
  wait: SignWait = :unknown,
  // The entrances' silent time in all the provisional minutes. Above zero, the wait may be too low.
  blind_seconds: Int = 0,
  // The lanes' silent time in those minutes. Above zero, the wait may be too long.
  lane_silence_seconds: Int = 0,
}

pub type SignWait = unknown | closed | seconds(Int)

// Returns the sign as of the last `advance`.
export fn Queue.sign(self) -> Sign { @latest_sign }

// The sign is worked out along with the estimates, and kept, since a report that comes before the
// next `advance` may show that a lane was closed.
fn Queue.sign_after(self, latest: Estimate, is_closed: Bool) -> Sign {
  proved require @has_fresh_estimates(), latest.agrees_with(@timeline.ledger)
  proved require is_closed
    == @timeline.ledger.all_lanes_were_closed(latest.minute, latest.minute + 60)
  proved require latest.blind_seconds
    == @provisional.sum(estimate => estimate.entries.silent_seconds)
  claim result.follows(latest, @provisional, @timeline.ledger)

  Sign {
    minute: latest.minute,
    wait: if is_closed { :closed } else { @wait_after(latest) },
    blind_seconds: latest.blind_seconds,
    lane_silence_seconds: @provisional.sum(estimate => estimate.exits.silent_seconds),
  }
}

fn Queue.wait_after(self, latest: Estimate) -> SignWait {
  proved require @has_fresh_estimates(), latest.agrees_with(@timeline.ledger)
  proved require not @timeline.ledger.all_lanes_were_closed(latest.minute, latest.minute + 60)
  claim is_wait_after(
    result,
    latest,
    usable_exits(@provisional, @timeline.ledger),
    @timeline.ledger,
  )

  proof ledger.is_heard_unless_silent(@timeline.ledger, @timeline.ledger.entrances, latest.minute)
  proof ledger.is_heard_unless_silent(@timeline.ledger, @timeline.ledger.lanes, latest.minute)
  if latest.entries.silent_seconds > 0 or latest.exits.silent_seconds > 0 { return :unknown }
  if latest.queue_length == 0 { return :seconds(0) }

  pace = @pace()
  if pace.people == 0 { return :unknown }
  :seconds((latest.queue_length * 60 * pace.minutes).ceil_div(pace.people))
}

// How many people left in some minutes.
data Pace { people: Int = 0, minutes: Int = 0 }

const pace_minutes = 10

// Leaves out the minutes that don't show how fast the lanes work.
fn Queue.pace(self) -> Pace {
  proved require @has_fresh_estimates()

  spec usable = usable_exits(@provisional, @timeline.ledger)
  claim result.minutes == min(usable.size, 10)
  claim result.people == usable[max(usable.size - 10, 0)..].sum() and result.people >= 0

  var pace = Pace {}
  for minute, estimate in reverse @provisional {
    spec later = usable_exits(@provisional[minute..], @timeline.ledger)

    invariant pace.minutes == later.size < 10 and pace.people == later.sum()

    if estimate.exits.silent_seconds > 0 or @timeline.is_closed(minute) { continue }
    pace.people += estimate.exits.corrected
    pace.minutes += 1
    proof usable_exits_split(@provisional, @timeline.ledger, minute)
    spec recent = usable_exits(@provisional[minute..], @timeline.ledger)
    prove pace.people == recent.sum() and pace.minutes == recent.size
    prove usable[usable.size - recent.size..] == recent
    if pace.minutes == pace_minutes { break }
  }

  pace
}
