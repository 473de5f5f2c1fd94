// The wait for someone who joins now, from the queue's length and the lanes' recent pace.

part of checkpoint

pub data Sign {
  // The Unix time at which the latest estimated minute begins, if there is one. The wait is for
  // someone who joins as it ends.
  minute: Int? = none,
  wait: SignWait = :unknown,
  // The entrances' silent time in all the provisional minutes. Above zero, the wait may be too low.
  blind_seconds: Int = 0,
  // The lanes' silent time in those minutes. Above zero, the wait may be too long.
  lane_silence_seconds: Int = 0,
}

pub type SignWait = unknown | closed | seconds(Int)

// Returns the sign as of the last `advance`.
export fn Queue.sign(self) -> Sign { @latest_sign }

// This has to follow each new estimate at once, since a later report may close a lane.
fn Queue.sign_after(self, news: [Estimate]) -> Sign {
  if @provisional.is_empty() {
    // A closure's own minutes stay provisional, so the last one to settle was idle.
    idle = news.last() else return @latest_sign
    return Sign { minute: idle.minute, wait: :seconds(0) }
  }

  latest = @provisional[@provisional.size - 1]
  Sign {
    minute: latest.minute,
    wait: @wait_after(@provisional.size - 1),
    blind_seconds: latest.blind_seconds,
    lane_silence_seconds: @provisional.sum(estimate => estimate.exits.silent_seconds),
  }
}

fn Queue.wait_after(self, minute: Size) -> SignWait {
  latest = @provisional[minute]
  if @timeline.is_closed(minute) { return :closed }
  if latest.entries.silent_seconds > 0 or latest.exits.silent_seconds > 0 { return :unknown }
  if latest.queue_length == 0 { return :seconds(0) }

  pace = @pace()
  if pace.people == 0 { return :unknown }
  :seconds((latest.queue_length * 60 * pace.minutes).ceil_div(pace.people))
}

// How many people left in some minutes.
data Pace { people: Int = 0, minutes: Int = 0 }

const pace_minutes = 10

// Leaves out the minutes that don't show how fast the lanes work.
fn Queue.pace(self) -> Pace {
  var pace = Pace {}
  for minute, estimate in reverse @provisional {
    if estimate.exits.silent_seconds > 0 or @timeline.is_closed(minute) { continue }
    pace.people += estimate.exits.corrected
    pace.minutes += 1
    if pace.minutes == pace_minutes { break }
  }

  pace
}
