// When each scanner is in use, and how much the link can carry at each time.
import bitset { BitSet }
import ./parties { Scanner }
import ./seconds { end_of_time, Second, turnaround }

pub const max_rate = 125_000_000  // a gigabit a second

// In bytes a second.
pub type Rate = Int where 0 <= it <= max_rate

// Every range of times includes its start, and not its end.
pub data Session { scanner: Scanner, start: Second, end: Second } where start < end
pub data RateChange { rate: Rate, start: Second, end: Second } where start < end

// The link has its usual rate whenever no change applies. Where changes overlap, the lowest holds.
pub data Timetable { usual_rate: Rate, changes: List<RateChange>, sessions: List<Session> }

pub spec fn Timetable.has_session(self, scanner: Scanner, second: Int) -> Bool {
  any session in @sessions {
    session.scanner == scanner and session.start <= second < session.end
  }
}

// Whether a grant in this second could still be moving in one of the scanner's sessions.
pub spec fn Timetable.is_closed(self, scanner: Scanner, second: Int) -> Bool {
  @has_session(scanner, second) or @has_session(scanner, second + 1)
}

pub spec fn Timetable.can_carry(self, second: Int, bytes: Int) -> Bool {
  (every change in @changes {
    if change.start <= second < change.end { bytes <= change.rate }
  }) and (bytes <= @usual_rate or any change in @changes { change.start <= second < change.end })
}

// The most that the link can carry in a second.
pub spec fn Timetable.rate_at(self, second: Int) -> Int {
  claim result >= 0 and @can_carry(second, result) and not @can_carry(second, result + 1)

  @changes.filter(it => it.start <= second < it.end).map(it => Int(it.rate)).min() else @usual_rate
}

// A run of seconds that are all alike. In each, up to `rate` bytes may be granted, but none to the
// scanners that are `busy`.
pub data Period { start: Second, end: Second, rate: Rate, busy: BitSet } where start < end

// Whether the period's rate and its busy scanners respect the timetable from its start to its end.
pub spec fn Timetable.allows(self, period: Period) -> Bool {
  (every session in @sessions {
    if session.start - turnaround + 1 < period.end and period.start < session.end {
      period.busy.has(session.scanner)
    }
  })
    and (every change in @changes {
      if change.start < period.end and period.start < change.end { period.rate <= change.rate }
    })
    and (period.rate <= @usual_rate
      or any change in @changes { change.start <= period.start and period.end <= change.end })
}

// Whether the period has all of the link's rate, and holds no scanner back without a session.
pub spec fn Timetable.is_fully_offered_by(self, period: Period) -> Bool {
  every second in period.start..period.end {
    @rate_at(second) <= period.rate and every scanner: Scanner {
      if period.busy.has(scanner) { @is_closed(scanner, second) }
    }
  }
}

// Whether one of the scanner's sessions overlaps the two seconds of a grant in `second`.
pub fn Timetable.closes(self, scanner: Scanner, second: Second) -> Bool {
  claim result == @is_closed(scanner, second)
  claim never panics

  @sessions.any(it => it.scanner == scanner and it.start < second + turnaround and second < it.end)
}

// Returns the period that begins at `start`, and lasts until something in the timetable changes.
pub fn Timetable.period_from(self, start: Second) -> Period {
  require start < end_of_time
  claim result.start == start and @allows(result) and @is_fully_offered_by(result)

  (rate, rate_end) = @rate_from(start)
  (busy, busy_end) = @busy_from(start)
  Period { start, end: min(rate_end, busy_end), rate, busy }
}

// Returns the link's rate at `start`, and when that may next change.
fn Timetable.rate_from(self, start: Second) -> (Rate, Second) {
  claim every change in @changes {
    if change.start < result.1 and start < change.end { result.0 <= change.rate }
  }

  claim result.0 == @usual_rate
    or any change in @changes { change.start <= start and result.1 <= change.end }

  claim every second in start..result.1 { not @can_carry(second, result.0 + 1) }

  var lowest: Rate? = none, end: Second = end_of_time
  for at, change in @changes {
    invariant every seen in @changes[..at] {
      if seen.start < end and start < seen.end { lowest is some(rate) and rate <= seen.rate }
    }

    if start < change.start {
      end = min(end, change.start)
    } else if start < change.end {
      end = min(end, change.end)
      lowest = min(lowest else change.rate, change.rate)
    }
  }

  (lowest else @usual_rate, end)
}

// Returns the scanners that can't have a grant at `start`, and when that may next change.
fn Timetable.busy_from(self, start: Second) -> (BitSet, Second) {
  claim every session in @sessions {
    if session.start - turnaround + 1 < result.1 and start < session.end {
      result.0.has(session.scanner)
    }
  }

  claim every scanner: Scanner {
    not result.0.has(scanner) or any session in @sessions {
      session.scanner == scanner
        and session.start - turnaround + 1 <= start
        and result.1 <= session.end
    }
  }

  var busy = BitSet(), end: Second = end_of_time
  for session in @sessions {
    closes = session.start - turnaround + 1
    if start < closes {
      end = min(end, closes)
    } else if start < session.end {
      end = min(end, session.end)
      busy.add(session.scanner)
    }
  }

  (busy, end)
}
