// A plan says how many bytes each job moves in each span, from the next second to the end of time.
// It's the evidence that the promises can all be kept together.
import ./seconds { end_of_time, Second }
import ./spans { Job, Span }
import ./timetable { Timetable }

pub type Plan { pub readonly timetable: Frozen<Timetable>, pub readonly spans: List<Span> }
  // No second is planned twice.
  claim every at in 1..@spans.size { @spans[at - 1].period.end == @spans[at].period.start }
  // So what's proved of a span's period holds of the timetable too.
  claim every span in @spans { @timetable.allows(span.period) }

pub fn Plan.new(take timetable: Frozen<Timetable>, start: Second) -> Plan {
  claim result.start() == start and identical(result.timetable, timetable)
  claim every job: Job { result.bytes_for(job) == 0 }

  var spans = List<Span>(), next = start
  while next < end_of_time {
    period = timetable.period_from(next)
    next = period.end
    spans.push(Span(period))
  }

  Plan { timetable, spans }
}

// The first second that the plan covers.
pub fn Plan.start(self) -> Second { @spans.first()?.period.start else end_of_time }

pub spec fn Plan.bytes_for(self, job: Job) -> Int { @spans.sum(span => span.shares.of(job)) }

// Plans as many as it can of `bytes` more for the job, and returns how many that is.
pub fn Plan.fit(edit self, job: Job, bytes: Size) -> Size {
  claim result <= bytes and @start() == (old self).start()
  claim identical(@timetable, old @timetable)
  claim every other: Job {
    @bytes_for(other) == (old self).bytes_for(other) + (if other == job { result } else { 0 })
  }

  @split_at(job.cutoff())
  var left = bytes
  for at in 0..@spans.size {
    if left == 0 { break }
    if job.may_use(@spans[at].period) { left -= @fill(at, job, left) }
  }

  bytes - left
}

// Gives up all of the job's time.
pub fn Plan.release(edit self, job: Job) {
  claim @start() == (old self).start() and identical(@timetable, old @timetable)
  claim every other: Job {
    @bytes_for(other) == (if other == job { 0 } else { (old self).bytes_for(other) })
  }

  for at in 0..@spans.size {
    invariant every done in 0..at { @spans[done].shares.of(job) == 0 }
    invariant every other: Job {
      other == job or @bytes_for(other) == (old self).bytes_for(other)
    }

    share = @spans[at].shares.of(job)
    if share > 0 { @subtract(at, job, share) }
  }

  proof sum_bounds(@spans, span => span.shares.of(job), 0, 0)
}

// Gives the job up to `bytes` of a span's free room, and returns how many that is.
fn Plan.fill(edit self, at: Size, job: Job, bytes: Size) -> Size {
  amount: Size = min(@spans[at].room(), bytes)
  @spans[at].add(job, amount)
  amount
}

fn Plan.subtract(edit self, at: Size, job: Job, bytes: Size) { @spans[at].subtract(job, bytes) }

// Makes a span begin at `second`, if that's inside the plan.
fn Plan.split_at(edit self, second: Int) {
  at = @spans.find_where(span => span.period.start < second < span.period.end) else return
  (early, late) = @spans[at].split_at(Second(second))
  @spans[at] = early
  @spans.insert(at + 1, late)
}
