// A plan says how many bytes each job moves in each span, from the next second to the end of time.
// It's the evidence that the promises can all be kept together.
import ./chains { Search, Shift }
import ./seconds { end_of_time, Second, turnaround }
import ./spans { Job, Shares, Span }
import ./timetable { Period, Timetable }

pub type Plan { pub readonly timetable: Frozen<Timetable>, pub readonly spans: List<Span> }
  // No second is planned twice.
  claim every at in 1..@spans.size { @spans[at - 1].period.end == @spans[at].period.start }
  // So what's proved of a span's period holds of the timetable too.
  claim every span in @spans { @timetable.allows(span.period) }
  // None of the link's time is left out, so a plan that's full means a link that's full.
  claim every span in @spans { @timetable.is_fully_offered_by(span.period) }
  claim @spans.size == 0 or @spans[@spans.size - 1].period.end == end_of_time

pub fn Plan.new(take timetable: Frozen<Timetable>, start: Second) -> Plan {
  claim result.start() == start and identical(result.timetable, timetable)
  claim every job: Job { result.bytes_for(job) == 0 }

  var spans = List<Span>(), next = start
  while next < end_of_time {
    period = timetable.period_from(next)
    next = period.end
    spans.push(Span(period))
  }

  Plan { timetable, spans }
}

// The first second that the plan covers.
pub fn Plan.start(self) -> Second { @spans.first()?.period.start else end_of_time }

pub spec fn Plan.bytes_for(self, job: Job) -> Int { @spans.sum(span => span.shares.of(job)) }

// Whether the first second is a span of its own, in which the job has nothing.
pub spec fn Plan.is_postponed(self, job: Job) -> Bool {
  @spans.first() is some(span)
    and span.period.end == span.period.start + 1
    and span.shares.of(job) == 0
}

// Plans as many as it can of `bytes` more for the job, and returns how many that is. It moves other
// jobs only if the free room isn't enough. The `stalled` jobs get nothing more in the first span.
pub fn Plan.fit(edit self, job: Job, bytes: Size, stalled: Set<Job> = Set()) -> Size {
  claim result <= bytes and @start() == (old self).start()
  claim identical(@timetable, old @timetable)
  claim every other: Job {
    @bytes_for(other) == (old self).bytes_for(other) + (if other == job { result } else { 0 })
  }

  claim every other in stalled {
    if (old self).is_postponed(other) { @is_postponed(other) }
  }

  @split_around(job)
  first_span = if stalled.has(job) { 1 } else { 0 }
  var left = bytes
  for at in first_span..@spans.size {
    if left == 0 { break }
    if job.may_use(@spans[at].period) { left -= @fill(at, job, left) }
  }

  if left == 0 { return bytes }

  var search = Search(@spans, job, stalled)
  for at in first_span..@spans.size {
    if left == 0 { break }
    if job.may_use(@spans[at].period) { left -= @push_in(at, job, left, stalled, edit search) }
  }

  bytes - left
}

// Returns the earliest deadline by which a new job could move `bytes`, whatever its own is, or none
// if no deadline is late enough.
pub fn Plan.earliest_deadline(self, job: Job, bytes: Size) -> Second? {
  require bytes > 0

  // Taking all that each span can be made to give, in order, gets the most by every time.
  patient = Job { ..job, deadline: end_of_time }
  var draft = self, left = bytes
  draft.split_around(patient)
  var search = Search(draft.spans, patient, Set())
  for at in 0..draft.spans.size {
    if not patient.may_use(draft.spans[at].period) { continue }
    taken = draft.push_in(at, patient, left, Set(), edit search)
    left -= taken
    if left == 0 {
      // The others can have any of the span's seconds, so this job can have the first.
      period = draft.spans[at].period
      last_grant = period.start + taken.ceil_div(period.rate) - 1
      return Second(last_grant + turnaround)
    }
  }

  none
}

// Gives up all of the job's time.
pub fn Plan.release(edit self, job: Job) {
  claim @start() == (old self).start() and identical(@timetable, old @timetable)
  claim every other: Job {
    @bytes_for(other) == (if other == job { 0 } else { (old self).bytes_for(other) })
  }

  claim every other: Job {
    if (old self).is_postponed(other) { @is_postponed(other) }
  }

  for at in 0..@spans.size {
    invariant every done in 0..at { @spans[done].shares.of(job) == 0 }
    invariant every other: Job {
      other == job or @bytes_for(other) == (old self).bytes_for(other)
    }

    share = @spans[at].shares.of(job)
    if share > 0 { @subtract(at, job, share) }
  }
}

// Moves as many as it can of the job's bytes out of the first second, and returns whether that's
// all of them. It has to be one of the `stalled` jobs, none of which is moved into that second.
pub fn Plan.postpone(edit self, job: Job, stalled: Set<Job>) -> Bool {
  claim @start() == (old self).start() and identical(@timetable, old @timetable)
  claim every other: Job { @bytes_for(other) == (old self).bytes_for(other) }

  claim every other in stalled {
    if (other == job and result) or (old self).is_postponed(other) { @is_postponed(other) }
  }

  claim result or job.start <= @start()

  @split_at(@start() + 1)
  share = @spans[0].shares.of(job)
  if share == 0 { return true }
  @subtract(0, job, share)
  left: Size = share - @fit(job, share, stalled)
  if left > 0 { @spans[0].add(job, left) }
  left == 0
}

// Gives up the job's last `bytes`, once they've been granted ahead of their time.
pub fn Plan.release_last(edit self, job: Job, bytes: Size) {
  proved require bytes <= @bytes_for(job)
  claim @start() == (old self).start() and identical(@timetable, old @timetable)
  claim every other: Job {
    @bytes_for(other) == (old self).bytes_for(other) - (if other == job { bytes } else { 0 })
  }

  var left = bytes
  for at in reverse 0..@spans.size {
    invariant left == 0 or every done in at..@spans.size { @spans[done].shares.of(job) == 0 }
    invariant every other: Job {
      @bytes_for(other)
        == (old self).bytes_for(other) - (if other == job { bytes - left } else { 0 })
    }

    if left == 0 { break }
    amount = min(@spans[at].shares.of(job), left)
    if amount > 0 { @subtract(at, job, amount) }
    left -= amount
  }
}

// Removes the time before `second` from the plan, and returns what was planned in it.
pub fn Plan.skip_to(edit self, second: Second) -> Shares {
  require @start() <= second
  claim @start() == second and identical(@timetable, old @timetable)
  claim every job: Job {
    @bytes_for(job) + result.of(job) == (old self).bytes_for(job)
  }

  @split_at(second)
  var skipped = Shares.new(), count: Size = 0
  while count < @spans.size and @spans[count].period.start < second {
    skipped.add_all(@spans[count].shares)
    count += 1
  }

  @spans.remove_range(0, count)
  skipped
}

// Returns what's planned for the first second.
pub fn Plan.peek_second(self) -> Shares {
  span = @spans.first() else return Shares.new()
  if span.period.end == @start() + 1 { span.shares } else { span.split_at(@start() + 1).0.shares }
}

// Removes the first second from the plan, and returns it.
pub fn Plan.pop_second(edit self) -> Span {
  require @start() < end_of_time
  claim result.period.start == (old self).start() and result.period.end == result.period.start + 1
  claim @timetable.allows(result.period) and identical(@timetable, old @timetable)
  claim @start() == result.period.end and @timetable.is_fully_offered_by(result.period)
  claim every job: Job {
    @bytes_for(job) + result.shares.of(job) == (old self).bytes_for(job)
  }

  claim every job: Job {
    if (old self).is_postponed(job) { result.shares.of(job) == 0 }
  }

  claim every job: Job { @bytes_for(job) >= 0 }

  @split_at(@start() + 1)
  @spans.remove(0)
}

// Gives the job up to `bytes` of a span, by moving others out of it, and returns how many that is.
fn Plan.push_in(
  edit self,
  at: Size,
  job: Job,
  bytes: Size,
  stalled: Set<Job>,
  edit search: Search,
) -> Size {
  claim result <= bytes and @start() == (old self).start()
  claim identical(@timetable, old @timetable)
  claim every other: Job {
    @bytes_for(other) == (old self).bytes_for(other) + (if other == job { result } else { 0 })
  }

  claim every other in stalled {
    if (old self).is_postponed(other) and (other != job or at > 0) { @is_postponed(other) }
  }

  var taken = @fill(at, job, bytes)
  while taken < bytes {
    invariant every other in stalled {
      if (old self).is_postponed(other) and (other != job or at > 0) { @is_postponed(other) }
    }

    chain = search.chain_from(@spans, at) else break
    amount: Size = min(chain.bytes, bytes - taken)
    for shift in chain.shifts {
      if shift.to == 0 and stalled.has(shift.job) { panic("the search has moved a stalled job up") }
      @apply(shift, amount)
    }

    taken += @fill(at, job, amount)
  }

  taken
}

fn Plan.apply(edit self, shift: Shift, bytes: Size) {
  claim @start() == (old self).start() and identical(@timetable, old @timetable)
  claim every job: Job { @bytes_for(job) == (old self).bytes_for(job) }

  claim every job: Job {
    if (old self).is_postponed(job) and (job != shift.job or shift.to > 0) { @is_postponed(job) }
  }

  @spans[shift.from].subtract(shift.job, bytes)
  @spans[shift.to].add(shift.job, bytes)
}

// Gives the job up to `bytes` of a span's free room, and returns how many that is.
fn Plan.fill(edit self, at: Size, job: Job, bytes: Size) -> Size {
  amount: Size = min(@spans[at].room(), bytes)
  @spans[at].add(job, amount)
  amount
}

fn Plan.subtract(edit self, at: Size, job: Job, bytes: Size) { @spans[at].subtract(job, bytes) }

// Leaves no span that the job may use only a part of.
fn Plan.split_around(edit self, job: Job) {
  claim @start() == (old self).start() and identical(@timetable, old @timetable)
  claim every other: Job { @bytes_for(other) == (old self).bytes_for(other) }

  claim every other: Job {
    if (old self).is_postponed(other) { @is_postponed(other) }
  }

  if job.start > @start() { @split_at(job.start) }
  @split_at(job.cutoff())
}

// Makes a span begin at `second`, if that's inside the plan.
fn Plan.split_at(edit self, second: Int) {
  at = @spans.find_where(span => span.period.start < second < span.period.end) else return
  (early, late) = @spans[at].split_at(Second(second))
  @spans[at] = early
  @spans.insert(at + 1, late)
}

// Undoes a split at `second`, unless the timetable changes there or some job's bytes rely on it.
pub fn Plan.join_at(edit self, second: Int) {
  claim @start() == (old self).start() and identical(@timetable, old @timetable)
  claim every job: Job { @bytes_for(job) == (old self).bytes_for(job) }

  claim every other: Job {
    if (old self).is_postponed(other) { @is_postponed(other) }
  }

  // The first second stays apart, since stalled jobs may have just been moved out of it.
  if second <= @start() + 1 { return }

  at = @spans.find_where(span => span.period.start == second) else return
  joined = @spans[at - 1].joined_with(@spans[at]) else return
  whole = @timetable.period_from(joined.period.start)
  if whole.end < joined.period.end or joined.period != Period { ..whole, end: joined.period.end } {
    return
  }

  @spans[at - 1] = joined
  _ = @spans.remove(at)
}

pub proof fn nothing_is_planned_after_cutoff(plan: Plan, job: Job) {
  require plan.start() >= job.cutoff()
  claim plan.bytes_for(job) == 0

  prove every at in 0..plan.spans.size { plan.spans[at].period.start >= plan.start() }

  sum_bounds(plan.spans, span => span.shares.of(job), 0, 0)
}
