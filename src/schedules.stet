// The promises that the relay has made, and the plan that keeps them.
import ./plans { Plan }
import ./seconds { Second, turnaround }
import ./spans { Job, Shares, Span }
import ./timetable { Timetable }

pub type Schedule {
  pub readonly plan: Plan,
  pub readonly needs: Shares = Shares.new(),  // the bytes that each job has yet to be granted
  pub readonly promised: Set<Job> = Set(),
}
  // **Promises.** The plan has time for every byte that a promised job needs, and for no others.
  claim every job: Job {
    @plan.bytes_for(job) == (if @promised.has(job) { @needs.of(job) } else { 0 })
  }

// **Deadlines.** A job that still has its promise has been granted all of its bytes in good time.
pub proof fn nothing_is_left_near_a_deadline(schedule: Schedule, job: Job) {
  require schedule.promised.has(job) and schedule.plan.start() + turnaround > job.deadline
  claim schedule.needs.of(job) == 0

  plans.nothing_is_planned_after_cutoff(schedule.plan, job)
}

pub fn Schedule.new(take timetable: Frozen<Timetable>, start: Second) -> Schedule {
  Schedule { plan: Plan(timetable, start) }
}

// Promises a new job its deadline, if that can be done beside the earlier promises.
pub fn Schedule.admit(edit self, job: Job, bytes: Size) -> Bool {
  require not @promised.has(job) and @needs.of(job) == 0

  // **Earlier promises.** Whether or not it's accepted, every other promise stands in full.
  claim @leaves_others_as_in(old self, job)
  claim if result {
    @promised.has(job) and @needs.of(job) == bytes
  } else {
    identical(self, old self)
  }

  var trial = @plan
  if trial.fit(job, bytes) < bytes { return false }
  @plan = trial
  @needs.add(job, bytes)
  @promised.add(job)
  true
}

pub spec fn Schedule.leaves_others_as_in(self, before: Schedule, job: Job) -> Bool {
  every other: Job {
    other == job
      or (@promised.has(other) == before.promised.has(other)
        and @needs.of(other) == before.needs.of(other))
  }
}

// Changes what a job needs, as when bytes that it was granted never arrived. It loses its promise
// if there's no time for them.
pub fn Schedule.set_need(edit self, job: Job, bytes: Size) {
  claim @leaves_others_as_in(old self, job) and @needs.of(job) == bytes

  before = @needs.of(job)
  if bytes == before { return }
  @needs.subtract(job, before)
  @needs.add(job, bytes)
  if not @promised.has(job) { return }

  if bytes < before { @plan.release(job) }
  missing: Size = if bytes < before { bytes } else { bytes - before }
  if @plan.fit(job, missing) < missing { withdraw(edit @plan, edit @promised, job) }
}

// Forgets a job that has arrived or been canceled.
pub fn Schedule.remove(edit self, job: Job) {
  claim @leaves_others_as_in(old self, job) and @needs.of(job) == 0 and not @promised.has(job)

  @needs.subtract(job, @needs.of(job))
  withdraw(edit @plan, edit @promised, job)
}

// Plans afresh, for a new timetable or after time has been lost. The oldest promises go first, and
// any that no longer fits is withdrawn. `returned` has grants that were taken back unused.
pub fn Schedule.replan(
  edit self,
  take timetable: Frozen<Timetable>,
  start: Second,
  returned: Shares = Shares.new(),
) {
  claim identical(@plan.timetable, timetable) and @plan.start() == start
  claim every job: Job { @needs.of(job) == (old @needs).of(job) + returned.of(job) }

  @needs.add_all(returned)
  var plan = Plan(timetable, start), kept = Set<Job>()
  for job in oldest_first(@promised) {
    need = @needs.of(job)
    if not kept.add(job) { panic("a set has each job once") }
    if plan.fit(job, need) < need { withdraw(edit plan, edit kept, job) }
  }

  @plan = plan
  @promised = kept
}

// Uses up the plan's first second, and returns how many bytes each job may move in it. Only the
// `ready` jobs get any. The others' time is lent to them.
pub fn Schedule.grant_second(edit self, ready: Set<Job>) -> Shares {
  spec second = old @plan.start()

  // **Sessions.** Nothing is granted that could still be moving in its scanner's session.
  claim every job: Job {
    if result.of(job) > 0 {
      not @plan.timetable.is_booked(job.scanner, second)
        and not @plan.timetable.is_booked(job.scanner, second + 1)
    }
  }

  // **Capacity.** All of the grants together fit the link.
  claim @plan.timetable.can_carry(second, result.by_job.values().sum())

  // **Stalls.** A job that's ready keeps its promise, whatever the others do.
  claim every job: Job {
    if ready.has(job) and (old @promised).has(job) { @promised.has(job) }
  }

  claim every job: Job { @needs.of(job) == (old @needs).of(job) - result.of(job) }
  claim @plan.start() == second + 1 and identical(@plan.timetable, old @plan.timetable)

  @postpone_all_but(ready)
  borrowers = ready.keys().sorted_by(job => job.urgency())
  for job in borrowers {
    if @promised.has(job) { @plan.bring_forward(job) }
  }

  span = @plan.pop_second()
  grants = with_spare_room(span, borrowers.filter(job => not @promised.has(job)), @needs)
  @needs.subtract_all(grants)
  grants
}

// Returns the shares of a span of one second, with its free room given to these jobs in turn.
fn with_spare_room(span: Span, jobs: [Job], needs: Shares) -> Shares {
  require span.period.end == span.period.start + 1
  claim result.total <= span.period.rate
  claim every job: Job { result.of(job) == 0 or not span.period.busy.has(job.scanner) }
  claim every job: Job { jobs.has(job) or result.of(job) == span.shares.of(job) }

  var shares = span.shares
  for job in jobs {
    if span.period.busy.has(job.scanner) { continue }
    shares.add(job, min(needs.of(job), span.period.rate - shares.total))
  }

  shares
}

// Takes the stalled jobs out of the first second. One that can't make up for it loses its promise.
fn Schedule.postpone_all_but(edit self, ready: Set<Job>) {
  claim every job: Job {
    if ready.has(job) and (old @promised).has(job) { @promised.has(job) }
  }

  claim @plan.start() == old @plan.start() and identical(@plan.timetable, old @plan.timetable)
  claim identical(@needs, old @needs)

  stalled = @promised.difference(ready)
  for job in oldest_first(stalled) {
    is_overdue = job.deadline <= @plan.start()
    if is_overdue or not @plan.postpone(job, stalled) { withdraw(edit @plan, edit @promised, job) }
  }
}

fn withdraw(edit plan: Plan, edit promised: Set<Job>, job: Job) {
  claim plan.start() == (old plan).start() and identical(plan.timetable, (old plan).timetable)
  claim every other: Job {
    plan.bytes_for(other) == (if other == job { 0 } else { (old plan).bytes_for(other) })
  }

  claim every other: Job {
    promised.has(other) == (other != job and (old promised).has(other))
  }

  promised.swap_remove(job)
  plan.release(job)

  // Otherwise jobs that come and go would leave the plan in ever more pieces.
  if not promised.any(other => other.cutoff() == job.cutoff()) { plan.join_at(job.cutoff()) }
}

fn oldest_first(jobs: Set<Job>) -> List<Job> { jobs.keys().sorted_by(job => job.serial) }
