// The promises that the relay has made, and the plan that keeps them.
part proofs/schedules

import ./bottlenecks { supply }
import ./plans { Plan }
import ./seconds { Second, turnaround }
import ./spans { Job, Shares, Span }
import ./timetable { Period, Timetable }

// A job that's on trial has a hundredth of a second's capacity for its turn.
const trial_divisor = 100

pub type Schedule {
  pub readonly plan: Plan,
  pub readonly needs: Shares = Shares.new(),  // the bytes that each job has yet to be granted
  pub readonly promised: Set<Job> = Set(),
}
  // **Promises.** The plan has time for every byte that a promised job needs, and for no others.
  claim every job: Job {
    @plan.bytes_for(job) == (if @promised.has(job) { @needs.of(job) } else { 0 })
  }

// **Promises can be kept.** No group of them needs more than the timetable has for that group.
pub proof fn promises_fit(schedule: Schedule, jobs: [Job]) {
  require jobs.all_distinct(job => job) and every job in jobs { schedule.promised.has(job) }
  claim jobs.sum(job => schedule.needs.of(job))
    <= supply(schedule.plan.timetable, schedule.plan.start(), jobs)

  bottlenecks.a_plan_is_within_the_supply(schedule.plan, jobs)
}

// **Deadlines.** A job that still has its promise has been granted all of its bytes in good time.
pub proof fn nothing_is_left_near_a_deadline(schedule: Schedule, job: Job) {
  require schedule.promised.has(job) and schedule.plan.start() + turnaround > job.deadline
  claim schedule.needs.of(job) == 0

  plans.nothing_is_planned_after_cutoff(schedule.plan, job)
}

// Whether `bytes` for the job and all that its rivals need are more than the link can carry for
// them.
pub spec fn crowd_out(
  rivals: Set<Job>,
  job: Job,
  bytes: Int,
  needs: Shares,
  timetable: Timetable,
  start: Second,
) -> Bool {
  jobs = rivals.keys()
  not rivals.has(job)
    and bytes + jobs.sum(rival => needs.of(rival)) > supply(timetable, start, jobs + [job])
}

// Whether no plan at all could give the job `bytes` and keep the other promises.
pub spec fn Schedule.has_no_time_for(self, job: Job, bytes: Int) -> Bool {
  any rivals: Set<Job> {
    (every rival in rivals { @promised.has(rival) })
      and crowd_out(rivals, job, bytes, @needs, @plan.timetable, @plan.start())
  }
}

// Whether no plan could give `job` what `was` needs and keep the other promises, even with the time
// that `was` holds.
pub spec fn Schedule.has_no_time_to_move(self, was: Job, job: Job) -> Bool {
  any rivals: Set<Job> {
    (every rival in rivals { rival != was and @promised.has(rival) })
      and crowd_out(rivals, job, @needs.of(was), @needs, @plan.timetable, @plan.start())
  }
}

pub fn Schedule.new(take timetable: Frozen<Timetable>, start: Second) -> Schedule {
  Schedule { plan: Plan(timetable, start) }
}

// Promises a new job its deadline, if that can be done beside the earlier promises.
pub fn Schedule.admit(edit self, job: Job, bytes: Size) -> Bool {
  require not @promised.has(job) and @needs.of(job) == 0

  // **Earlier promises.** Whether or not it's accepted, every other promise stands in full.
  claim @leaves_others_as_in(old self, job)
  claim @plan.start() == old @plan.start() and identical(@plan.timetable, old @plan.timetable)
  claim if result {
    @promised.has(job) and @needs.of(job) == bytes
  } else {
    identical(self, old self)
  }

  // **Refusals.** It's refused only if it can't fit.
  claim result or @has_no_time_for(job, bytes)

  var draft = @plan
  if not plan_beside_others(edit draft, job, bytes, proof_only(@needs)) { return false }
  @plan = draft
  @needs.add(job, bytes)
  @promised.add(job)
  true
}

pub spec fn Schedule.leaves_others_as_in(self, before: Schedule, job: Job) -> Bool {
  every other: Job {
    other == job
      or (@promised.has(other) == before.promised.has(other)
        and @needs.of(other) == before.needs.of(other))
  }
}

// Changes what a job needs, as when bytes that it was granted never arrived. It loses its promise
// if there's no time for them.
pub fn Schedule.set_need(edit self, job: Job, bytes: Size) {
  claim @leaves_others_as_in(old self, job) and @needs.of(job) == bytes
  claim @plan.start() == old @plan.start() and identical(@plan.timetable, old @plan.timetable)

  // **A promise that still fits is kept,** and one that has been lost stays lost.
  claim if (old @promised).has(job) {
    @promised.has(job) or (old self).has_no_time_for(job, bytes)
  } else {
    not @promised.has(job)
  }

  before = @needs.of(job)
  if bytes == before { return }
  @needs.subtract(job, before)
  @needs.add(job, bytes)
  if not @promised.has(job) { return }

  if bytes < before { @plan.release(job) }
  missing: Size = if bytes < before { bytes } else { bytes - before }
  if not plan_beside_others(edit @plan, job, missing, proof_only(old @needs)) {
    withdraw(edit @plan, edit @promised, job)
  }
}

// Forgets a job that has arrived or been canceled.
pub fn Schedule.remove(edit self, job: Job) {
  claim @leaves_others_as_in(old self, job) and @needs.of(job) == 0 and not @promised.has(job)
  claim @plan.start() == old @plan.start() and identical(@plan.timetable, old @plan.timetable)

  @needs.subtract(job, @needs.of(job))
  withdraw(edit @plan, edit @promised, job)
}

// Plans again, for a new timetable or after time has been lost. The oldest promises go first, and
// any that no longer fits is withdrawn. `returned` has grants that were taken back unused.
pub fn Schedule.replan(
  edit self,
  take timetable: Frozen<Timetable>,
  start: Second,
  returned: Shares = Shares.new(),
) {
  claim identical(@plan.timetable, timetable) and @plan.start() == start
  claim every job: Job { @needs.of(job) == (old @needs).of(job) + returned.of(job) }
  claim every job in @promised { (old @promised).has(job) }

  // **A promise that still fits is kept.** Only older ones that are kept can take its time.
  claim every job in old @promised {
    @promised.has(job) or is_crowded_out_by_older(job, @promised, @needs, timetable, start)
  }

  @needs.add_all(returned)

  // Planning afresh can take seconds, which are an outage. So after one, the plan is only mended.
  can_mend = timetable == @plan.timetable and start >= @plan.start()
  missing = if can_mend {
    mend(edit @plan, start, returned)
  } else {
    start_afresh(edit @plan, timetable, start, @needs)
  }

  plan_oldest_first(edit @plan, edit @promised, missing, @needs)
}

// Keeps all that's planned from `start` on. Returns the bytes that this leaves without time: those
// that were planned before then, and those that were `returned`.
fn mend(edit plan: Plan, start: Second, returned: Shares) -> Shares {
  var missing = returned
  missing.add_all(plan.skip_to(start))
  missing
}

// Empties the plan. Returns the bytes that this leaves without time, which is all of them.
fn start_afresh(
  edit plan: Plan,
  take timetable: Frozen<Timetable>,
  start: Second,
  needs: Shares,
) -> Shares {
  plan = Plan(timetable, start)
  needs
}

// Finds time for the bytes that are `missing` from the plan, for each promised job in turn. A job
// whose turn has come is either `kept`, with all of its bytes planned, or is no longer `promised`.
// The rest are still promised, but may be short until their own turns.
fn plan_oldest_first(
  edit plan: Plan,
  edit promised: Set<Job>,
  take missing: Shares,
  needs: Shares,
) {
  proved require is_short_by(plan, missing, promised, Set(), needs)
  claim plan.start() == (old plan).start() and identical(plan.timetable, (old plan).timetable)
  claim every job: Job {
    plan.bytes_for(job) == (if promised.has(job) { needs.of(job) } else { 0 })
  }

  claim every job in promised { (old promised).has(job) }
  claim every job in old promised {
    promised.has(job) or is_crowded_out_by_older(job, promised, needs, plan.timetable, plan.start())
  }

  spec (timetable, start) = ((old plan).timetable, (old plan).start())
  var kept = Set<Job>()
  jobs = oldest_first(promised)
  for at, job in jobs {
    invariant identical(plan.timetable, timetable) and plan.start() == start
    invariant every it: Job { promised.has(it) == (kept.has(it) or jobs[at..].has(it)) }
    invariant is_short_by(plan, missing, promised, kept, needs)
    invariant every it in kept { jobs[..at].has(it) }
    invariant every it in jobs[..at] {
      kept.has(it) or is_crowded_out_by_older(it, kept, needs, timetable, start)
    }

    prove every it in kept { it.serial <= job.serial }
    spec older = kept
    if plan_ahead_of_newer(edit plan, job, edit missing, proof_only(promised), kept, needs) {
      kept.add(job)
    } else {
      prove is_crowded_out_by_older(job, older, needs, timetable, start)
      withdraw(edit plan, edit promised, job)
    }

    proof more_promises_leave_no_more_room(older, kept, needs, timetable, start)
  }

  proof more_promises_leave_no_more_room(kept, promised, needs, timetable, start)
}

// Plans all of the job's `missing` bytes, if they fit beside the older jobs, which are `kept`.
// Unlike in `plan_beside_others`, newer jobs that are in its way give up their time, newest first,
// and their bytes are then missing too.
fn plan_ahead_of_newer(
  edit plan: Plan,
  job: Job,
  edit missing: Shares,
  promised: ProofOnly<Set<Job>>,
  kept: Set<Job>,
  needs: Shares,
) -> Bool {
  proved require promised.has(job) and not kept.has(job)
  proved require is_short_by(plan, missing, promised, kept, needs)
  claim plan.start() == (old plan).start() and identical(plan.timetable, (old plan).timetable)
  claim is_short_by(plan, missing, promised, kept, needs)
  claim if result {
    missing.of(job) == 0
  } else {
    any rivals: Set<Job> {
      (every rival in rivals { kept.has(rival) })
        and crowd_out(rivals, job, needs.of(job), needs, plan.timetable, plan.start())
    }
  }

  loop {
    invariant is_short_by(plan, missing, promised, kept, needs)

    missing.subtract(job, plan.fit(job, missing.of(job)))
    if missing.of(job) == 0 { return true }

    rivals = bottlenecks.rivals_of(plan, job)
    newer = oldest_first(rivals.difference(kept))
    if newer.is_empty() {
      prove every rival in rivals { kept.has(rival) }
      proof sum_same(rivals.keys(), rival => plan.bytes_for(rival), rival => needs.of(rival))
      return false
    }

    var freed = 0
    for rival in reverse newer {
      if freed >= missing.of(job) { break }
      planned: Size = needs.of(rival) - missing.of(rival)
      plan.release(rival)
      missing.add(rival, planned)
      freed += planned
    }
  }
}

pub spec fn is_crowded_out_by_older(
  job: Job,
  promised: Set<Job>,
  needs: Shares,
  timetable: Timetable,
  start: Second,
) -> Bool {
  any rivals: Set<Job> {
    (every rival in rivals { promised.has(rival) and rival.serial <= job.serial })
      and crowd_out(rivals, job, needs.of(job), needs, timetable, start)
  }
}

// A promise may have been withdrawn to make way for one that was then withdrawn too. So this gives
// back each of the `held` ones that fits after all, oldest first. The `stalled` jobs can't use the
// first second.
pub fn Schedule.reinstate(edit self, held: Set<Job>, stalled: Set<Job> = Set()) {
  claim @plan.start() == old @plan.start() and identical(@plan.timetable, old @plan.timetable)
  claim identical(@needs, old @needs)
  claim every job in old @promised { @promised.has(job) }
  claim every job in @promised {
    (old @promised).has(job) or (held.has(job) and @needs.of(job) > 0)
  }

  claim every job in stalled {
    if @promised.has(job) and (not (old @promised).has(job) or (old @plan).is_postponed(job)) {
      @plan.is_postponed(job)
    }
  }

  for job in oldest_first(held) {
    invariant every it in old @promised { @promised.has(it) }
    invariant every it in @promised {
      (old @promised).has(it) or (held.has(it) and @needs.of(it) > 0)
    }

    invariant every it in stalled {
      if @promised.has(it) and (not (old @promised).has(it) or (old @plan).is_postponed(it)) {
        @plan.is_postponed(it)
      }
    }

    // A withdrawn job that needs nothing is overdue, or gone.
    need = @needs.of(job)
    if need == 0 or not @promised.add(job) { continue }

    can_begin = not stalled.has(job) or @plan.postpone(job, stalled)
    if not can_begin or @plan.fit(job, need, stalled) < need {
      withdraw(edit @plan, edit @promised, job)
    }
  }
}

// Uses up the plan's first second, and returns how many bytes each job may move in it. Only the
// `ready` jobs get any, once their start has come. The others' time is lent to them. `held` has the
// promises as they stood before any were withdrawn for this second. Those `on_trial` get as little
// as they can, while others have a use for it.
pub fn Schedule.grant_second(
  edit self,
  ready: Set<Job>,
  held: Set<Job> = Set(),
  on_trial: Set<Job> = Set(),
) -> Shares {
  spec second = old @plan.start()

  // **Sessions.** Nothing is granted that could still be moving in its scanner's session.
  claim every job: Job {
    if result.of(job) > 0 {
      not @plan.timetable.has_session(job.scanner, second)
        and not @plan.timetable.has_session(job.scanner, second + 1)
    }
  }

  // **Starts.** Nothing is granted to a job before its start, even on an idle link.
  claim every job: Job { result.of(job) == 0 or job.start <= second }

  // **Capacity.** All of the grants together fit the link.
  claim @plan.timetable.can_carry(second, result.by_job.values().sum())

  // **Stalls.** A job that's ready or still ahead keeps its promise, whatever the others do.
  claim every job: Job {
    if (ready.has(job) or job.is_still_ahead(second)) and (old @promised).has(job) {
      @promised.has(job)
    }
  }

  // **Lending.** Only those that are ready get anything, and none of them waits on an idle link.
  claim every job: Job { ready.has(job) or result.of(job) == 0 }
  claim every job in ready {
    if @needs.of(job) > 0
        and job.start <= second
        and not @plan.timetable.is_closed(job.scanner, second) {
      result.total >= @plan.timetable.rate_at(second)
    }
  }

  claim every job in @promised {
    (old @promised).has(job) or (held.has(job) and (old @needs).of(job) > 0)
  }

  claim every job: Job { @needs.of(job) == (old @needs).of(job) - result.of(job) }
  claim @plan.start() == second + 1 and identical(@plan.timetable, old @plan.timetable)

  @postpone_all_but(ready, held)
  @hold_back(ready, on_trial)
  span = @plan.pop_second()
  started = ready.keys().filter(job => job.start <= span.period.start)
  borrowers = started.sorted_by(job => (not @promised.has(job), job.urgency()))
  grants = with_spare_room(span, borrowers, @needs, on_trial)
  spec planned = @plan
  for job, bytes in grants.by_job {
    invariant @plan.start() == planned.start() and identical(@plan.timetable, planned.timetable)
    invariant every it: Job {
      @plan.bytes_for(it)
        == if @promised.has(it) and not _rest.has(it) {
          @needs.of(it) - grants.of(it)
        } else {
          planned.bytes_for(it)
        }
    }

    if @promised.has(job) { @plan.release_last(job, bytes - span.shares.of(job)) }
  }

  @needs.subtract_all(grants)
  grants
}

// Returns the shares of a span of one second, with its free room given to these jobs in turn.
fn with_spare_room(span: Span, jobs: [Job], needs: Shares, on_trial: Set<Job>) -> Shares {
  require span.period.end == span.period.start + 1
  claim result.total <= span.period.rate
  claim every job: Job { result.of(job) == 0 or not span.period.busy.has(job.scanner) }
  claim every job: Job { jobs.has(job) or result.of(job) == span.shares.of(job) }
  claim every job: Job {
    span.shares.of(job) <= result.of(job) <= max(span.shares.of(job), needs.of(job))
  }

  claim result.total >= span.shares.total
  claim result.total == span.period.rate or every job in jobs {
    span.period.busy.has(job.scanner) or result.of(job) >= needs.of(job)
  }

  // **Trials.** The free room takes a job on trial past a hundredth only once everybody else has
  // had a whole turn.
  spec hundredth = (span.period.rate + 99) / 100
  claim every job in on_trial {
    result.of(job) <= max(span.shares.of(job), hundredth) or every other in jobs {
      has_had_its_turn(other, result, span.period, needs, on_trial)
    }
  }

  trial_turn = span.period.rate.ceil_div(trial_divisor)
  var shares = span.shares
  for at, job in jobs {
    // In this first round, nobody on trial is taken past a hundredth.
    invariant every it in on_trial { shares.of(it) <= max(span.shares.of(it), hundredth) }
    invariant shares.total == span.period.rate
      or every it in jobs[..at] { has_had_its_turn(it, shares, span.period, needs, on_trial) }

    turn = if on_trial.has(job) { min(needs.of(job), trial_turn) } else { needs.of(job) }
    top_up(edit shares, span.period, job, turn)
  }

  // Only those on trial can want more.
  spec after_turns = shares
  for at, job in jobs {
    invariant shares.total == span.period.rate or every it in jobs[..at] {
      span.period.busy.has(it.scanner) or shares.of(it) >= needs.of(it)
    }

    invariant every it: Job { shares.of(it) >= after_turns.of(it) }
    invariant if after_turns.total == span.period.rate { identical(shares, after_turns) }

    top_up(edit shares, span.period, job, needs.of(job))
  }

  shares
}

spec fn has_had_its_turn(
  job: Job,
  shares: Shares,
  period: Period,
  needs: Shares,
  on_trial: Set<Job>,
) -> Bool {
  period.busy.has(job.scanner)
    or shares.of(job) >= needs.of(job)
    or (on_trial.has(job) and shares.of(job) * 100 >= period.rate)
}

// Brings the job's share of one second up to `bytes`, as far as there's room.
fn top_up(edit shares: Shares, period: Period, job: Job, bytes: Size) {
  require shares.total <= period.rate
  claim (old shares).total <= shares.total <= period.rate
  claim every other: Job { other == job or shares.of(other) == (old shares).of(other) }
  claim (old shares).of(job) <= shares.of(job) <= max((old shares).of(job), bytes)
  claim if period.busy.has(job.scanner) or (old shares).total == period.rate {
    identical(shares, old shares)
  } else {
    shares.total == period.rate or shares.of(job) >= bytes
  }

  if period.busy.has(job.scanner) or shares.of(job) >= bytes { return }
  shares.add(job, min(bytes - shares.of(job), period.rate - shares.total))
}

// Takes the stalled jobs out of the first second. One that can't make up for it loses its promise.
fn Schedule.postpone_all_but(edit self, ready: Set<Job>, held: Set<Job>) {
  claim every job: Job {
    if (ready.has(job) or job.is_still_ahead(@plan.start())) and (old @promised).has(job) {
      @promised.has(job)
    }
  }

  claim @plan.start() == old @plan.start() and identical(@plan.timetable, old @plan.timetable)
  claim identical(@needs, old @needs)
  claim every job in @promised { ready.has(job) or @plan.is_postponed(job) }
  claim every job in @promised {
    (old @promised).has(job) or (held.has(job) and @needs.of(job) > 0)
  }

  at_stake = held.union(@promised)
  stalled = @promised.difference(ready)
  jobs = oldest_first(stalled)
  for at, job in jobs {
    invariant every it in @promised { (old @promised).has(it) }
    invariant every it in old @promised {
      if ready.has(it) or it.is_still_ahead(@plan.start()) { @promised.has(it) }
    }

    invariant every it in jobs[..at] {
      if @promised.has(it) { @plan.is_postponed(it) }
    }

    is_overdue = job.deadline <= @plan.start()
    if is_overdue or not @plan.postpone(job, stalled) { withdraw(edit @plan, edit @promised, job) }
  }

  @reinstate(at_stake, at_stake.difference(ready))
}

// Leaves the jobs on trial only as much of the first second as their promises can't do without.
fn Schedule.hold_back(edit self, ready: Set<Job>, on_trial: Set<Job>) {
  claim @plan.start() == old @plan.start() and identical(@plan.timetable, old @plan.timetable)
  claim identical(@needs, old @needs) and identical(@promised, old @promised)
  claim every job in @promised {
    if not ready.has(job) and (old @plan).is_postponed(job) { @plan.is_postponed(job) }
  }

  jobs = @promised.intersection(on_trial).keys().sorted_by(job => job.urgency())

  // Moving another job into that second is a last resort, since it then goes out of its turn.
  for job in reverse jobs { _ = @plan.postpone(job, @promised) }
  kept_out = @promised.difference(ready).union(on_trial)
  for job in reverse jobs { _ = @plan.postpone(job, kept_out) }
}

// Plans `bytes` more for the job, and leaves every other job all of its own. If they can't all fit,
// it returns false, and the job is left short.
fn plan_beside_others(edit plan: Plan, job: Job, bytes: Size, needs: ProofOnly<Shares>) -> Bool {
  proved require every other: Job {
    other == job or plan.bytes_for(other) == 0 or plan.bytes_for(other) == needs.of(other)
  }

  claim plan.start() == (old plan).start() and identical(plan.timetable, (old plan).timetable)
  claim every other: Job {
    other == job or plan.bytes_for(other) == (old plan).bytes_for(other)
  }

  spec wanted = (old plan).bytes_for(job) + bytes
  claim if result {
    plan.bytes_for(job) == wanted
  } else {
    any rivals: Set<Job> {
      (every rival in rivals { plan.bytes_for(rival) > 0 })
        and crowd_out(rivals, job, wanted, needs, plan.timetable, plan.start())
    }
  }

  if plan.fit(job, bytes) == bytes { return true }

  // This checks the search, so that a gap in it can't cost anyone a promise unnoticed.
  _rivals = bottlenecks.rivals_of(plan, job)
  proof sum_same(_rivals.keys(), rival => plan.bytes_for(rival), rival => needs.of(rival))
  false
}

fn withdraw(edit plan: Plan, edit promised: Set<Job>, job: Job) {
  claim plan.start() == (old plan).start() and identical(plan.timetable, (old plan).timetable)
  claim every other: Job {
    plan.bytes_for(other) == (if other == job { 0 } else { (old plan).bytes_for(other) })
  }

  claim every other: Job {
    promised.has(other) == (other != job and (old promised).has(other))
  }

  claim every other: Job {
    if (old plan).is_postponed(other) { plan.is_postponed(other) }
  }

  promised.swap_remove(job)
  plan.release(job)

  // Otherwise jobs that come and go would leave the plan in ever more pieces.
  join_unless_needed(edit plan, promised, job.start)
  join_unless_needed(edit plan, promised, job.cutoff())
}

// One job's start may be another's cutoff.
fn join_unless_needed(edit plan: Plan, promised: Set<Job>, second: Int) {
  if not promised.any(job => job.start == second or job.cutoff() == second) { plan.join_at(second) }
}

fn oldest_first(jobs: Set<Job>) -> List<Job> { jobs.keys().sorted_by(job => job.serial) }
