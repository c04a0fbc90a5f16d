// The promises that the relay has made, and the plan that keeps them.
import ./plans { Plan }
import ./seconds { Second }
import ./spans { Job, Shares }
import ./timetable { Timetable }

pub type Schedule {
  pub readonly plan: Plan,
  pub readonly needs: Shares = Shares.new(),  // the bytes that each job has yet to be granted
  pub readonly promised: Set<Job> = Set(),
}
  // **Promises.** The plan has time for every byte that a promised job needs, and for no others.
  claim every job: Job {
    @plan.bytes_for(job) == (if @promised.has(job) { @needs.of(job) } else { 0 })
  }

pub fn Schedule.new(take timetable: Frozen<Timetable>, start: Second) -> Schedule {
  Schedule { plan: Plan(timetable, start) }
}

// Promises a new job its deadline, if that can be done beside the earlier promises.
pub fn Schedule.admit(edit self, job: Job, bytes: Size) -> Bool {
  require not @promised.has(job) and @needs.of(job) == 0

  // **Earlier promises.** Whether or not it's accepted, every other promise stands in full.
  claim @leaves_others_as_in(old self, job)
  claim if result {
    @promised.has(job) and @needs.of(job) == bytes
  } else {
    identical(self, old self)
  }

  var trial = @plan
  if trial.fit(job, bytes) < bytes { return false }
  @plan = trial
  @needs.add(job, bytes)
  @promised.add(job)
  true
}

pub spec fn Schedule.leaves_others_as_in(self, before: Schedule, job: Job) -> Bool {
  every other: Job {
    other == job
      or (@promised.has(other) == before.promised.has(other)
        and @needs.of(other) == before.needs.of(other))
  }
}

// Changes what a job needs, as when bytes that it was granted never arrived. It loses its promise
// if there's no time for them.
pub fn Schedule.set_need(edit self, job: Job, bytes: Size) {
  claim @leaves_others_as_in(old self, job) and @needs.of(job) == bytes

  before = @needs.of(job)
  if bytes == before { return }
  @needs.subtract(job, before)
  @needs.add(job, bytes)
  if not @promised.has(job) { return }

  if bytes < before { @plan.release(job) }
  missing: Size = if bytes < before { bytes } else { bytes - before }
  if @plan.fit(job, missing) < missing { withdraw(edit @plan, edit @promised, job) }
}

// Forgets a job that has arrived or been canceled.
pub fn Schedule.remove(edit self, job: Job) {
  claim @leaves_others_as_in(old self, job) and @needs.of(job) == 0 and not @promised.has(job)

  @needs.subtract(job, @needs.of(job))
  withdraw(edit @plan, edit @promised, job)
}

// Plans afresh, for a new timetable or after time has been lost. The oldest promises go first, and
// any that no longer fits is withdrawn.
pub fn Schedule.replan(edit self, take timetable: Frozen<Timetable>, start: Second) {
  claim identical(@plan.timetable, timetable) and @plan.start() == start
  claim identical(@needs, old @needs)

  var plan = Plan(timetable, start), kept = Set<Job>()
  for job in oldest_first(@promised) {
    need = @needs.of(job)
    if not kept.add(job) { panic("a set has each job once") }
    if plan.fit(job, need) < need { withdraw(edit plan, edit kept, job) }
  }

  @plan = plan
  @promised = kept
}

fn withdraw(edit plan: Plan, edit promised: Set<Job>, job: Job) {
  claim plan.start() == (old plan).start() and identical(plan.timetable, (old plan).timetable)
  claim every other: Job {
    plan.bytes_for(other) == (if other == job { 0 } else { (old plan).bytes_for(other) })
  }

  claim every other: Job {
    promised.has(other) == (other != job and (old promised).has(other))
  }

  promised.swap_remove(job)
  plan.release(job)

  // Otherwise jobs that come and go would leave the plan in ever more pieces.
  if not promised.any(other => other.cutoff() == job.cutoff()) { plan.join_at(job.cutoff()) }
}

fn oldest_first(jobs: Set<Job>) -> List<Job> { jobs.keys().sorted_by(job => job.serial) }
