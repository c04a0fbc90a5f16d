// A span is a period, along with the bytes that each job is planned to move in it. It doesn't say
// which second each byte goes in, since the seconds of a period are all alike.
import ./parties { Scanner }
import ./seconds { Second, turnaround }
import ./timetable { Period }

// What the planner knows of a transfer. Serials rise in the order in which promises are made, so a
// booking that's moved becomes a new job. It can't be granted anything before the second `start`.
pub data Job { serial: Int, scanner: Scanner, start: Second = 0, deadline: Second }

// The job's grants have to come before this second, to be confirmed by its deadline.
pub fn Job.cutoff(self) -> Int { @deadline - turnaround + 1 }

// Whether neither its start nor its deadline has come by this second.
pub spec fn Job.is_still_ahead(self, second: Int) -> Bool { second < @start and second < @deadline }

// A job with a lower urgency goes first.
pub fn Job.urgency(self) -> (Second, Int) { (@deadline, @serial) }

pub fn Job.may_use(self, period: Period) -> Bool {
  @start <= period.start and period.end <= @cutoff() and not period.busy.has(@scanner)
}

// A number of bytes for each job.
pub type Shares { pub readonly by_job: Map<Job, Size> = Map(), pub readonly total: Size = 0 }
  claim @total == @by_job.values().sum()
  claim every _, bytes in @by_job { bytes > 0 }

pub fn Shares.new() -> Shares { Shares {} }

pub fn Shares.of(self, job: Job) -> Size { @by_job.get(job) else 0 }

pub fn Shares.add(edit self, job: Job, bytes: Size) {
  claim @total == old @total + bytes
  claim every other: Job {
    @of(other) == (old self).of(other) + (if other == job { bytes } else { 0 })
  }

  if bytes == 0 { return }
  @by_job[job] = @of(job) + bytes
  @total += bytes
}

pub fn Shares.subtract(edit self, job: Job, bytes: Size) {
  require bytes <= @of(job)
  claim @total == old @total - bytes
  claim every other: Job {
    @of(other) == (old self).of(other) - (if other == job { bytes } else { 0 })
  }

  left = @of(job) - bytes
  if left == 0 { @by_job.swap_remove(job) } else { @by_job[job] = left }
  @total -= bytes
}

pub fn Shares.add_all(edit self, other: Shares) {
  claim @total == old @total + other.total
  claim every job: Job { @of(job) == (old self).of(job) + other.of(job) }

  var rest = other
  while not rest.by_job.is_empty() {
    invariant @total + rest.total == old @total + other.total
    invariant every job: Job {
      @of(job) + rest.of(job) == (old self).of(job) + other.of(job)
    }

    next = rest.by_job.key_at(0)
    @add(next, rest.of(next))
    rest.subtract(next, rest.of(next))
  }
}

pub fn Shares.subtract_all(edit self, other: Shares) {
  claim every job: Job { @of(job) == (old self).of(job) - other.of(job) }

  for job, bytes in other.by_job { @subtract(job, bytes) }
}

// Takes out this many bytes, beginning with the least urgent job's.
fn Shares.split_off(edit self, bytes: Size) -> Shares {
  require bytes <= @total
  claim result.total == bytes and @total == old @total - bytes
  claim every job: Job { @of(job) + result.of(job) == (old self).of(job) }

  var taken = Shares.new()
  while taken.total < bytes {
    jobs = @by_job.keys()
    last = jobs.max_by(job => job.urgency()) else panic("the total counts some job's bytes")
    amount = min(@of(last), bytes - taken.total)
    @subtract(last, amount)
    taken.add(last, amount)
  }

  taken
}

// Some of the jobs have at most the total between them, and all of it if they include every holder.
pub proof fn shares_add_up(shares: Shares, jobs: [Job]) {
  require jobs.all_distinct(job => job)
  claim 0 <= jobs.sum(job => shares.of(job)) <= shares.total
  claim if every holder, _ in shares.by_job { jobs.has(holder) } {
    jobs.sum(job => shares.of(job)) == shares.total
  }

  shares_add_up_by_entry(shares, jobs)
}

proof fn shares_add_up_by_entry(shares: Shares, jobs: [Job]) {
  require jobs.all_distinct(job => job)
  decreases jobs.size
  claim jobs.sum(job => shares.of(job))
    == shares.by_job.entry_list().sum(entry => if jobs.has(entry.key) { entry.value } else { 0 })

  spec entries = shares.by_job.entry_list()
  if jobs.last() is some(last) {
    spec rest = jobs[..jobs.size - 1]
    shares_add_up_by_entry(shares, rest)
    if entries.find_where(entry => entry.key == last) is some(at) {
      sum_differs_at(
        entries,
        at,
        entry => if jobs.has(entry.key) { entry.value } else { 0 },
        entry => if rest.has(entry.key) { entry.value } else { 0 },
      )
    }
  }
}

pub type Span { pub readonly period: Period, pub readonly shares: Shares = Shares.new() }
  // **Capacity.** A span never holds more than its seconds can carry.
  claim @shares.total <= @period.rate * (@period.end - @period.start)
  // **Sessions, starts and deadlines.** A job has bytes only where its scanner is free, from its
  // start on, and in good time.
  claim every job, _ in @shares.by_job { job.may_use(@period) }

pub fn Span.new(take period: Period) -> Span { Span { period } }

// How many more bytes it can hold. This may be more than fits in a Size.
pub fn Span.room(self) -> Int { @period.rate * (@period.end - @period.start) - @shares.total }

pub fn Span.add(edit self, job: Job, bytes: Size) {
  require bytes <= @room() and job.may_use(@period)
  claim @period == old @period and @shares.total == old @shares.total + bytes
  claim every other: Job {
    @shares.of(other) == (old @shares).of(other) + (if other == job { bytes } else { 0 })
  }

  @shares.add(job, bytes)
}

pub fn Span.subtract(edit self, job: Job, bytes: Size) {
  require bytes <= @shares.of(job)
  claim @period == old @period and @shares.total == old @shares.total - bytes
  claim every other: Job {
    @shares.of(other) == (old @shares).of(other) - (if other == job { bytes } else { 0 })
  }

  @shares.subtract(job, bytes)
}

// Returns the parts before and after `second`. The first is filled with the most urgent bytes.
pub fn Span.split_at(self, second: Second) -> (Span, Span) {
  require @period.start < second < @period.end
  claim result.0.period == Period { ..@period, end: second }
  claim result.1.period == Period { ..@period, start: second }
  claim every job: Job {
    result.0.shares.of(job) + result.1.shares.of(job) == @shares.of(job)
  }

  var early = @shares
  late = early.split_off(max(@shares.total - @period.rate * (second - @period.start), 0))
  (
    Span { period: Period { ..@period, end: second }, shares: early },
    Span { period: Period { ..@period, start: second }, shares: late },
  )
}

// Returns one span in place of this and the next, if they're alike and every job may use it all.
pub fn Span.joined_with(self, next: Span) -> Span? {
  require @period.end == next.period.start
  claim if result is some(joined) {
    joined.period == Period { ..@period, end: next.period.end } and every job: Job {
      joined.shares.of(job) == @shares.of(job) + next.shares.of(job)
    }
  }

  period = Period { ..@period, end: next.period.end }
  if next.period.rate != period.rate or next.period.busy != period.busy { return none }

  var shares = @shares
  shares.add_all(next.shares)
  if not shares.by_job.all((job, _) => job.may_use(period)) { return none }
  Span { period, shares }
}
