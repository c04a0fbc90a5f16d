// Finds a way to make room in a full span. One job shifts out of it, into room that a second job
// leaves by shifting in turn, and so on until one reaches free room. These are the augmenting
// paths of a maximum flow, so if there's no such chain, no other arrangement has more room there.
//
// Earliest deadline first isn't enough, since each scanner is free at different times.
//
// This only proposes shifts. A Plan makes them, and can't break its rules whatever is proposed.
import ./spans { Job, Span }

// Some of a job's bytes go from one span to another. `from` and `to` are positions in the list.
pub data Shift { job: Job, from: Size, to: Size }

// Each shift needs the room that the one before it leaves.
pub data Chain { shifts: List<Shift>, bytes: Size }

// What a search knows of one job. Its fields refer to other jobs by their places in `shifters`.
type Shifter {
  job: Job,
  first_span: Size,  // A stalled job can't use span 0.
  held: List<Size>,  // the spans where it has had bytes, with each one that it gains added last

  // It can't use any of the first `passed[other]` spans that another job has held, or any of the
  // first `passed_free` spans that had room.
  passed: List<Size>,
  passed_free: Size = 0,

  displaces: Size? = none,  // the next job on the last route that was found to free room
  is_stuck: Bool = false,   // There's no such route.
}

// There are far more spans than jobs, so the search goes from job to job, and keeps what it learns
// from one chain to the next. That's sound because it serves one newcomer, who takes all the room
// that a chain makes. So a full span stays full, and a job that's stuck stays stuck.
pub type Search { shifters: Map<Job, Shifter>, free: List<Size> }

pub fn Search.new(spans: [Span], newcomer: Job, stalled: Set<Job>) -> Search {
  var holdings = Map<Job, List<Size>>(), free = List<Size>()
  for at, span in spans {
    if span.room() > 0 { free.push(at) }
    for job, _ in span.shares.by_job {
      if job != newcomer { holdings.get_or_insert(job, []).push(at) }
    }
  }

  var shifters = Map<Job, Shifter>()
  for job, held in holdings {
    first_span: Size = if stalled.has(job) { 1 } else { 0 }
    shifters[job] = Shifter { job, first_span, held, passed: List.filled(holdings.size, 0) }
  }

  Search { shifters, free }
}

// Returns a chain that makes room in the full span at `origin`, if there is one. The caller has to
// make its shifts before it asks for another.
pub fn Search.chain_from(edit self, spans: [Span], origin: Size) -> Chain? {
  for job, _ in spans[origin].shares.by_job {
    first = @shifters.position(job) else continue
    if @shifters.value_at(first).is_stuck { continue }

    var found = @follow_route(spans, first, origin)
    if found is none and @find_route(spans, first) { found = @follow_route(spans, first, origin) }
    chain = found else continue
    for shift in chain.shifts {
      if spans[shift.to].shares.of(shift.job) == 0 { @shifters[shift.job].held.push(shift.to) }
    }

    return chain
  }

  none
}

// Returns the chain that begins with a job leaving `origin`, unless its last route has closed.
fn Search.follow_route(edit self, spans: [Span], first: Size, origin: Size) -> Chain? {
  var shifts = List<Shift>(), bytes = Size.largest(), shifter = first, from = origin
  loop {
    job = @shifters.key_at(shifter)
    bytes = min(bytes, spans[from].shares.of(job))
    if @free_span(spans, shifter) is some(to) {
      shifts.push(Shift { job, from, to })
      return Chain { shifts: shifts.reversed(), bytes: min(bytes, spans[to].room()) }
    }

    next = try @shifters.value_at(shifter).displaces
    to = try @span_held_by(spans, next, shifter)
    shifts.push(Shift { job, from, to })
    (shifter, from) = (next, to)
  }
}

// Looks breadth first for a route from a job to free room, and records it in `displaces`. If
// there's none, every job that was reached is stuck.
fn Search.find_route(edit self, spans: [Span], first: Size) -> Bool {
  var reached: List<Size> = [first], displaced_by = List<Size?>.filled(@shifters.size, none)
  var done: Size = 0
  while done < reached.size {
    shifter = reached[done]
    for other in 0..@shifters.size {
      is_new = other != first and displaced_by[other] is none
      if not is_new or @shifters.value_at(other).is_stuck { continue }
      if @span_held_by(spans, other, shifter) is none { continue }

      displaced_by[other] = shifter
      reached.push(other)
      if @free_span(spans, other) is not none {
        @record_route(other, displaced_by)
        return true
      }
    }

    done += 1
  }

  for shifter in reached { @shifters.value_at(shifter).is_stuck = true }
  false
}

fn Search.record_route(edit self, last: Size, displaced_by: [Size?]) {
  var next = last
  @shifters.value_at(last).displaces = none
  while displaced_by[next] is some(shifter) {
    @shifters.value_at(shifter).displaces = next
    next = shifter
  }
}

// Returns a span that has free room for the shifter.
fn Search.free_span(edit self, spans: [Span], shifter: Size) -> Size? {
  edit it = @shifters.value_at(shifter)
  while @free.get(it.passed_free) is some(at) {
    if spans[at].period.end > it.job.cutoff() { return none }
    if spans[at].room() > 0 and it.may_use(spans, at) { return at }
    it.passed_free += 1
  }

  none
}

// Returns a span where the holder has bytes, and that the shifter may use.
fn Search.span_held_by(edit self, spans: [Span], holder: Size, shifter: Size) -> Size? {
  holding = @shifters.value_at(holder)
  shifting = @shifters.value_at(shifter)
  var passed = shifting.passed[holder], found: Size? = none
  while found is none and holding.held.get(passed) is some(at) {
    is_open = shifting.may_use(spans, at) and spans[at].shares.of(holding.job) > 0
    if is_open { found = at } else { passed += 1 }
  }

  @shifters.value_at(shifter).passed[holder] = passed
  found
}

fn Shifter.may_use(self, spans: [Span], at: Size) -> Bool {
  at >= @first_span and @job.may_use(spans[at].period)
}
