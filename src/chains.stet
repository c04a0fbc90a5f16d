// Finds a way to make room in a full span. One job moves out of it, into room that a second job
// leaves by moving in turn, and so on until one moves into free room. These are the augmenting
// paths of a maximum flow, so if there's no such chain, no other arrangement has more room there.
//
// Earliest deadline first isn't enough, since each scanner is free at different times.
//
// This only proposes moves. A Plan makes them, and can't break its rules whatever is proposed.
import ./parties { Scanner }
import ./spans { Job, Span }

// `from` and `to` are positions in the list of spans.
pub data Move { job: Job, from: Size, to: Size }

// Each move needs the room that the one before it leaves.
pub data Chain { moves: List<Move>, bytes: Size }

// The jobs in a lane can use the same spans, up to their own deadlines. So they share one scan.
data Lane { scanner: Scanner, first_span: Size }

// A job that could leave the span `from`, so that the step at `makes_way_for` could move in.
data Step { job: Job, from: Size, makes_way_for: Size? }

// A search serves one newcomer, who takes all the room that each chain makes. So a span that's full
// stays full, and one that can't be cleared never can be, which saves looking at either again.
pub type Search {
  newcomer: Job,
  stalled: Set<Job>,  // These can't use the first span.
  is_stuck: List<Bool>,
  full_before: Map<Lane, Size> = Map(),
}

pub fn Search.new(newcomer: Job, take stalled: Set<Job>, span_count: Size) -> Search {
  Search { newcomer, stalled, is_stuck: List.filled(span_count, false) }
}

fn Search.lane(self, job: Job) -> Lane {
  Lane { scanner: job.scanner, first_span: if @stalled.has(job) { 1 } else { 0 } }
}

// Returns a shortest chain that makes room in the full span at `origin`, if there is one.
pub fn Search.chain_from(edit self, spans: [Span], origin: Size) -> Chain? {
  if @is_stuck[origin] { return none }

  var steps = List<Step>(), reached = Set.of([@newcomer])
  if @visit(spans, origin, none, edit steps, edit reached) is some(chain) { return chain }

  var visited: List<Size> = [origin], scanned = Map<Lane, Size>(), next: Size = 0
  while next < steps.size {
    job = steps[next].job
    lane = @lane(job)
    var at = scanned.get(lane) else lane.first_span
    while at < spans.size and spans[at].period.end <= job.cutoff() {
      if not @is_stuck[at] and job.may_use(spans[at].period) {
        if @visit(spans, at, next, edit steps, edit reached) is some(chain) { return chain }
        visited.push(at)
      }

      at += 1
    }

    scanned[lane] = at
    next += 1
  }

  for at in visited { @is_stuck[at] = true }
  none
}

// Adds a step for each new job in a span, and returns a chain if one of them can reach free room.
fn Search.visit(
  edit self,
  spans: [Span],
  from: Size,
  makes_way_for: Size?,
  edit steps: List<Step>,
  edit reached: Set<Job>,
) -> Chain? {
  for job, _ in spans[from].shares.by_job {
    if not reached.add(job) { continue }
    steps.push(Step { job, from, makes_way_for })
    if @free_span(spans, job) is some(to) { return trace_back(spans, steps, to) }
  }

  none
}

// Returns the first span that has free room for the job.
fn Search.free_span(edit self, spans: [Span], job: Job) -> Size? {
  lane = @lane(job)
  edit at = @full_before.get_or_insert(lane, lane.first_span)
  while at < spans.size and spans[at].period.end <= job.cutoff() {
    if spans[at].room() > 0 and job.may_use(spans[at].period) { return at }
    at += 1
  }

  none
}

// Returns the chain in which the last step's job moves into the free room at `free`.
fn trace_back(spans: [Span], steps: [Step], free: Size) -> Chain {
  var moves = List<Move>(), bytes = spans[free].room(), to = free, step = steps[steps.size - 1]
  loop {
    moves.push(Move { job: step.job, from: step.from, to })
    bytes = min(bytes, spans[step.from].shares.of(step.job))
    to = step.from
    step = steps[step.makes_way_for else return Chain { moves, bytes }]
  }
}
