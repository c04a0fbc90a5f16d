// What it means for jobs not to fit, in terms of the timetable alone: some group of them needs more
// than the link can carry in all of the seconds that any of them may use. No planner could do that.
part proofs/bottlenecks

import ./plans { Plan }
import ./seconds { end_of_time, turnaround }
import ./spans { Job, Span }
import ./timetable { Period, Timetable }

// All that the link can carry for these jobs together, from the second `start` on.
pub spec fn supply(timetable: Timetable, start: Int, jobs: [Job]) -> Int {
  range_list(start, end_of_time).sum(second => supply_in(timetable, second, jobs))
}

spec fn supply_in(timetable: Timetable, second: Int, jobs: [Job]) -> Int {
  is_usable = any job in jobs {
    job.start <= second
      and second + turnaround <= job.deadline
      and not timetable.is_closed(job.scanner, second)
  }

  if is_usable { timetable.rate_at(second) } else { 0 }
}

// A plan never holds more for any group of jobs than that.
pub proof fn a_plan_is_within_the_supply(plan: Plan, jobs: [Job]) {
  require jobs.all_distinct(job => job)
  claim jobs.sum(job => plan.bytes_for(job)) <= supply(plan.timetable, plan.start(), jobs)

  bytes_add_up_by_span(plan, jobs)
  if plan.spans.size > 0 { supply_adds_up_by_span(plan, jobs, plan.spans.size) }
  prove every span in plan.spans {
    held_by(span, jobs) <= supply_of(plan.timetable, span.period, jobs)
  } by {
    a_span_is_within_its_supply(plan.timetable, span, jobs)
  }
}

// Returns the jobs that, together with this one, fill every second that any of them could use. Call
// it once the planner has found no more room for the job. It panics if the planner has missed some.
pub fn rivals_of(plan: Plan, job: Job) -> Set<Job> {
  claim not result.has(job) and every rival in result { plan.bytes_for(rival) > 0 }
  claim plan.bytes_for(job) + result.keys().sum(rival => plan.bytes_for(rival))
    >= supply(plan.timetable, plan.start(), result.keys() + [job])

  var rivals = Set<Job>(), pending: List<Job> = [job]

  // The spans that none of the jobs so far can use. Most are reached by the first few jobs.
  var unreached = List.filled_by(plan.spans.size, at => at)
  while pending.pop() is some(next) {
    invariant not rivals.has(job) and every rival in rivals { plan.bytes_for(rival) > 0 }
    invariant every at in unreached { 0 <= at < plan.spans.size }
    invariant every at, span in plan.spans { unreached.has(at) or is_filled_by(span, rivals, job) }
    invariant every member: Job {
      if (member == job or rivals.has(member)) and not pending.has(member) {
        every at in unreached { is_closed_to(plan.spans[at].period, member) }
      }
    }

    spec (known, waiting) = (rivals, pending)
    reached = unreached.filter(at => not is_closed_to(plan.spans[at].period, next))
    for done, at in reached {
      invariant not rivals.has(job) and every rival in rivals { plan.bytes_for(rival) > 0 }
      invariant every it in reached[..done] { is_filled_by(plan.spans[it], rivals, job) }
      invariant every it in known { rivals.has(it) }
      invariant every it in waiting { pending.has(it) }
      invariant every it in rivals { known.has(it) or pending.has(it) }

      span = plan.spans[at]
      if span.room() > 0 { panic("the planner's search has missed some room") }

      prove every holder, _ in span.shares.by_job { plan.bytes_for(holder) > 0 } by {
        a_share_is_planned(plan, at, holder)
      }

      add_holders(span, job, edit rivals, edit pending)
    }

    unreached.retain(at => is_closed_to(plan.spans[at].period, next))
  }

  proof full_spans_use_up_the_supply(plan, rivals.keys() + [job])
  rivals
}

fn is_closed_to(period: Period, job: Job) -> Bool {
  period.end <= job.start or period.start >= job.cutoff() or period.busy.has(job.scanner)
}

spec fn is_filled_by(span: Span, rivals: Set<Job>, job: Job) -> Bool {
  span.room() == 0 and every holder, _ in span.shares.by_job { holder == job or rivals.has(holder) }
}

// Adds the span's other jobs to `rivals`, and those that are new there to `pending`.
fn add_holders(span: Span, job: Job, edit rivals: Set<Job>, edit pending: List<Job>) {
  claim every it: Job {
    is_new = it != job and span.shares.by_job.has(it) and not (old rivals).has(it)
    rivals.has(it) == (is_new or (old rivals).has(it))
      and pending.has(it) == (is_new or (old pending).has(it))
  }

  for holder, _ in span.shares.by_job {
    if holder != job and rivals.add(holder) { pending.push(holder) }
  }
}
