// Adds a plan up in two ways: by its jobs, and by its seconds.
part of bottlenecks

proof fn a_share_is_planned(plan: Plan, at: Int, job: Job) {
  require 0 <= at < plan.spans.size
  claim plan.bytes_for(job) >= plan.spans[at].shares.of(job)
}

spec fn held_by(span: Span, jobs: [Job]) -> Int { jobs.sum(job => span.shares.of(job)) }

spec fn supply_of(timetable: Timetable, period: Period, jobs: [Job]) -> Int {
  range_list(period.start, period.end).sum(second => supply_in(timetable, second, jobs))
}

proof fn bytes_add_up_by_span(plan: Plan, jobs: [Job]) {
  claim jobs.sum(job => plan.bytes_for(job)) == plan.spans.sum(span => held_by(span, jobs))

  sum_by_rows_or_columns(
    jobs,
    plan.spans,
    (job, span) => span.shares.of(job),
    job => plan.bytes_for(job),
    span => held_by(span, jobs),
  )
}

proof fn supply_adds_up_by_span(plan: Plan, jobs: [Job], count: Int) {
  require 0 < count <= plan.spans.size
  decreases count
  claim plan.start() <= plan.spans[count - 1].period.start
  claim range_list(plan.start(), plan.spans[count - 1].period.end)
      .sum(second => supply_in(plan.timetable, second, jobs))
    == plan.spans[..count].sum(span => supply_of(plan.timetable, span.period, jobs))

  if count > 1 { supply_adds_up_by_span(plan, jobs, count - 1) }
}

proof fn a_period_supplies_its_rate(timetable: Timetable, period: Period, jobs: [Job]) {
  require timetable.is_fully_offered_by(period)
  claim supply_of(timetable, period, jobs) <= period.rate * (period.end - period.start)

  sum_bounds(
    range_list(period.start, period.end),
    second => supply_in(timetable, second, jobs),
    0,
    period.rate,
  )
}

proof fn a_closed_period_supplies_nothing(timetable: Timetable, period: Period, jobs: [Job]) {
  require timetable.is_fully_offered_by(period)
  require every job in jobs { is_closed_to(period, job) }
  claim supply_of(timetable, period, jobs) == 0
}

proof fn a_span_is_within_its_supply(timetable: Timetable, span: Span, jobs: [Job]) {
  require timetable.allows(span.period) and jobs.all_distinct(job => job)
  claim held_by(span, jobs) <= supply_of(timetable, span.period, jobs)

  spec seconds = range_list(span.period.start, span.period.end)
  spans.shares_add_up(span.shares, jobs)
  if jobs.first_where(job => span.shares.of(job) > 0) is some(holder) {
    prove every second in seconds { span.period.rate <= supply_in(timetable, second, jobs) }
  }
}

// Each span either supplies these jobs nothing, or is filled by them.
proof fn full_spans_use_up_the_supply(plan: Plan, jobs: [Job]) {
  require jobs.all_distinct(job => job)
  require every span in plan.spans {
    (every job in jobs { is_closed_to(span.period, job) })
      or (span.room() == 0 and every holder, _ in span.shares.by_job { jobs.has(holder) })
  }

  claim jobs.sum(job => plan.bytes_for(job)) >= supply(plan.timetable, plan.start(), jobs)

  bytes_add_up_by_span(plan, jobs)
  if plan.spans.size > 0 { supply_adds_up_by_span(plan, jobs, plan.spans.size) }
  prove every span in plan.spans {
    supply_of(plan.timetable, span.period, jobs) <= held_by(span, jobs)
  } by {
    spans.shares_add_up(span.shares, jobs)
    if every job in jobs { is_closed_to(span.period, job) } {
      a_closed_period_supplies_nothing(plan.timetable, span.period, jobs)
    } else {
      a_period_supplies_its_rate(plan.timetable, span.period, jobs)
    }
  }
}
