// The terms and lemmas that the schedule's private helpers use.
part of schedules

// Whether the plan has all that the promised jobs need, but for what's `missing` of those not
// `kept`.
spec fn is_short_by(
  plan: Plan,
  missing: Shares,
  promised: Set<Job>,
  kept: Set<Job>,
  needs: Shares,
) -> Bool {
  every job: Job {
    if promised.has(job) {
      plan.bytes_for(job) == needs.of(job) - (if kept.has(job) { 0 } else { missing.of(job) })
    } else {
      plan.bytes_for(job) == 0
    }
  }
}

proof fn more_promises_leave_no_more_room(
  fewer: Set<Job>,
  more: Set<Job>,
  needs: Shares,
  timetable: Timetable,
  start: Second,
) {
  require every job in fewer { more.has(job) }
  claim every job: Job {
    if is_crowded_out_by_older(job, fewer, needs, timetable, start) {
      is_crowded_out_by_older(job, more, needs, timetable, start)
    }
  }
}
