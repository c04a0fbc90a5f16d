// The terms in which the relay's private helpers say what they change, and what they leave alone.
part of relay

// Whether no end has come, gone or changed, apart from its notices.
spec fn only_notices_differ(after: Table<EndId, End>, before: Table<EndId, End>) -> Bool {
  every id: EndId {
    if before.get(id) is some(was) {
      after.get(id) is some(end) and identical(end, End { ..was, notices: end.notices })
    } else {
      not after.has(id)
    }
  }
}

// Whether the same ends are there with the same requests, and any that was cut or in debt still is.
spec fn has_the_ends_of(after: Table<EndId, End>, before: Table<EndId, End>) -> Bool {
  every id: EndId {
    if before.get(id) is some(was) {
      after.get(id) is some(end)
        and end.request == was.request
        and if was.is_cut or not was.debt.is_paid() {
          end.is_cut == was.is_cut and identical(end.debt, was.debt)
        }
    } else {
      not after.has(id)
    }
  }
}

spec fn has_cut(after: Table<EndId, End>, before: Table<EndId, End>, ids: [EndId]) -> Bool {
  every id: EndId {
    if ids.has(id) {
      before.get(id) is some(was) and identical(after.get(id), some(End { ..was, is_cut: true }))
    } else {
      identical(after.get(id), before.get(id))
    }
  }
}

spec fn are_opposite_ends(first: Request, second: Request) -> Bool {
  (first.role is :sender and second.role is :receiver(_))
    or (first.role is :receiver(_) and second.role is :sender)
}

// Whether the route has no line, and nothing in the ledger stands in the way of this request.
spec fn Relay.is_ready_for_a_line(self, request: Request) -> Bool {
  not @lines.has(request.route)
    and not @ledger.is_canceled(request.route, request.terms)
    and not @ledger.has_arrived(request.route, request.terms)
    and if @ledger.transfers.get(request.route) is some(transfer) {
      transfer.terms() == request.terms
    }
}

spec fn Relay.is_abandoned(self, route: Route, now: Second) -> Bool {
  @ledger.transfers.get(route) is some(transfer)
    and now >= transfer.job.deadline + abandoned_after
    and not @lines.has(route)
}

// Whether the route's line has been stopped if it was late, and otherwise left alone.
spec fn Relay.is_sorted_out(self, before: Relay, route: Route, now: Second) -> Bool {
  if before.lines.get(route) is some(was) and not was.pipe.has_no_expired_grant(now) {
    has_stopped(@lines, @ends, route, was)
  } else {
    identical(@lines.get(route), before.lines.get(route))
      and @ledger.transfers.get(route) == before.ledger.transfers.get(route)
  }
}

// Whether each of these jobs belongs to a line that's keeping up.
spec fn are_jobs_of_lines(
  jobs: Set<Job>,
  ledger: Ledger,
  lines: Table<Route, Line>,
  now: Second,
) -> Bool {
  every job in jobs {
    any route: Route {
      ledger.transfers.get(route)?.job == job
        and lines.get(route) is some(line)
        and line.pipe.has_no_expired_grant(now)
    }
  }
}

// Whether the route's line is as it was, but for a grant in `now` of its own job's share.
spec fn has_been_granted(
  after: Table<Route, Line>,
  before: Table<Route, Line>,
  ledger: Ledger,
  route: Route,
  shares: Shares,
  now: Second,
) -> Bool {
  was = before.get(route) else return not after.has(route)
  after.get(route) is some(line)
    and ledger.transfers.get(route) is some(transfer)
    and line.sender == was.sender
    and line.receiver == was.receiver
    and line.pipe.extends(was.pipe, shares.of(transfer.job), now)
}

// Whether the lines on these routes have stopped, and the others are as they were.
spec fn have_stopped(
  lines: Table<Route, Line>,
  ends: Table<EndId, End>,
  before: Table<Route, Line>,
  routes: [Route],
) -> Bool {
  every route: Route {
    if routes.has(route) and before.get(route) is some(was) {
      has_stopped(lines, ends, route, was)
    } else {
      identical(lines.get(route), before.get(route))
    }
  }
}

// Whether an end is as it was, except that it has been cut if it owes a byte that has to stop. It
// may also be cut for a later grant than the first that it owes, but for nothing else.
spec fn is_judged(end: End, was: End, must_stop: fn(Scanner, Second) -> Bool) -> Bool {
  identical(end, End { ..was, is_cut: end.is_cut })
    and if end.is_cut {
      was.is_cut
        or (was.debt.first_second() is some(first)
          and any second: Second { first <= second and must_stop(was.scanner, second) })
    } else {
      not was.is_cut and every offset: Int {
        if was.debt.second_owed(offset) is some(second) { not must_stop(was.scanner, second) }
      }
    }
}

proof fn the_lines_have_all_of_the_grants(
  before: Relay,
  lines: Table<Route, Line>,
  ledger: Ledger,
  routes: [Route],
  grants: Shares,
) {
  spec now = before.ledger.schedule.plan.start()

  require lists_each_once(routes, lines)
  require every route: Route {
    has_been_granted(lines, before.lines, ledger, route, grants, now)
  }

  require every job: Job {
    if grants.of(job) > 0 {
      any route: Route { lines.has(route) and ledger.transfers.get(route)?.job == job }
    }
  }

  claim granted_in(lines, routes, now) == grants.total

  spec jobs = routes.map(route => job_or_nobody(ledger, route))
  prove every route in routes {
    lines.get(route)?.pipe.granted_in(now) == grants.of(job_or_nobody(ledger, route))
  } by {
    if lines.get(route) is some(line) and before.lines.get(route) is some(was) {
      pipes.a_grant_is_counted_in_its_second(
        line.pipe,
        was.pipe,
        grants.of(job_or_nobody(ledger, route)),
        now,
      )
    }
  }

  prove jobs.all_distinct(job => job)
  prove every holder, _ in grants.by_job { jobs.has(holder) }
  spans.shares_add_up(grants, jobs)
  sum_same(
    routes,
    route => lines.get(route)?.pipe.granted_in(now) else 0,
    route => grants.of(job_or_nobody(ledger, route)),
  )
}

spec fn job_or_nobody(ledger: Ledger, route: Route) -> Job {
  ledger.transfers.get(route)?.job else Job { serial: 0, scanner: 0, deadline: 0 }
}
