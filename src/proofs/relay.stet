part of relay

proof fn the_lines_have_all_of_the_grants(
  before: Relay,
  lines: Table<Route, Line>,
  ledger: Ledger,
  routes: [Route],
  grants: Shares,
) {
  spec now = before.ledger.schedule.plan.start()

  require lists_each_once(routes, lines)
  require every route: Route {
    has_been_granted(lines, before.lines, ledger, route, grants, now)
  }

  require every job: Job {
    if grants.of(job) > 0 {
      any route: Route { lines.has(route) and ledger.transfers.get(route)?.job == job }
    }
  }

  claim granted_in(lines, routes, now) == grants.total

  spec jobs = routes.map(route => job_or_nobody(ledger, route))
  prove every route in routes {
    lines.get(route)?.pipe.granted_in(now) == grants.of(job_or_nobody(ledger, route))
  } by {
    if lines.get(route) is some(line) and before.lines.get(route) is some(was) {
      pipes.a_grant_is_counted_in_its_second(
        line.pipe,
        was.pipe,
        grants.of(job_or_nobody(ledger, route)),
        now,
      )
    }
  }

  prove jobs.all_distinct(job => job)
  prove every holder, _ in grants.by_job { jobs.has(holder) }
  spans.shares_add_up(grants, jobs)
  sum_same(
    routes,
    route => lines.get(route)?.pipe.granted_in(now) else 0,
    route => grants.of(job_or_nobody(ledger, route)),
  )
}

spec fn job_or_nobody(ledger: Ledger, route: Route) -> Job {
  ledger.transfers.get(route)?.job else Job { serial: 0, scanner: 0, deadline: 0 }
}
