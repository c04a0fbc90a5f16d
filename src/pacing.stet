// Hands out each second's grants, and moves the bytes between the ends of each line.
part of relay

// Whether the plan begins with the second after `now`, so that it offers no time that has passed.
pub spec fn Relay.is_up_to(self, now: Second) -> Bool { @ledger.schedule.plan.start() == now + 1 }

// Call this as each second begins, and before a request for a promise.
pub fn Relay.tick(edit self, edit tx: Tx, now: Second) {
  spec timetable = old @ledger.schedule.plan.timetable
  spec is_repeat = now == old @ledger.schedule.plan.start() - 1
  spec is_next = now == old @ledger.schedule.plan.start()
  claim @is_up_to(now) and identical(@ledger.schedule.plan.timetable, timetable)
  claim if is_repeat { identical(self, old self) }

  // **Stalls.** A line that's keeping up keeps its ends, its bytes and its promise, whatever the
  // others do. All that it gains is a grant for this second.
  claim every route: Route {
    if is_next and (old self).is_keeping_up(route, now) {
      @has_only_been_granted(old self, route, now)
    }
  }

  // **Bookings.** Before its start, a transfer is left as it is, whether or not its ends are there.
  claim every route: Route {
    if is_next and (old @ledger).transfers.get(route) is some(was) and was.job.is_still_ahead(now) {
      @ledger.transfers.get(route) == was
    }
  }

  // **Capacity.** This second's grants fit the link, and fill it if such a line could use more.
  claim if not is_repeat { @is_within_capacity(now) }
  claim every route: Route {
    if is_next and (old self).is_keeping_up(route, now) and @could_use_more(route, now) {
      @is_at_capacity(now)
    }
  }

  // **Cuts.** Every other line is stopped, as is an end that still owes bytes whose time is over.
  claim every route: Route {
    if not is_repeat
        and (old @lines).get(route) is some(was)
        and not (is_next and was.pipe.has_no_expired_grant(now)) {
      if was.pipe.has_bytes_in_flight() {
        is_cut_off(@ends, was)
      } else {
        @is_keeping_up(route, now)
      }
    }
  }

  claim every id: EndId {
    if not is_repeat
        and (old @ends).get(id) is some(was)
        and was.debt.first_second() is some(first) {
      @ends.get(id)?.is_cut == (was.is_cut or not is_next or now >= first + turnaround)
    }
  }

  planned = @ledger.schedule.plan.start()
  if now == planned - 1 { return }  // This second has had its grants.

  held = copy @ledger.schedule.promised

  // If the relay was held up or the clock was set, the plan is for the wrong time.
  if now != planned {
    @replan(edit tx, copy @ledger.schedule.plan.timetable, now, tables.keys(@lines), :outage)
  }

  @cut_debtors(edit tx, (_, second) => now != planned or now >= second + turnaround)
  @drop_abandoned(edit tx, now)
  ready = @drop_late_grants(edit tx, now)
  @grant_second(edit tx, ready, held, if now == planned { :stalled } else { :outage })
}

spec fn Relay.is_keeping_up(self, route: Route, now: Second) -> Bool {
  @lines.get(route) is some(line) and line.pipe.has_no_expired_grant(now)
}

spec fn Relay.has_only_been_granted(self, before: Relay, route: Route, now: Second) -> Bool {
  @ledger.transfers.get(route) == before.ledger.transfers.get(route)
    and before.lines.get(route) is some(was)
    and @lines.get(route) is some(line)
    and line.sender == was.sender
    and line.receiver == was.receiver
    and line.pipe.extends(was.pipe, line.pipe.granted - was.pipe.granted, now)
}

spec fn Relay.could_use_more(self, route: Route, now: Second) -> Bool {
  @lines.get(route) is some(line)
    and @ledger.transfers.get(route) is some(transfer)
    and line.pipe.granted < transfer.size
    and transfer.job.start <= now
    and not @ledger.schedule.plan.timetable.is_closed(transfer.job.scanner, now)
}

spec fn Relay.is_within_capacity(self, now: Second) -> Bool {
  every routes: List<Route> {
    if lists_each_once(routes, @lines) {
      granted_in(@lines, routes, now) <= @ledger.schedule.plan.timetable.rate_at(now)
    }
  }
}

spec fn Relay.is_at_capacity(self, now: Second) -> Bool {
  every routes: List<Route> {
    if lists_each_once(routes, @lines) {
      granted_in(@lines, routes, now) >= @ledger.schedule.plan.timetable.rate_at(now)
    }
  }
}

spec fn lists_each_once(routes: [Route], lines: Table<Route, Line>) -> Bool {
  routes.all_distinct(route => route)
    and every route: Route { routes.has(route) == lines.has(route) }
}

spec fn granted_in(lines: Table<Route, Line>, routes: [Route], second: Second) -> Int {
  routes.sum(route => lines.get(route)?.pipe.granted_in(second) else 0)
}

spec fn is_cut_off(ends: Table<EndId, End>, line: Line) -> Bool {
  ends.get(line.sender)?.is_cut == true and ends.get(line.receiver)?.is_cut == true
}

// Takes back the grants of the lines that are late, and returns the jobs of the others.
fn Relay.drop_late_grants(edit self, edit tx: Tx, now: Second) -> Set<Job> {
  claim @ledger.has_the_time_of(old @ledger) and @ledger.has_the_transfers_of(old @ledger)
  claim has_the_ends_of(@ends, old @ends) and @ledger.keeps_the_losses_of(old @ledger)
  claim every route: Route { @is_sorted_out(old self, route, now) }
  claim are_jobs_of_lines(result, old @ledger, old @lines, now)
  claim every route: Route {
    if (old @lines).get(route) is some(line)
        and (old @ledger).transfers.get(route) is some(transfer) {
      result.has(transfer.job) == line.pipe.has_no_expired_grant(now)
    }
  }

  var ready = Set<Job>()
  routes = tables.keys(@lines)
  for at, route in routes {
    invariant @ledger.has_the_time_of(old @ledger) and @ledger.has_the_transfers_of(old @ledger)
    invariant has_the_ends_of(@ends, old @ends) and @ledger.keeps_the_losses_of(old @ledger)
    invariant every it: Route {
      if routes[..at].has(it) {
        @is_sorted_out(old self, it, now)
      } else {
        identical(@lines.get(it), (old @lines).get(it))
          and @ledger.transfers.get(it) == (old @ledger).transfers.get(it)
      }
    }

    invariant every it in routes[..at] {
      if (old @lines).get(it) is some(line) and (old @ledger).transfers.get(it) is some(transfer) {
        if line.pipe.has_no_expired_grant(now) { ready.has(transfer.job) }
      }
    }

    if @lines.at(route).pipe.is_on_time(now) {
      ready.add(@ledger.job_of(route))
    } else {
      @take_back_grants(edit tx, route)
    }
  }

  ready
}

// Plans again for all that a late line hasn't confirmed.
fn Relay.take_back_grants(edit self, edit tx: Tx, route: Route) {
  require @lines.has(route)
  claim has_stopped(@lines, @ends, route, (old @lines).at(route))
  claim @leaves_others_as_in(old self, route) and has_the_ends_of(@ends, old @ends)
  claim @ledger.has_the_transfers_of(old @ledger) and @ledger.keeps_the_losses_of(old @ledger)

  stop_line(edit @lines, edit @ends, edit @ledger, edit tx, route, :stalled)
  prove every id: EndId {
    if (old @ends).get(id) is some(end) and end.request.route != route {
      identical(@ends.get(id), some(end))
    }
  }

  prove are_matched(@lines, @waiting, @ends)
  _ = @ledger.rewind(route, :stalled)
}

// Uses up the plan's first second, and gives each line its share of that. `held` has the promises
// as they stood before this second.
fn Relay.grant_second(edit self, edit tx: Tx, ready: Set<Job>, held: Set<Job>, cause: Cause) {
  proved require are_jobs_of_lines(ready, @ledger, @lines, @ledger.schedule.plan.start())

  spec second = old @ledger.schedule.plan.start()
  claim @ledger.schedule.plan.start() == second + 1
  claim identical(@ledger.schedule.plan.timetable, old @ledger.schedule.plan.timetable)
  claim only_notices_differ(@ends, old @ends) and @is_within_capacity(second)
  claim @ledger.has_the_transfers_of(old @ledger)
  claim every route: Route {
    if (old @ledger).transfers.get(route) is some(was) and was.standing is :lost(_) {
      held.has(was.job) or @ledger.transfers.get(route) == was
    }
  }

  claim every route: Route {
    if (old @ledger).transfers.get(route) is some(was) and was.standing is :promised {
      if was.job.is_still_ahead(second) { @ledger.transfers.get(route) == was }
    }
  }

  claim every route: Route {
    if (old @lines).get(route) is some(was) {
      @lines.get(route) is some(line) and line.carries_on_from(was)
    }
  }

  claim every route: Route {
    @lines.has(route) == (old @lines).has(route)
      and @is_keeping_up(route, second) == (old self).is_keeping_up(route, second)
  }

  claim every route: Route {
    if @lines.has(route)
        and (old @ledger).transfers.get(route) is some(transfer)
        and ready.has(transfer.job)
        and (transfer.standing is :promised or not held.has(transfer.job)) {
      @has_only_been_granted(old self, route, second)
        and if @could_use_more(route, second) { @is_at_capacity(second) }
    }
  }

  now = @ledger.schedule.plan.start()
  grants = @ledger.grant_second(ready, held, cause)
  routes = tables.keys(@lines)
  for at, route in routes {
    invariant every it: Route {
      if routes[..at].has(it) {
        has_been_granted(@lines, old @lines, @ledger, it, grants, now)
      } else {
        identical(@lines.get(it), (old @lines).get(it))
      }
    }

    bytes = grants.of(@ledger.job_of(route))
    edit line = @lines.at_to_edit(route)
    if bytes > 0 { line.pipe.grant(bytes, now) }
    tx.wake_all(news_for(line.sender))
    tx.wake_all(news_for(line.receiver))
  }

  prove every route: Route {
    has_been_granted(@lines, old @lines, @ledger, route, grants, now)
  }

  prove every job: Job {
    if grants.of(job) > 0 {
      any route: Route {
        @lines.has(route) and @ledger.transfers.get(route)?.job == job
      }
    }
  }

  prove every it: List<Route> {
    if lists_each_once(it, @lines) { granted_in(@lines, it, now) == grants.total }
  } by {
    the_lines_have_all_of_the_grants(old self, @lines, @ledger, it, grants)
  }

  @report_lost_promises(edit tx, held)
}

// The timetable is obeyed at once, even if that costs promises.
pub fn Relay.change_timetable(edit self, edit tx: Tx, timetable: Frozen<Timetable>) {
  spec is_new = timetable != old @ledger.schedule.plan.timetable
  claim if is_new {
    identical(@ledger.schedule.plan.timetable, timetable)
  } else {
    identical(self, old self)
  }

  claim @ledger.schedule.plan.start() == old @ledger.schedule.plan.start()
  claim @ledger.has_the_transfers_of(old @ledger)

  // **Sessions.** A line is stopped just if a session overlaps its latest grant.
  claim every route: Route {
    if is_new
        and (old @lines).get(route) is some(was)
        and (old @ledger).transfers.get(route) is some(transfer) {
      if was.pipe.grants.last() is some(grant)
          and timetable.is_closed(transfer.job.scanner, grant.second) {
        has_stopped(@lines, @ends, route, was)
      } else {
        identical(@lines.get(route), some(was))
      }
    }
  }

  // An end whose line has ended is cut if it still owes a byte that could cross in a session.
  claim every id: EndId {
    every offset: Int {
      if is_new
          and (old @ends).get(id) is some(was)
          and was.debt.second_owed(offset) is some(second) {
        if timetable.is_closed(was.scanner, second) { @ends.get(id)?.is_cut == true }
      }
    }
  }

  if timetable == @ledger.schedule.plan.timetable { return }

  // A session that begins right now also stops the bytes that are on their way.
  @cut_debtors(edit tx, (scanner, second) => timetable.closes(scanner, second))
  interrupted = tables.keys_where(@lines, (route, line) => {
    line.pipe.grants.last() is some(grant)
      and timetable.closes(@ledger.job_of(route).scanner, grant.second)
  })

  held = copy @ledger.schedule.promised
  @replan(edit tx, timetable, @ledger.schedule.plan.start(), interrupted, :timetable)
  if not interrupted.is_empty() { @ledger.reinstate(held, :timetable) }
  @report_lost_promises(edit tx, held)
}

// Plans again from `start`, and takes back the `interrupted` lines' grants.
fn Relay.replan(
  edit self,
  edit tx: Tx,
  take timetable: Frozen<Timetable>,
  start: Second,
  interrupted: [Route],
  cause: Cause,
) {
  proved require interrupted.all_distinct(route => route)
    and every route in interrupted { @lines.has(route) }

  proved require every route: Route {
    if @lines.get(route) is some(line) and @ledger.transfers.get(route) is some(transfer) {
      interrupted.has(route) or is_clear(line.pipe, transfer.job, timetable, start)
    }
  }

  claim identical(@ledger.schedule.plan.timetable, timetable)
    and @ledger.schedule.plan.start() == start
  claim @ledger.has_the_transfers_of(old @ledger) and has_the_ends_of(@ends, old @ends)
  claim have_stopped(@lines, @ends, old @lines, interrupted)
  claim @ledger.keeps_the_losses_of(old @ledger)

  // Bytes that either end is sitting on are left out, so that they can cost only its own promise.
  var returned = Shares.new()
  for at, route in interrupted {
    invariant are_matched(@lines, @waiting, @ends) and has_the_ends_of(@ends, old @ends)
    invariant have_stopped(@lines, @ends, old @lines, interrupted[..at])
    invariant @ledger.differs_only_in_trials(old @ledger)
    invariant every job: Job {
      if returned.of(job) > 0 {
        any it in interrupted { @ledger.transfers.get(it)?.job == job }
      }
    }

    pipe = @lines.at(route).pipe
    returned.add(@ledger.job_of(route), pipe.granted - pipe.requested)
    stop_line(edit @lines, edit @ends, edit @ledger, edit tx, route, cause)
  }

  @ledger.replan(timetable, start, returned, cause)
  for at, route in interrupted {
    invariant identical(@ledger.schedule.plan.timetable, old timetable)
      and @ledger.schedule.plan.start() == start
    invariant @ledger.has_the_transfers_of(old @ledger) and @ledger.keeps_the_losses_of(old @ledger)
    invariant every it: Route { interrupted[at..].has(it) or is_in_step(@ledger, @lines, it) }

    _ = @ledger.rewind(route, cause)
  }
}

// Takes back all that a line hasn't confirmed. If its sender has been asked for any of that, both
// ends are cut, or the bytes would cross the link whenever a stalled end woke up.
fn stop_line(
  edit lines: Table<Route, Line>,
  edit ends: Table<EndId, End>,
  edit ledger: Ledger,
  edit tx: Tx,
  route: Route,
  cause: Cause,
) {
  proved require lines.has(route)
  spec was = (old lines).at(route)
  claim has_stopped(lines, ends, route, was) and ledger.differs_only_in_trials(old ledger)
  claim every other: Route {
    other == route or identical(lines.get(other), (old lines).get(other))
  }

  claim every id: EndId {
    if was.pipe.has_bytes_in_flight() and (id == was.sender or id == was.receiver) {
      (old ends).has(id) and ends.get(id)?.request == (old ends).at(id).request
    } else {
      identical(ends.get(id), (old ends).get(id))
    }
  }

  edit line = lines.at_to_edit(route)
  if line.pipe.has_bytes_in_flight() {
    tx.log_after_commit("{route} was cut: {cause}")
    cut(edit ends, edit ledger, edit tx, line.ends())
    remove_line(edit lines, edit ends, route)
  } else {
    line.pipe = Pipe(line.pipe.confirmed)
  }
}

// Whether a line that had bytes in flight has been cut, or one that had none has lost its grants.
spec fn has_stopped(
  lines: Table<Route, Line>,
  ends: Table<EndId, End>,
  route: Route,
  was: Line,
) -> Bool {
  if was.pipe.has_bytes_in_flight() {
    not lines.has(route) and is_cut_off(ends, was)
  } else {
    lines.get(route) is some(line)
      and line.sender == was.sender
      and line.receiver == was.receiver
      and line.pipe.confirmed == was.pipe.confirmed
      and line.pipe.grants.is_empty()
      and line.pipe.sent.is_empty()
  }
}

// `must_stop` is given an end's scanner, and a second whose grant that end still owes bytes of.
fn Relay.cut_debtors(edit self, edit tx: Tx, must_stop: fn(Scanner, Second) -> Bool) {
  claim identical(self, Relay { ..old self, ends: @ends, ledger: @ledger })
  claim @ledger.differs_only_in_trials(old @ledger)
  claim every id: EndId {
    if (old @ends).get(id) is some(was) {
      @ends.get(id) is some(end) and is_judged(end, was, must_stop)
    } else {
      not @ends.has(id)
    }
  }

  ids = tables.keys(@ends)
  for at, id in ids {
    invariant @ledger.differs_only_in_trials(old @ledger)
    invariant every it: EndId {
      if ids[..at].has(it) {
        @ends.get(it) is some(end) and is_judged(end, (old @ends).at(it), must_stop)
      } else {
        identical(@ends.get(it), (old @ends).get(it))
      }
    }

    end = @ends.at(id)
    if end.debt.seconds().any(second => must_stop(end.scanner, second)) {
      cut(edit @ends, edit @ledger, edit tx, [id])
    }
  }
}

// An end may still be at work for a moment after its line has ended, and then this is none.
fn Relay.route_of(self, id: EndId) -> Route? {
  route = @ends.at(id).request.route
  line = try @lines.get(route)
  if line.sender == id or line.receiver == id { route } else { none }
}

fn Relay.pipe_of(self, id: EndId) -> read Pipe? { @lines.at(try @route_of(id)).pipe }

// Whether the scanner on this route has no session in any second from `start` until `end`.
spec fn Relay.has_no_session(self, route: Route, start: Int, end: Int) -> Bool {
  @ledger.transfers.get(route) is some(transfer) and every second in start..end {
    not @ledger.schedule.plan.timetable.has_session(transfer.job.scanner, second)
  }
}

// Whether the pipe may move these bytes now, its transfer's start has come, and no session overlaps
// the time that they have left.
spec fn Relay.may_move(self, route: Route, start: Int, end: Int, now: Second) -> Bool {
  @lines.get(route) is some(line) and every offset in start..end {
    line.pipe.may_move(offset, now)
      and @ledger.transfers.get(route) is some(transfer)
      and transfer.job.start <= now
      and pipes.second_of(line.pipe.grants, offset) is some(second)
      and @has_no_session(route, now, second + turnaround)
  }
}

// ## The sender's side

pub fn Relay.has_work_for_sender(self, id: EndId, now: Second) -> Bool {
  @has_notices(id) or (@pipe_of(id) is some(pipe) and pipe.has_ask(now))
}

pub fn Relay.next_ask(edit self, id: EndId, now: Second) -> Ask? {
  require @ends.get(id) is some(end) and end.request.role is :sender
  spec route = (old @ends).at(id).request.route
  claim identical(@ledger, old @ledger) and @leaves_others_as_in(old self, route)

  // **Sessions.** A sender is asked only for bytes of its own transfer that have time to arrive.
  claim if result is some(ask) {
    @lines.get(route)?.sender == id
      and @may_move(route, ask.offset, ask.offset + ask.count, now)
      and ask.offset + ask.count <= (old @ends).at(id).request.terms.size
  }

  @lines.at_to_edit(try @route_of(id)).pipe.next_ask(now)
}

pub fn Relay.is_backed_up(self, id: EndId, now: Second) -> Bool {
  @pipe_of(id) is some(pipe) and not pipe.can_accept(now)
}

// Takes in the first of these bytes from a sender, and returns how many.
pub fn Relay.accept(edit self, edit tx: Tx, id: EndId, bytes: [u8], now: Second) -> Size {
  require @ends.get(id) is some(end) and end.request.role is :sender
  spec route = (old @ends).at(id).request.route
  claim identical(@ledger, old @ledger) and @leaves_others_as_in(old self, route)

  // **Contents.** Only a line's own sender adds to its pipe, and just the bytes that are taken in.
  claim if (old @lines).get(route) is some(was) and was.sender == id {
    @lines.get(route) is some(line)
      and result <= bytes.size
      and line.pipe.origin == was.pipe.origin
      and line.pipe.forwarded == was.pipe.forwarded
      and line.pipe.sent == was.pipe.sent + bytes[..result]
      and @may_move(route, was.pipe.taken_in(), line.pipe.taken_in(), now)
  } else {
    identical(@lines.get(route), (old @lines).get(route))
  }

  if @is_in_debt(id) {
    @ends.at_to_edit(id).debt.accept(bytes.size)
    return bytes.size
  }

  {
    edit line = @lines.at_to_edit(@route_of(id) else fail pipes.Unasked {})
    tx.wake_all(news_for(line.receiver))
    line.pipe.accept(bytes, now)
  } catch _ {
    @tell(edit tx, [id], :error(:unasked))
    0
  }
}

// ## The receiver's side

pub fn Relay.has_work_for_receiver(self, id: EndId, now: Second) -> Bool {
  @has_notices(id) or (@pipe_of(id) is some(pipe) and pipe.has_chunk(now))
}

pub fn Relay.next_chunk(edit self, edit tx: Tx, id: EndId, now: Second) -> Chunk? {
  require @ends.get(id) is some(end) and end.request.role is :receiver(_)
  spec route = (old @ends).at(id).request.route
  claim identical(@ledger, old @ledger) and @leaves_others_as_in(old self, route)

  // **Contents.** A receiver is handed the next bytes that its own sender sent, outside any
  // session.
  claim if result is some(chunk) {
    (old @lines).get(route) is some(was)
      and was.receiver == id
      and chunk.offset == was.pipe.forwarded
      and appears_at(was.pipe.sent, chunk.bytes, chunk.offset - was.pipe.origin)
      and @lines.get(route) is some(line)
      and line.pipe.forwarded == chunk.offset + chunk.bytes.size
      and line.pipe.origin == was.pipe.origin
      and line.pipe.sent == was.pipe.sent
      and @may_move(route, chunk.offset, chunk.offset + chunk.bytes.size, now)
      and @has_no_session(route, now, chunk.expires)
  } else {
    identical(@lines.get(route), (old @lines).get(route))
  }

  edit line = @lines.at_to_edit(try @route_of(id))
  chunk = try line.pipe.next_chunk(now)
  tx.wake_all(news_for(line.sender))
  chunk
}

// The receiver has the transfer's first `total` bytes.
pub fn Relay.confirm(edit self, edit tx: Tx, id: EndId, total: Offset) {
  require @ends.get(id) is some(end) and end.request.role is :receiver(_)
  spec its_route = (old @ends).at(id).request.route
  claim @leaves_others_as_in(old self, its_route)

  // A transfer is finished just when its own receiver confirms that it was handed the last byte.
  claim if (old @ledger).transfers.get(its_route) is some(transfer) {
    is_last = (old @lines).get(its_route) is some(line)
      and line.receiver == id
      and total == transfer.size
      and total == line.pipe.forwarded
    if is_last {
      @ledger.has_arrived(its_route, transfer.terms())
    } else {
      @ledger.transfers.get(its_route)?.standing == transfer.standing
    }
  }

  if @is_in_debt(id) { return @ends.at_to_edit(id).debt.confirm(total) }

  route = @route_of(id) else return @tell(edit tx, [id], :error(:receipt))
  completes_a_grant = @lines.at(route).pipe.grants.any(grant => grant.end <= total)
  @lines.at_to_edit(route).pipe.confirm(total) catch _ {
    return @tell(edit tx, [id], :error(:receipt))
  }

  if completes_a_grant { @ledger.end_trial(route) }
  transfer = copy @ledger.transfers.at(route)
  if total < transfer.size { return @ledger.confirm(route, total) }

  both = @lines.at(route).ends()
  remove_line(edit @lines, edit @ends, route)

  // Without these steps, the prover needs its longer search.
  prove every other: EndId {
    if (old @ends).get(other) is some(end) and end.request.route != route {
      identical(@ends.get(other), some(end))
    }
  }

  prove are_matched(@lines, @waiting, @ends)
  @ledger.finish(route, transfer.terms())
  @tell(edit tx, both, :done)
}
