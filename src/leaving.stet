// Ends leave their transfers, and still owe whatever they had in flight.
part of relay

// Takes an end out of its transfer, though it's still connected.
pub fn Relay.step_out(edit self, edit tx: Tx, id: EndId) {
  spec its_route = (old @ends).at(id).request.route
  claim @leaves_others_as_in(old self, its_route) and has_the_ends_of(@ends, old @ends)
  claim @waiting.get(its_route) != id and @spares_unstarted(old self, its_route)
  claim if @lines.get(its_route) is some(line) { line.sender != id and line.receiver != id }

  claim if (old @lines).get(its_route) is some(line) and line.ends().has(id) {
    @ends.get(id) is some(end) and not end.is_cut and end.debt.is_paid() != line.has_in_flight(id)
  } else {
    identical(@ends, old @ends)
  }

  route = @ends.at(id).request.route
  if @waiting.get(route) == id { @waiting.remove(route) }
  if @route_of(id) is not none { @hang_up(edit tx, route) }
}

// Forgets an end, and returns whether its connection has to be reset. It's safe to repeat.
pub fn Relay.leave(edit self, edit tx: Tx, id: EndId) -> ignorable Bool {
  claim not @ends.has(id)
  claim if (old @ends).get(id) is some(end) {
    @leaves_others_as_in(old self, end.request.route)
      and @spares_unstarted(old self, end.request.route)
  } else {
    identical(self, old self)
  }

  // **Cuts.** An end that was cut, or that leaves with bytes in flight, is reset.
  claim if (old @ends).get(id) is some(end) {
    result
      == (end.is_cut
        or not end.debt.is_paid()
        or ((old @lines).get(end.request.route) is some(line) and line.has_in_flight(id)))
  }

  if not @ends.has(id) { return false }
  @step_out(edit tx, id)
  if @is_in_debt(id) { cut(edit @ends, edit @ledger, edit tx, [id]) }
  needs_reset = @is_cut(id)
  @ends.remove(id)
  needs_reset
}

// Ends a line, and plans again for whatever it had been granted but hadn't confirmed.
fn Relay.hang_up(edit self, edit tx: Tx, route: Route) {
  claim @leaves_others_as_in(old self, route) and has_the_ends_of(@ends, old @ends)
  claim not @lines.has(route) and identical(@waiting, old @waiting) and @last_end == old @last_end
  claim @ledger.transfers.get(route)?.terms() == (old @ledger).transfers.get(route)?.terms()
  claim @ledger.keeps_the_losses_of(old @ledger) and @ledger.keeps_the_bookings_of(old @ledger)
  claim @spares_unstarted(old self, route)
  claim every id: EndId {
    if is_seated(old @ends, id, route) and not (old @lines).at(route).ends().has(id) {
      is_seated(@ends, id, route)
    }
  }

  claim if (old @lines).get(route) is some(line) {
    has_left_its_debts(@ends, line) and every id in line.ends() {
      @ends.get(id) is some(end) and not end.is_cut and end.debt.is_paid() != line.has_in_flight(id)
    }
  }

  both = @lines.at(route).ends()
  remove_line(edit @lines, edit @ends, route)
  prove every id: EndId {
    if (old @ends).get(id) is some(end) and end.request.route != route {
      identical(@ends.get(id), some(end))
    }
  }

  prove are_matched(@lines, @waiting, @ends)
  if @ledger.rewind(route, :stalled) {
    log_loss(edit tx, route, :stalled)
    @tell(edit tx, both, :lost(:stalled))
  }

  @tell(edit tx, both, :error(:peer_left))
}

// Takes out whichever ends are dialed in on a route, and returns them so that they can be told why.
fn take_out_ends(
  edit waiting: Table<Route, EndId>,
  edit lines: Table<Route, Line>,
  edit ends: Table<EndId, End>,
  route: Route,
) -> List<EndId> {
  proved require are_matched(lines, waiting, ends)
  claim are_matched(lines, waiting, ends) and has_the_ends_of(ends, old ends)
  claim not lines.has(route) and not waiting.has(route) and every other: Route {
    other == route or identical(lines.get(other), (old lines).get(other))
  }

  claim if (old lines).get(route) is some(line) { has_left_its_debts(ends, line) }
  claim every id: EndId { ends.get(id)?.is_cut == (old ends).get(id)?.is_cut }

  var ids = List<EndId>()
  if waiting.get(route) is some(id) { ids.push(id) }
  if lines.get(route) is some(line) { ids.extend(line.ends()) }
  waiting.remove(route)
  remove_line(edit lines, edit ends, route)
  ids
}

fn remove_line(edit lines: Table<Route, Line>, edit ends: Table<EndId, End>, route: Route) {
  claim not lines.has(route) and every other: Route {
    other == route or identical(lines.get(other), (old lines).get(other))
  }

  claim every id: EndId {
    if (old lines).get(route) is some(line) and (id == line.sender or id == line.receiver) {
      (old ends).get(id) is some(was)
        and ends.get(id) is some(end)
        and identical(end, End { ..was, debt: end.debt })
    } else {
      identical(ends.get(id), (old ends).get(id))
    }
  }

  claim if (old lines).get(route) is some(line) and line.sender != line.receiver {
    ends.get(line.sender) is some(sender)
      and sender.debt.is_for(line.pipe, line.pipe.taken_in(), line.pipe.requested)
      and ends.get(line.receiver) is some(receiver)
      and receiver.debt.is_for(line.pipe, line.pipe.confirmed, line.pipe.forwarded)
  }

  line = lines.get(route) else return
  ends.at_to_edit(line.sender).debt = line.pipe.senders_debt()
  ends.at_to_edit(line.receiver).debt = line.pipe.receivers_debt()
  lines.remove(route)
}

pub fn Relay.is_in_debt(self, id: EndId) -> Bool { not @ends.at(id).debt.seconds().is_empty() }
