import ./ledgers { max_remembered_cancels }

test "only the latest cancels are remembered" {
  var relay = quiet_relay(), tx = Tx.for_test()
  restarts = each(false, true)
  for n in 0..=max_remembered_cancels {
    if restarts and n == max_remembered_cancels { relay = relay.restarted() }
    expect relay.ask("a", 1, 5000 - n) == :promised(5000 - n) and relay.cancel(edit tx, route("a"))
    relay.drop_ends()
  }

  for n in 1..=max_remembered_cancels {
    late = relay.dial("a", 1, 5000 - n, :sender)
    expect relay.take_notices(late) == [:error(:canceled)]
  }

  expect relay.ask("a", 1, 5000) == :promised(5000)
}

test "a cancel counts once, however many deadlines it covers" {
  var relay = quiet_relay(), tx = Tx.for_test()
  for n in 0..=max_remembered_cancels {
    expect relay.book_for("t{n}", 1, 10, 20) == :promised(20)
    if n < 3 { expect relay.move_to("t{n}", 10, 21) == :promised(21) }
    expect relay.cancel(edit tx, route("t{n}"))
  }

  deadline = each(20, 21)
  expect relay.book_for("t1", 1, 10, deadline) == :error(:canceled)
  expect relay.book_for("t0", 1, 10, deadline) == :promised(deadline)
}

test "whatever else happens, an end hears ERR canceled at once just if its transfer was canceled" (
  actions: [Action; 40],
) {
  scope = Scope { names: ["a", "b"], sizes: [30, 31], deadlines: [50, 51] }
  var relay = quiet_relay(), canceled = List<TransferKey>()

  // The next test has the cancels of bookings that were moved.
  for action in actions.filter(it => it is not :move(_)) {
    if action is :cancel(pick) {
      it = route(scope.name(pick))
      if relay.ledger.transfers.get(it) is some(open) { canceled.push((it, open.terms())) }
    }

    relay.play(action, scope, (before, after, id) => {
      request = copy after.ends.at(id).request
      is_canceled = canceled.has((request.route, request.terms))
      expect (after.take_notices(id) == [:error(:canceled)]) == is_canceled
      if is_canceled {
        expect after.lines.keys() == before.lines.keys()
        for other in before.ends.keys() { expect after.ends.at(other) == before.ends.at(other) }
      }
    })

    for (it, terms) in canceled { expect relay.ledger.transfers.get(it)?.terms() != terms }
  }
}

type Deadline = Int where 50 <= it <= 64

type Slips = Int where 0 <= it <= 12

// A booking slips by a second so many times, and is then moved about. Each `true` is a restart.
data Life { first: Deadline, slips: Slips, moves: [(Deadline, Bool); 5], restarts_after: Bool }

test "once a booking is canceled, just its last ten deadlines are shut out" (lives: [Life; 3]) {
  var relay = quiet_relay(), tx = Tx.for_test(), canceled = Set<Int>()
  for Life { first, slips, moves, restarts_after } in lives {
    if relay.book_for("a", 5, 10, first) is not :promised(_) { continue }

    var history: List<Int> = [first]
    for deadline in first + 1..=first + slips {
      if relay.move_to("a", 10, deadline) is :promised(_) { history.push(deadline) }
    }

    for (deadline, restarts) in moves {
      if relay.move_to("a", 10, deadline) is :promised(_) { history.push(deadline) }
      if restarts { relay = relay.restarted() }
    }

    // A move that's refused gives it no deadline.
    expect relay.move_to("a", 90, 80) is :refused(_) and relay.cancel(edit tx, route("a"))
    if restarts_after { relay = relay.restarted() }
    canceled.extend(Set.of(history.reversed()).keys().first_items(10))
    for deadline in 50..=80 {
      var late = copy relay
      is_canceled = canceled.has(deadline)
      expect (late.book_for("a", 5, 10, deadline) == :error(:canceled)) == is_canceled
      for role in [protocol.Role.sender, :receiver(0)] {
        id = late.dial("a", 5, deadline, role)
        expect (late.take_notices(id) == [:error(:canceled)]) == is_canceled
      }
    }
  }
}

test "a transfer is dropped a day after its deadline, unless its ends are connected" {
  var relay = quiet_relay()
  expect relay.ask("gone", 50, 20) == :promised(20)
  relay.drop_ends()
  expect relay.ask("slow", 50, 20) == :promised(20)
  _ = relay.run_second(20 + 86_399, [])
  expect relay.ledger.transfers.size() == 2
  _ = relay.run_second(20 + 86_400, [])
  expect relay.ledger.transfers.keys() == [route("slow")]

  // Nobody canceled it, so its terms are judged afresh.
  expect relay.ask("gone", 50, 20) is :refused(_)
}
