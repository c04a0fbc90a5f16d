import ./ledgers { max_open_transfers, max_remembered_arrivals }

test "a request that won't fit is told the earliest deadline that would" {
  var relay = quiet_relay()
  expect relay.ask("a", 100, 11) == :promised(11)
  expect relay.ask("b", 25, 11) == :refused(14)
  expect relay.ask("b", 25, 13) == :refused(14)
  expect relay.ask("b", 25, 14) == :promised(14)
}

test "only the bytes that the receiver lacks need time" {
  var relay = quiet_relay()
  expect relay.ask("a", 1000, 2, has: 990) == :promised(2)
  expect relay.ask("b", 1000, 2, has: 1000) == :done and relay.ask("empty", 0, 0) == :done
}

test "an end that disagrees is told the other's terms, and the other goes on waiting" {
  var relay = quiet_relay()
  sender = relay.dial("a", 50, 20, :sender)
  wrong = relay.dial("a", each(50, 51), 21, :receiver(0))
  expect relay.take_notices(wrong) == [:error(:mismatch(Terms { size: 50, deadline: 20 }))]
  _ = relay.dial("a", 50, 20, :receiver(0))
  expect relay.take_notices(sender) == [:waiting, :promised(20)]
}

test "a promise outlives its connections, and keeps its terms" {
  var relay = quiet_relay()
  expect relay.ask("a", 100, 11) == :promised(11)
  relay.drop_ends()
  expect relay.ask("b", 1, 11) == :refused(12)

  wrong = relay.dial("a", 100, 12, :sender)
  expect relay.take_notices(wrong) == [:error(:mismatch(Terms { size: 100, deadline: 11 }))]
  expect relay.ask("a", 100, 11, has: 40) == :promised(11)
  expect relay.ask("b", 40, 11) == :promised(11)
}

test "a receiver that has lost its bytes can lose only its own promise" {
  var relay = quiet_relay()
  expect relay.ask("a", 100, 11, has: 50) == :promised(11)
    and relay.ask("b", 50, 11) == :promised(11)
  relay.drop_ends()
  expect relay.ask("a", 100, 11) == :lost(:stalled) and relay.ask("b", 50, 11) == :promised(11)
}

test "an end that dials in again replaces its old connection" {
  var relay = quiet_relay(), tx = Tx.for_test()
  first = relay.dial("a", 50, 20, :sender)
  second = relay.dial("a", 50, 20, :sender)
  expect relay.take_notices(first) == [:waiting, :error(:replaced)]
  relay.leave(edit tx, first)

  receiver = relay.dial("a", 50, 20, :receiver(0))
  third = relay.dial("a", 50, 20, :sender)
  expect relay.take_notices(second)[..3] == [:waiting, :promised(20), :error(:replaced)]
  expect relay.take_notices(receiver) == [:promised(20), :error(:peer_left)]

  relay.leave(edit tx, second)
  _ = relay.dial("a", 50, 20, :receiver(0))
  relay.leave(edit tx, receiver)
  expect relay.take_notices(third) == [:waiting, :promised(20)]
}

test "the number of open transfers is limited" {
  var relay = quiet_relay()
  for n in 0..max_open_transfers { expect relay.ask("t{n}", 1, 100) == :promised(100) }
  expect relay.ask("extra", 1, 100) == :error(:full)
}

// ## Arrivals

fn Relay.has_arrived(self, name: Str, size: Offset, deadline: Second) -> Bool {
  @ledger.has_arrived(route(name), Terms { size, deadline })
}

test "an end that missed the finish is told at once, unless it wants the bytes again" {
  var relay = quiet_relay()
  expect relay.ask("a", 5, 9) == :promised(9) and relay.run_second(0, ["a"]) == [5]
  again = relay.dial("a", 5, 9, each(protocol.Role.sender, protocol.Role.receiver(5)))
  expect relay.take_notices(again) == [:done]

  receiver = relay.dial("a", 5, 9, :receiver(0))
  _ = relay.dial("a", 5, 9, :sender)
  expect relay.take_notices(receiver) == [:waiting, :promised(9)]
}

test "a sender that missed the finish of a transfer with nothing to move is told at once" {
  var relay = quiet_relay()
  size = each(0, 5)
  expect relay.ask("a", size, 9, has: size) == :done
  relay.drop_ends()
  if each(false, true) { relay = relay.restarted() }
  again = relay.dial("a", size, 9, :sender)
  expect relay.take_notices(again) == [:done]
}

test "a name can be used again with other terms, once its transfer is done" {
  var relay = quiet_relay()
  expect relay.ask("a", 5, 9) == :promised(9) and relay.run_second(0, ["a"]) == [5]
  expect relay.ask("a", 5, 10) == :promised(10)
}

test "a receiver that wants an arrival again is turned away while its name is in other use" {
  var relay = quiet_relay()
  expect relay.ask("a", 5, 9, has: 5) == :done
  if each(false, true) {
    _ = relay.book_for("a", 5, 20, 30)
  } else {
    _ = relay.dial("a", 5, 30, :sender)
  }

  again = relay.dial("a", 5, 9, :receiver(4))
  expect relay.take_notices(again) == [:error(:mismatch(Terms { size: 5, deadline: 30 }))]
  expect relay.has_arrived("a", 5, 9)
}

test "only the latest arrivals are remembered" {
  var relay = quiet_relay()
  for n in 0..=max_remembered_arrivals {
    expect relay.ask("t{n}", 1, 5000) == :promised(5000) and relay.run_second(n, ["t{n}"]) == [1]
    relay.drop_ends()
  }

  expect relay.ledger.arrived.size() == max_remembered_arrivals
    and not relay.has_arrived("t0", 1, 5000)
}

test "an arrival is remembered by when it finished, and not by when it was accepted" {
  var relay = quiet_relay()
  expect relay.ask("long", 1, 5000) == :promised(5000)
  relay.drop_ends()
  for n in 0..max_remembered_arrivals {
    expect relay.ask("t{n}", 1, 5000) == :promised(5000) and relay.run_second(n, ["t{n}"]) == [1]
    relay.drop_ends()
  }

  now = max_remembered_arrivals
  expect relay.ask("long", 1, 5000) == :promised(5000) and relay.run_second(now, ["long"]) == [1]
  if each(false, true) { relay = relay.restarted() }
  expect relay.ask("next", 1, 5000) == :promised(5000)
    and relay.run_second(now + 1, ["next"]) == [1]

  again = relay.dial("long", 1, 5000, :sender)
  expect relay.take_notices(again) == [:done]
  expect not relay.has_arrived("t1", 1, 5000) and relay.has_arrived("t2", 1, 5000)
}

// Notes each transfer that an end has heard is done, and forgets one that's been asked for again.
fn Relay.listen_for_arrivals(edit self, edit done: Set<Terms>) {
  for id in @ends.keys() {
    Request { terms, role, .. } = copy @ends.at(id).request
    notices = @take_notices(id)
    if notices.has(:done) { done.add(terms) }
    if role is :receiver(has) and has < terms.size and notices == [:waiting] {
      done.swap_remove(terms)
    }
  }
}

// Expects each way of asking after a transfer to hear DONE, and to disturb nobody.
fn Relay.expect_arrival(self, terms: Terms) {
  var relay = copy self
  for role in [protocol.Role.sender, :receiver(terms.size)] {
    id = relay.dial("a", terms.size, terms.deadline, role)
    expect relay.take_notices(id) == [:done]
  }

  expect relay.book_for("a", terms.size, 0, terms.deadline) == :done
  expect relay.list("ann") == @list("ann")
  for id in @ends.keys() { expect relay.ends.at(id) == @ends.at(id) }
}

test "however its name is used, a transfer stays done until its receiver asks for it again" (
  actions: [Action; 24],
) {
  scope = Scope { sizes: [5, 6], deadlines: [50, 51] }
  var relay = quiet_relay(), done = Set<Terms>()
  for action in actions {
    relay.play(action, scope, (_, after, _) => after.listen_for_arrivals(edit done))
    relay.listen_for_arrivals(edit done)
    for terms in done {
      relay.expect_arrival(terms)
      expect relay.ledger.transfers.get(route("a"))?.terms() != terms
    }
  }
}
