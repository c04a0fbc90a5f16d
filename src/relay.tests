// A link of ten bytes a second, with no sessions, just before second 0.
fn quiet_relay() -> Relay {
  Relay(Timetable { usual_rate: 10, changes: [], sessions: [] }, 0)
}

fn route(name: Str) -> Route { Route { sender: "ct", receiver: "ann", name: copy name } }

fn Relay.dial(edit self, name: Str, size: Offset, deadline: Second, role: protocol.Role) -> EndId {
  var tx = Tx.for_test()
  @join(edit tx, Request { route: route(name), terms: Terms { size, deadline }, role }, 0)
}

// Dials in with both ends, and returns the answer that both got.
fn Relay.ask(edit self, name: Str, size: Offset, deadline: Second, has: Offset = 0) -> Notice {
  sender = @dial(name, size, deadline, :sender)
  expect @take_notices(sender) == [:waiting]
  receiver = @dial(name, size, deadline, :receiver(has))
  [answer] = @take_notices(receiver) else panic("a request gets one answer")
  expect @take_notices(sender) == [answer]
  answer
}

fn Relay.drop_ends(edit self) {
  var tx = Tx.for_test()
  for id in @ends.keys() { @leave(edit tx, id) }
}

test "a request that won't fit is told the earliest deadline that would" {
  var relay = quiet_relay()
  expect relay.ask("a", 100, 11) == :promised(11)
  expect relay.ask("b", 25, 11) == :refused(14)
  expect relay.ask("b", 25, 13) == :refused(14)
  expect relay.ask("b", 25, 14) == :promised(14)
}

test "only the bytes that the receiver lacks need time" {
  var relay = quiet_relay()
  expect relay.ask("a", 1000, 2, has: 990) == :promised(2)
  expect relay.ask("b", 1000, 2, has: 1000) == :done and relay.ask("empty", 0, 0) == :done
}

test "an end that disagrees is told the other's terms, and the other goes on waiting" {
  var relay = quiet_relay()
  sender = relay.dial("a", 50, 20, :sender)
  wrong = relay.dial("a", each(50, 51), 21, :receiver(0))
  expect relay.take_notices(wrong) == [:error(:mismatch(Terms { size: 50, deadline: 20 }))]
  _ = relay.dial("a", 50, 20, :receiver(0))
  expect relay.take_notices(sender) == [:waiting, :promised(20)]
}

test "a promise outlives its connections, and keeps its terms" {
  var relay = quiet_relay()
  expect relay.ask("a", 100, 11) == :promised(11)
  relay.drop_ends()
  expect relay.ask("b", 1, 11) == :refused(12)

  wrong = relay.dial("a", 100, 12, :sender)
  expect relay.take_notices(wrong) == [:error(:mismatch(Terms { size: 100, deadline: 11 }))]
  expect relay.ask("a", 100, 11, has: 40) == :promised(11)
  expect relay.ask("b", 40, 11) == :promised(11)
}

test "a receiver that has lost its bytes can lose only its own promise" {
  var relay = quiet_relay()
  expect relay.ask("a", 100, 11, has: 50) == :promised(11)
    and relay.ask("b", 50, 11) == :promised(11)
  relay.drop_ends()
  expect relay.ask("a", 100, 11) == :lost(:stalled) and relay.ask("b", 50, 11) == :promised(11)
}

test "an end that dials in again replaces its old connection" {
  var relay = quiet_relay(), tx = Tx.for_test()
  first = relay.dial("a", 50, 20, :sender)
  second = relay.dial("a", 50, 20, :sender)
  expect relay.take_notices(first) == [:waiting, :error(:replaced)]
  relay.leave(edit tx, first)

  receiver = relay.dial("a", 50, 20, :receiver(0))
  third = relay.dial("a", 50, 20, :sender)
  expect relay.take_notices(second)[..3] == [:waiting, :promised(20), :error(:replaced)]
  expect relay.take_notices(receiver) == [:promised(20), :error(:peer_left)]

  relay.leave(edit tx, second)
  _ = relay.dial("a", 50, 20, :receiver(0))
  relay.leave(edit tx, receiver)
  expect relay.take_notices(third) == [:waiting, :promised(20)]
}

test "the number of open transfers is limited" {
  var relay = quiet_relay()
  for n in 0..max_open_transfers { expect relay.ask("t{n}", 1, 100) == :promised(100) }
  expect relay.ask("extra", 1, 100) == :error(:full)
}
