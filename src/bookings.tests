import ./ledgers { max_open_transfers }

test "a booking holds its time without its ends, and moves from its start" {
  var relay = quiet_relay()
  expect relay.book_for("a", 20, 3, 5) == :refused(6)
    and relay.book_for("a", 20, 3, 6) == :promised(6)
  expect relay.ask("b", 31, 6) == :refused(7)

  arrival = each(0..=3)
  for now, bytes in [0, 0, 0, 10, 10] {
    if now == 2 and each(false, true) { relay = relay.restarted() }
    if now >= arrival and relay.lines.is_empty() { expect relay.ask("a", 20, 6) == :promised(6) }
    expect relay.run_second(now, if now < arrival { [] } else { ["a"] }).sum() == bytes
  }

  expect relay.book_for("a", 20, each(3, 4), 6) == :done
}

test "being away from the start on is a stall, but begins no trial" {
  var relay = quiet_relay()
  expect relay.book_for("a", 20, 3, 7) == :promised(7)
  for now in 0..=4 {
    _ = relay.run_second(now, [])
    expect relay.book_for("a", 20, 3, 7) == if now < 4 { :promised(7) } else { :lost(:stalled) }
  }

  expect relay.ask("a", 20, 7) == :lost(:stalled) and not relay.is_on_trial("a")
}

test "a clock that's set back to before a booking's start stops it again" {
  var relay = quiet_relay(100)
  expect relay.book_for("a", 20, 100, 103) == :promised(103)
    and relay.ask("a", 20, 103) == :promised(103)
  for (now, bytes) in [(100, 10), (98, 0), (99, 0), (100, 10)] {
    expect relay.run_second(now, ["a"]) == [bytes]
  }
}

test "only a booking with the same size, start and deadline repeats one, and none disturbs an end" {
  var relay = quiet_relay()
  expect relay.book_for("a", 50, 0, 20) == :promised(20) and relay.ask("a", 50, 20) == :promised(20)
  expect relay.ask("unbooked", 50, 20) == :promised(20)
  if each(false, true) { relay = relay.restarted() }

  before = copy relay
  mismatch = Notice.error(:mismatch(Terms { size: 50, deadline: 20 }))
  expect relay.book_for("a", 50, 0, 20, each("ann", "ct")) == :promised(20)
  for (size, start, deadline) in [(51, 0, 20), (0, 0, 20), (50, 1, 20), (50, 0, 21)] {
    expect relay.book_for("a", size, start, deadline) == mismatch
  }

  expect relay.book_for("unbooked", 50, 0, 20) == mismatch
  expect relay.snapshot().records == (copy before).snapshot().records
  expect relay.lines.keys() == before.lines.keys()
  for id in relay.ends.keys() { expect not relay.has_notices(id) }
}

test "an end goes on waiting through a booking, until its partner dials in" {
  var relay = quiet_relay()
  (size, answer) = each((50, Notice.promised(20)), (0, :done))
  (first, second) = each((protocol.Role.sender, protocol.Role.receiver(0)), (:receiver(0), :sender))
  early = relay.dial("a", size, 20, first)
  expect relay.book_for("a", size, 5, 21) == :error(:mismatch(Terms { size, deadline: 20 }))
  expect relay.book_for("a", size, 5, 20) == answer and relay.take_notices(early) == [:waiting]

  late = relay.dial("a", size, 20, second)
  for id in [early, late] { expect relay.take_notices(id) == [answer] }
  expect relay.waiting.is_empty()
}

test "a booking counts against whoever made it, until its transfer is no longer open" {
  var relay = quiet_relay(), tx = Tx.for_test()
  for n in 0..50 {
    expect relay.book_for("t{n}", 1, 0, 2 + n) == :promised(2 + n)
  }

  expect relay.book_for("t1", 1, 0, 3, "ct") == :promised(3)
  _ = relay.run_second(0, [])
  expect relay.ask("t0", 1, 2) == :lost(:stalled)
  expect relay.book_for("extra", 1, 0, 100) == :error(:full)
    and relay.book_for("empty", 0, 0, 0) == :done
  expect relay.ask("unbooked", 1, 100) == :promised(100)

  match each("finish", "cancel") {
    "finish" => {
      relay.drop_ends()
      expect relay.ask("t0", 1, 2, has: 1) == :done
    }
    else => expect relay.cancel(edit tx, route("t1"))
  }

  expect relay.book_for("extra", 1, 0, 100) == :promised(100)
  expect relay.book_for("more", 1, 0, 100) == :error(:full)
}

test "bookings share the limit on open transfers" {
  var relay = quiet_relay()
  for n in 1..max_open_transfers { expect relay.ask("t{n}", 1, 100) == :promised(100) }
  expect relay.book_for("last", 1, 50, 100) == :promised(100)
  expect relay.book_for("extra", 1, 50, 100) == :error(:full)
    and relay.ask("extra", 1, 100) == :error(:full)
}

test "an end that takes up a booking as planned leaves the schedule alone" (actions: [Action; 16]) {
  var relay = quiet_relay()
  expect relay.book_for("a", 30, 1, 50) == :promised(50)

  // A cancel would leave nothing to take up.
  for action in actions.filter(it => it is not :cancel(_)) {
    relay.play(action, Scope {}, (before, after, id) => {
      if before.takes_up_booking_as_planned(after.ends.at(id).request) {
        expect after.ledger.schedule.needs.by_job == before.ledger.schedule.needs.by_job
      }
    })
  }
}
