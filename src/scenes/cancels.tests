// Transfers are canceled, and can't be started again.
import tasks
import server/scenarios { close }
import /src/clients { ask, at, booking, cancel, dial, pair, run, send, try_dial, wait_until }
import /src/main { expect_patch_is_canceled, move_patch, restart, with_relay, with_thin_link }

with scenarios

test "either party can cancel a transfer and free its time, but nobody else can" {
  with_relay("session ct {at(0)} {at(10)}", () => {
    var ends = pair("ct", "ann", "log", 200, 13)
    expect try_dial("bo", "CANCEL ct ann log").bytes() == "OK bo\nERR syntax\n"

    party = dial(each("ct", "ann"))
    expect send(party.connection, "CANCEL ct ann log\n") == "CANCELED\n"
    expect send(party.connection, "CANCEL ct ann log\n") == "ERR unknown\n"
    run(edit ends, 5)
    for end in ends { expect end.notices.last() == "ERR canceled" }

    var others = pair("ct", "bo", "other", 200, 13)
    expect others[1].read_line(6) == "PROMISED {at(13)}"
  })
}

test "a request that's only waiting can't be canceled, and isn't disturbed by the attempt" {
  with_thin_link(() => {
    var sender = dial("ann", "SEND ct patch 5 {at(100)}")
    expect sender.read_line(1) == "WAITING"
    expect ask("ct", "CANCEL ann ct patch") == "ERR unknown"
    expect sender.read_line(2) is none and sender.closed_in is none

    var receiver = dial("ct", "RECEIVE ann patch 5 {at(100)} 0")
    expect receiver.read_line(3) == "PROMISED {at(100)}"
    expect sender.read_line(3) == "PROMISED {at(100)}"
  })
}

test "a canceled transfer can't be started again, though its name can be used with other terms" {
  with_thin_link(() => {
    var ends = pair("ann", "ct", "patch", 200_000, 600)
    tasks.each(edit ends, (_, end) => end.freeze(9))
    for end in ends { expect end.closed_in == 3 }
    cancel("ann", "ann ct patch")
    expect_patch_is_canceled(600)
    restart(:crash)
    expect_patch_is_canceled(600)

    for end in ends { close(end.connection) }
    wait_until(10)
    ends = pair("ann", "ct", "patch", 200_000, 601)
    expect_patch_is_canceled(600)
    run(edit ends, 13)
    expect ends[0].notices == ["WAITING", "PROMISED {at(601)}"]
    expect ends[1].moved == [(11, 50_000), (12, 50_000)]

    cancel("ann", "ann ct patch")
    for deadline in [600, 601] { expect_patch_is_canceled(deadline) }
  })
}

test "the deadline that's offered can be one that a cancel covers" {
  with_thin_link(() => {
    expect ask("ann", booking("ann ct patch", 5, 100, 102)) == "PROMISED {at(102)}"
    cancel("ann", "ann ct patch")
    expect ask("ann", booking("ann ct patch", 5, 100, 101)) == "REFUSED {at(102)}"
    expect ask("ann", booking("ann ct patch", 5, 100, 102)) == "ERR canceled"
    expect ask("ann", booking("ann ct patch", 5, 100, 103)) == "PROMISED {at(103)}"
  })
}

test "a cancel also shuts out a booking's deadline from before a move, across crashes" {
  with_thin_link(() => {
    first = booking("ann ct patch", 1000, 100, 111)
    expect ask("ann", first) == "PROMISED {at(111)}"
    expect ask("ann", move_patch(100, 120)) == "PROMISED {at(120)}"
    restart(:crash)
    cancel("ann", "ann ct patch")
    for _ in 0..2 {
      expect ask("ann", "SEND ct patch 1000 {at(111)}") == "ERR canceled"
      expect ask("ct", "RECEIVE ann patch 1000 {at(111)} 0") == "ERR canceled"
      expect ask("ann", first) == "ERR canceled"
      restart(:crash)
    }

    expect ask("ann", booking("ann ct patch", 1000, 100, 130)) == "PROMISED {at(130)}"
    expect ask("ann", move_patch(100, 111)) == "ERR canceled"
  })
}

test "a cancel covers a booking's ten most recent different deadlines" {
  with_thin_link(() => {
    expect ask("ann", booking("ann ct patch", 1000, 100, 200)) == "PROMISED {at(200)}"
    for deadline in List.filled_by(10, n => 201 + n) + [205] {
      expect ask("ann", move_patch(100, deadline)) == "PROMISED {at(deadline)}"
    }

    cancel("ann", "ann ct patch")
    for deadline in 201..=210 {
      expect ask("ann", booking("ann ct patch", 1000, 100, deadline)) == "ERR canceled"
    }

    expect ask("ann", booking("ann ct patch", 1000, 100, 200)) == "PROMISED {at(200)}"
  })
}
