// Transfers are booked ahead of their ends.
import sim
import tasks
import server/scenarios { close }
import /src/clients {
  ask, at, beside_rivals, booking, cancel, Client, dial, list, pair, run, wait_until,
}
import /src/main { restart, with_relay, with_thin_link }

with scenarios

test "a booking outlives its connection and a crash, and its ends take it up before the start" {
  with_thin_link(() => {
    var ann = dial("ann")
    patch = booking("ann ct patch", 500_000, 20, 31)
    expect ann.ask(booking("ann ct patch", 500_000, 20, 30)) == "REFUSED {at(31)}"
    expect ann.ask(patch) == "PROMISED {at(31)}"
    close(ann.connection)
    restart(:crash)

    wait_until(10)
    var ends: List<Client> = [
      dial("ct", "RECEIVE ann patch 500000 {at(31)} 0"),
      dial("ann", "SEND ct patch 500000 {at(31)}"),
    ]
    run(edit ends, 31)
    expect ends[0].notices == ["WAITING", "PROMISED {at(31)}", "DONE"]
    expect ends[1].notices == ["PROMISED {at(31)}", "DONE"]
    for end in ends {
      expect end.moved == List.filled_by(10, n => (20 + n, 50_000))
    }

    expect ask("ann", patch) == "DONE"
  })
}

test "a booking is kept from later requests and from a pair that stalls" {
  with_thin_link("session mri {at(0)} {at(20)}", () => {
    expect ask("ann", booking("ann ct patch", 500_000, 20, 31)) == "PROMISED {at(31)}"
    var refused = pair("bo", "mri", "update", 500_000, 31)
    run(edit refused, 1)
    for end in refused { expect end.notices.last() == "REFUSED {at(41)}" }

    var stalled = pair("bo", "pet", "image", 950_000, 21)
    expect stalled[1].read_line(1) == "PROMISED {at(21)}"
    wait_until(19)
    var ends = pair("ann", "ct", "patch", 500_000, 31)
    run(edit ends, 31)
    expect ends[0].notices == ["WAITING", "PROMISED {at(31)}", "DONE"]
    expect ends[1].notices == ["PROMISED {at(31)}", "DONE"]
  })
}

test "a booking that won't fit is told the earliest deadline for its own start" {
  with_thin_link("session ct {at(25)} {at(35)}", () => {
    var ann = dial("ann")
    expect ann.ask(booking("ann ct patch", 500_000, 20, 31)) == "REFUSED {at(42)}"
    expect ann.ask(booking("ann ct patch", 50_000, 60, 50)) == "REFUSED {at(62)}"
    expect ann.ask(booking("ann ct patch", 50_000, -100, 2)) == "REFUSED {at(3)}"
  })
}

test "a booking that nobody takes up is lent, and is listed as lost once it no longer fits" {
  with_thin_link(() => {
    expect ask("ann", booking("ann ct patch", 100_000, 3, 8)) == "PROMISED {at(8)}"
    var ends = List<Client>()
    rivals = beside_rivals(pair("bo", "mri", "update", 1_000_000, 600), 30, () => {
      for (second, standing) in [(4, "promised"), (5, "lost stalled")] {
        wait_until(second)
        scenarios.wait(500ms)
        expect list("ann") == ["TRANSFER ann ct patch 100000 {at(3)} {at(8)} 0 none {standing}"]
      }

      wait_until(6)
      ends = pair("ann", "ct", "patch", 100_000, 8)
      run(edit ends, 30)
    })

    expect rivals[0].moved == List.filled_by(20, n => (1 + n, 50_000))
    expect ends[0].moved == [(21, 50_000), (22, 50_000)]
    for end in ends { expect end.notices.last_items(2) == ["LOST stalled", "DONE"] }
  })
}

test "times with offsets are answered and listed in UTC, and the same in UTC are a repeat" {
  with_thin_link(() => {
    in_utc = "2100-03-04T12:00:00Z 2100-03-04T12:30:00Z"
    for times in ["2100-03-04T13:00:00+01:00 2100-03-04T07:30:00-05:00", in_utc] {
      expect ask("ann", "BOOK ann ct patch 5 {times}") == "PROMISED 2100-03-04T12:30:00Z"
    }

    expect list("ann") == ["TRANSFER ann ct patch 5 {in_utc} 0 none promised"]
  })
}

test "only its parties can book a transfer, on the same terms, until it's canceled" {
  with_thin_link(() => {
    patch = booking("ann ct patch", 100_000, 100, 200)
    for party in ["ann", "ct"] { expect ask(party, patch) == "PROMISED {at(200)}" }
    expect list("ct") == ["TRANSFER ann ct patch 100000 {at(100)} {at(200)} 0 none promised"]
    expect ask("ct", booking("ann ct patch", 100_000, 101, 200)) == "ERR mismatch 100000 {at(200)}"
    expect ask("bo", patch) == "ERR syntax"
    expect ask("ann", booking("ann bo patch", 100_000, 100, 200)) == "ERR peer"

    cancel("ct", "ann ct patch")
    expect ask("ct", booking("ann ct patch", 100_000, 150, 200)) == "ERR canceled"
    expect ask("ct", booking("ann ct patch", 100_000, 150, 201)) == "PROMISED {at(201)}"
  })
}

test "a party can have booked 50 of the open transfers, even across a crash" {
  with_thin_link(() => {
    bookings = List.filled_by(53, n => booking("ann ct p{n}", 1, 100, 200))
    promised = "PROMISED {at(200)}"
    for request in bookings[1..=50] { expect ask("ann", request) == promised }
    expect ask("ann", bookings[51]) == "ERR full"
    restart(:crash)
    expect ask("ann", bookings[51]) == "ERR full" and ask("ann", bookings[1]) == promised
    expect ask("ct", bookings[51]) == promised

    cancel("ann", "ann ct p1")
    expect ask("ann", bookings[52]) == promised
  })
}

test "of a booking and a pair that ask for the same time together, exactly one is promised" {
  with_relay("session mri {at(0)} {at(10)}", () => {
    sim.set_max_delay(100ms)
    answers = simulate(only: [], () => {
      tasks.map(["ann", "ct", "bo"], party => {
        if party == "bo" {
          var ends = pair("bo", "mri", "update", 200, 13)
          ends[1].read_line(9)
        } else {
          ask(party, booking("ann ct patch", 200, 10, 13))
        }
      })
    })

    (promised, refused) = (some("PROMISED {at(13)}"), some("REFUSED {at(15)}"))
    expect answers == [promised, promised, refused] or answers == [refused, refused, promised]
  })
}
