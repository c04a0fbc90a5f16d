// Bookings are given new times.
import sim
import tasks
import server/scenarios { close, set_disk_fault }
import /src/clients { ask, at, booking, dial, list, move, pair, run, wait_until }
import /src/main {
  change_timetable, listed_patch, move_patch, restart, thin_link, with_booked_patch, with_relay,
  with_thin_link,
}

with scenarios

test "a refused move changes nothing, and one that's promised outlives a crash" {
  with_booked_patch(() => {
    var ann = dial("ann")
    expect ann.ask(move_patch(10, 20)) == "REFUSED {at(21)}"
    expect ann.ask("LIST") == listed_patch(100, 111, "none promised")
    close(ann.connection)
    expect ask("ct", move_patch(10, 21)) == "PROMISED {at(21)}"
    restart(:crash)

    wait_until(8)
    var ends = pair("ann", "ct", "patch", 500_000, 21)
    run(edit ends, 21)
    for end in ends {
      expect end.notices.last_items(2) == ["PROMISED {at(21)}", "DONE"]
      expect end.moved == List.filled_by(10, n => (10 + n, 50_000))
    }
  })
}

test "a move frees the booking's old time, and can be repeated" {
  with_booked_patch(() => {
    var ann = dial("ann")
    for _ in 0..2 { expect ann.ask(move_patch(105, 116)) == "PROMISED {at(116)}" }
    expect ask("bo", booking("bo mri log", 250_000, 100, 106)) == "PROMISED {at(106)}"
    expect ann.ask(booking("ann ct patch", 500_000, 105, 116)) == "PROMISED {at(116)}"
    expect ann.ask(booking("ann ct patch", 500_000, 100, 111)) == "ERR mismatch 500000 {at(116)}"
  })
}

test "a move takes no time from another's booking, and keeps its own if it's refused" {
  with_booked_patch(() => {
    expect ask("bo", booking("bo mri update", 500_000, 200, 211)) == "PROMISED {at(211)}"
    expect ask("ann", move_patch(200, 211)) == "REFUSED {at(221)}"
    expect ask("bo", booking("bo pet log", 50_000, 100, 111)) == "REFUSED {at(112)}"
  })
}

test "ends stay through a move of the start, and are sent away by a new deadline" {
  with_booked_patch(() => {
    var ends = pair("ann", "ct", "patch", 500_000, 111)
    run(edit ends, 1)
    expect ask("ann", move_patch(50, 111)) == "PROMISED {at(111)}"
    run(edit ends, 2)
    for end in ends {
      expect end.notices.filter(it => it != "WAITING") == ["PROMISED {at(111)}"]
    }

    expect list("ann") == [listed_patch(50, 111, "both promised")]

    expect ask("ann", move_patch(50, 120)) == "PROMISED {at(120)}"
    for edit end in ends {
      expect end.read_line(3) == "ERR mismatch 500000 {at(120)}"
      close(end.connection)
    }

    ends = pair("ann", "ct", "patch", 500_000, 120)
    run(edit ends, 120)
    for end in ends {
      expect end.notices.last_items(2) == ["PROMISED {at(120)}", "DONE"] and end.moved[0].0 == 50
    }
  })
}

test "a lost booking gets a new promise by a move that fits" {
  with_booked_patch(() => {
    change_timetable("{thin_link()}\nsession ct {at(100)} {at(150)}")
    lost = listed_patch(100, 111, "none lost timetable")
    expect list("ann") == [lost]
    expect ask("ann", move_patch(100, 160)) == "REFUSED {at(161)}" and list("ann") == [lost]
    expect ask("ann", move_patch(100, 161)) == "PROMISED {at(161)}"
    expect list("ann") == [listed_patch(100, 161, "none promised")]
  })
}

test "a pair that had heard LOST hears PROMISED once a move is saved, and keeps to it" {
  with_booked_patch(() => {
    var ends = pair("ann", "ct", "patch", 500_000, 111), mover = dial("ct")
    change_timetable("{thin_link()}\nsession ct {at(100)} {at(150)}")
    run(edit ends, 1)
    set_disk_fault(:slow(3s))
    mover.write("{move_patch(50, 111)}\n")
    run(edit ends, 4)
    for end in ends { expect end.notices.last() == "LOST timetable" }

    run(edit ends, 111)
    expect mover.read_line(111) == "PROMISED {at(111)}"
    for end in ends {
      expect end.notices.last_items(3) == ["LOST timetable", "PROMISED {at(111)}", "DONE"]
      expect end.moved == List.filled_by(10, n => (50 + n, 50_000))
    }
  })
}

test "a moved booking's promise dates from the move, but not from one that changed nothing" {
  with_thin_link(() => {
    expect ask("ann", booking("ann ct patch", 250_000, 300, 311)) == "PROMISED {at(311)}"
    expect ask("bo", booking("bo mri patch", 250_000, 100, 111)) == "PROMISED {at(111)}"
    expect ask("ann", move_patch(100, 111)) == "PROMISED {at(111)}"
    if each(false, true) {
      expect ask("bo", move("bo mri patch", 100, 111)) == "PROMISED {at(111)}"
      restart(:crash)
    }

    change_timetable("{thin_link()}\ncapacity 25000 {at(100)} {at(200)}")
    terms = "patch 250000 {at(100)} {at(111)} 0 none"
    expect list("bo") == ["TRANSFER bo mri {terms} promised"]
    expect list("ann") == ["TRANSFER ann ct {terms} lost timetable"]
  })
}

test "only its parties can move a booking, and only until its start" {
  with_thin_link(() => {
    expect ask("ann", booking("ann ct patch", 50_000, 3, 100)) == "PROMISED {at(100)}"
    expect ask("bo", move_patch(50, 100)) == "ERR syntax"
    wait_until(3)
    scenarios.wait(500ms)
    expect ask("ann", move_patch(50, 100)) == "ERR started"
    for route in ["ann ct other", "ann bo patch"] {
      expect ask("ann", move(route, 50, 100)) == "ERR unknown"
    }

    var ends = pair("bo", "mri", "update", 500_000, 100)
    expect ends[1].read_line(9) == "PROMISED {at(100)}"
    expect ask("bo", move("bo mri update", 50, 100)) == "ERR unknown"
  })
}

test "a move to a start in the past is promised, and can't be taken back" {
  with_thin_link(() => {
    expect ask("ann", booking("ann ct patch", 5, 100, 111)) == "PROMISED {at(111)}"
    expect ask("ann", move_patch(-86_400, 111)) == "PROMISED {at(111)}"
    expect ask("ann", move_patch(100, 111)) == "ERR started"
    expect list("ann") == ["TRANSFER ann ct patch 5 {at(-86_400)} {at(111)} 0 none promised"]
  })
}

test "a moved booking still counts against whoever made it" {
  with_thin_link(() => {
    for n in 1..=50 {
      expect ask("ann", booking("ann ct p{n}", 1, 100, 200)) == "PROMISED {at(200)}"
    }

    expect ask("ann", move("ann ct p1", 150, 250)) == "PROMISED {at(250)}"
    expect ask("ct", move("ann ct p2", 150, 250)) == "PROMISED {at(250)}"
    expect ask("ann", booking("ann ct p51", 1, 100, 200)) == "ERR full"
  })
}

test "of a move and a booking that ask for the same time together, exactly one is promised" {
  with_booked_patch(() => {
    sim.set_max_delay(100ms)
    answers = simulate(only: [], () => {
      tasks.map(["ann", "ct", "bo"], party => {
        ask(
          party,
          if party == "bo" {
            booking("bo mri log", 500_000, 200, 211)
          } else {
            move_patch(200, 211)
          },
        )
      })
    })

    (promised, refused) = (some("PROMISED {at(211)}"), some("REFUSED {at(221)}"))
    expect answers == [promised, promised, refused] or answers == [refused, refused, promised]
    (start, deadline) = if answers[0] == promised { (200, 211) } else { (100, 111) }
    expect list("ann") == [listed_patch(start, deadline, "none promised")]
  })
}

test "a move that meets its booking's start is either too late, or stops every byte" {
  with_relay(() => {
    expect ask("ann", booking("ann ct patch", 100, 3, 20)) == "PROMISED {at(20)}"
    var ends = pair("ann", "ct", "patch", 100, 20), mover = dial("ann")
    wait_until(2)
    scenarios.wait(each(900ms, 999ms, 1s))
    sim.set_max_delay(100ms)
    answer = simulate(only: [], () => {
      mover.write("{move_patch(10, 20)}\n")
      run(edit ends, 20)
      mover.read_line(20)
    })

    expect answer == "ERR started" or answer == "PROMISED {at(20)}"
    expect ends[0].moved == [(if answer == "ERR started" { 3 } else { 10 }, 100)]
  })
}
