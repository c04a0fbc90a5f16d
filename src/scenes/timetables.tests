// The timetable is edited while the relay runs.
import server/scenarios
import /src/clients { ask, at, booking, pair, redial, run, wait_until }
import /src/main { change_timetable, thin_link, with_relay, with_thin_link }

with scenarios

test "an edit to the timetable is noticed without a signal, and a bad one is ignored" {
  with_relay("session ct {at(0)} {at(20)}", () => {
    var ends = pair("ann", "ct", "update", 100, 30)
    change_timetable("session ct never")
    run(edit ends, 5)
    scenarios.write_file("timetable", "capacity 100\nsession ct {at(0)} {at(15)}")
    run(edit ends, 30)
    expect ends[1].moved == [(15, 100)]
  })
}

test "a session that's added for right now stops the bytes that have been asked for" {
  with_relay(() => {
    var ends = pair("ann", "ct", "update", 200, 30)
    wait_until(1)
    change_timetable("session ct {at(1)} {at(10)}")
    run(edit ends, 30)
    expect ends.all(end => end.moved == [] and end.closed_in == 1)
    ends = redial(ends, has: 0)
    run(edit ends, 30)
    expect ends[1].moved == [(10, 100), (11, 100)]
    expect ends[1].notices == ["PROMISED {at(30)}", "DONE"]
  })
}

test "when the link's capacity is cut, the newer promise is the one that's lost" {
  with_relay("capacity 0 {at(0)} {at(5)}", () => {
    var ends = pair("ct", "ann", "log", 200, 10) + pair("bo", "mri", "update", 200, 10)
    change_timetable("capacity 0 {at(0)} {at(5)}\ncapacity 50 {at(5)} {at(20)}")
    run(edit ends, 30)
    expect ends[1].notices == ["PROMISED {at(10)}", "DONE"] and ends[1].moved.last() == (8, 50)
    expect ends[3].notices == ["PROMISED {at(10)}", "LOST timetable", "DONE"]
    expect ends[3].moved == [(9, 50), (10, 50), (11, 50), (12, 50)]
  })
}

test "a promise that one timetable has ended isn't given back by the next" {
  with_thin_link(() => {
    var ends = pair("ann", "ct", "update", 500_000, 30) + pair("bo", "mri", "patch", 500_000, 600)
    change_timetable("{thin_link()}\nsession ct {at(0)} {at(60)}")
    run(edit ends[..2], 1)
    for end in ends[..2] { expect end.notices.last() == "LOST timetable" }

    for line in ["WAITING", "PROMISED {at(600)}", "GO 0 50000"] {
      expect ends[2].read_line(2) == line
    }

    change_timetable("{thin_link()}\nsession mri {at(0)} {at(60)}")
    ends[2].freeze(2)
    expect ends[2].closed_in == 1

    var resumed = redial(ends[..2], has: 0)
    run(edit resumed, 30)
    for end in resumed {
      expect end.notices.last_items(2) == ["LOST timetable", "DONE"]
    }
  })
}

test "when a timetable leaves too little time, the earlier booking is kept" {
  with_thin_link(() => {
    first = booking("ann ct patch", 250_000, 100, 111)
    second = booking("bo mri patch", 250_000, 100, 111)
    expect ask("ann", first) == "PROMISED {at(111)}" and ask("bo", second) == "PROMISED {at(111)}"

    // It dates from its BOOK, and not from when its ends took it up.
    if each(false, true) { _ = pair("bo", "mri", "patch", 250_000, 111) }
    change_timetable("{thin_link()}\ncapacity 25000 {at(100)} {at(200)}")
    expect ask("ann", first) == "PROMISED {at(111)}" and ask("bo", second) == "LOST timetable"
  })
}
