// These tests run the real main on a simulated network, disk and clock.
import sim
import tasks
import server/scenarios {
  checkpoint, close, kill, power_loss, reload_config, send_sigterm, set_disk_fault, start,
}
import ./clients {
  ask, at, beside_rivals, booking, cancel, Client, contents, dial, list, move, pair, redial, run,
  run_until_done, send, set_clock, token, try_dial, wait_until,
}

with scenarios

const arguments = "--listen 127.0.0.1:8090 --timetable timetable"

pub const scanners: [Str] = ["ct", "mri", "pet"]

pub type Tenths = Int where 0 <= it <= 15

// ## Running the relay

// The setting SCANNERS or ENGINEERS, with these parties in it.
pub fn roster(setting: Str, parties: [Str]) -> Text {
  "{setting}={parties.map(party => "{party}:{token(party)}").join(",")}"
}

fn with_files(timetable: Str, scenario: fn()) {
  files: List<(Str, [u8])> = [("timetable", timetable.bytes)]
  rosters = [roster("SCANNERS", scanners), roster("ENGINEERS", ["ann", "bo"])]
  scenarios.run(
    main,
    autostart: false,
    settings: [rosters[0][..], rosters[1][..]],
    files: files,
    scenario,
  )
}

// The link carries 100 bytes a second, unless `entries` says otherwise. The scenario begins at
// second 0, so second 1 is the first in which anything can move.
pub fn with_relay(entries: Str = "", scenario: fn()) {
  with_files("capacity 100\n{entries}", () => {
    set_clock(-5)
    start(arguments.words().map(word => copy word))
    wait_until(0)
    scenario()
  })
}

pub fn thin_link() -> Text { "capacity 50000 {at(0)} {at(3600)}" }

pub fn with_thin_link(entries: Str = "", scenario: fn()) {
  with_relay("{thin_link()}\n{entries}", scenario)
}

pub fn change_timetable(entries: Str) {
  reload_config([("timetable", "capacity 100\n{entries}".bytes)])
}

pub type Stop = shutdown | crash | power_failure

pub fn stop(how: Stop) {
  match how {
    :shutdown => send_sigterm()
    :crash => kill()
    :power_failure => power_loss()
  }
}

// Starts the relay on the same data, with a disk that works, and with any new settings.
pub fn start_again(settings: [Text] = []) {
  set_disk_fault(:ok)
  start(settings)
}

pub fn restart(how: Stop, settings: [Text] = []) {
  stop(how)
  start_again(settings)
}

// ## ann's patch

// The scenario begins with ann's patch booked from second 100, with no time to spare.
pub fn with_booked_patch(scenario: fn()) {
  with_thin_link(() => {
    expect ask("ann", booking("ann ct patch", 500_000, 100, 111)) == "PROMISED {at(111)}"
    scenario()
  })
}

pub fn move_patch(start: Int, deadline: Int) -> Text { move("ann ct patch", start, deadline) }

pub fn listed_patch(start: Int, deadline: Int, rest: Str) -> Text {
  "TRANSFER ann ct patch 500000 {at(start)} {at(deadline)} 0 {rest}"
}

// Each end of ann's patch asks on a connection of its own, and is sent away at once.
pub fn expect_patch_is_canceled(deadline: Int) {
  terms = "patch 200000 {at(deadline)}"
  for (party, request) in [("ann", "SEND ct {terms}"), ("ct", "RECEIVE ann {terms} 0")] {
    expect try_dial(party, request, "late").bytes() == "OK {party}\nERR canceled\n"
    close("late")
  }
}

// ## Transfers

test "nobody can be both a scanner and an engineer" {
  with_files("capacity 100", () => {
    engineer = each("ct:{token("other")}", "ann:{token("ct")}")
    expect scenarios.run_command("ENGINEERS={engineer} {arguments}").exit_code == 2
  })
}

test "the relay doesn't start with a bad timetable" {
  with_files("capacity 100\nsession cat {at(0)} {at(9)}", () => {
    outcome = scenarios.run_command(arguments)
    expect outcome.exit_code == 2 and outcome.stderr.contains("line 2: that name isn't in SCANNERS")
  })
}

test "either party can cancel a transfer and free its time, but nobody else can" {
  with_relay("session ct {at(0)} {at(10)}", () => {
    var ends = pair("ct", "ann", "log", 200, 13)
    expect try_dial("bo", "CANCEL ct ann log").bytes() == "OK bo\nERR syntax\n"

    party = dial(each("ct", "ann"))
    expect send(party.connection, "CANCEL ct ann log\n") == "CANCELED\n"
    expect send(party.connection, "CANCEL ct ann log\n") == "ERR unknown\n"
    run(edit ends, 5)
    for end in ends { expect end.notices.last() == "ERR canceled" }

    var others = pair("ct", "bo", "other", 200, 13)
    expect others[1].read_line(6) == "PROMISED {at(13)}"
  })
}

test "a shutdown doesn't wait for idle clients or open transfers" {
  with_relay(() => {
    var ends = pair("ct", "ann", "log", 5000, 100)
    run(edit ends, 3)
    expect send("a", "") == ""
    since = checkpoint()
    stop(:shutdown)
    expect since.exit_codes() == [0]
    expect checkpoint().at - since.at < 1000
  })
}

// ## Cuts

test "ends aren't cut for the grants that ran out while a slow disk held up their promise" {
  with_relay(() => {
    set_disk_fault(:slow(250ms * each(1..16)))
    var ends = pair("ct", "ann", "log", 500, 60)
    expect ends[1].read_line(60) == "PROMISED {at(60)}"
    for line in ["WAITING", "PROMISED {at(60)}"] { expect ends[0].read_line(60) == line }
    expect ends[0].read_line(60) is some(line) and line.starts_with("GO 0 ")
  })
}

// ## Cancels

test "a canceled transfer can't be started again, though its name can be used with other terms" {
  with_thin_link(() => {
    var ends = pair("ann", "ct", "patch", 200_000, 600)
    tasks.each(edit ends, (_, end) => end.freeze(9))
    for end in ends { expect end.closed_in == 3 }
    cancel("ann", "ann ct patch")
    expect_patch_is_canceled(600)
    restart(:crash)
    expect_patch_is_canceled(600)

    for end in ends { close(end.connection) }
    wait_until(10)
    ends = pair("ann", "ct", "patch", 200_000, 601)
    expect_patch_is_canceled(600)
    run(edit ends, 13)
    expect ends[0].notices == ["WAITING", "PROMISED {at(601)}"]
    expect ends[1].moved == [(11, 50_000), (12, 50_000)]

    cancel("ann", "ann ct patch")
    for deadline in [600, 601] { expect_patch_is_canceled(deadline) }
  })
}

test "a request that's only waiting can't be canceled, and isn't disturbed by the attempt" {
  with_thin_link(() => {
    var sender = dial("ann", "SEND ct patch 5 {at(100)}")
    expect sender.read_line(1) == "WAITING"
    expect ask("ct", "CANCEL ann ct patch") == "ERR unknown"
    expect sender.read_line(2) is none and sender.closed_in is none

    var receiver = dial("ct", "RECEIVE ann patch 5 {at(100)} 0")
    expect receiver.read_line(3) == "PROMISED {at(100)}"
    expect sender.read_line(3) == "PROMISED {at(100)}"
  })
}

test "the deadline that's offered can be one that a cancel covers" {
  with_thin_link(() => {
    expect ask("ann", booking("ann ct patch", 5, 100, 102)) == "PROMISED {at(102)}"
    cancel("ann", "ann ct patch")
    expect ask("ann", booking("ann ct patch", 5, 100, 101)) == "REFUSED {at(102)}"
    expect ask("ann", booking("ann ct patch", 5, 100, 102)) == "ERR canceled"
    expect ask("ann", booking("ann ct patch", 5, 100, 103)) == "PROMISED {at(103)}"
  })
}

// ## Bookings

test "a booking outlives its connection and a crash, and its ends take it up before the start" {
  with_thin_link(() => {
    var ann = dial("ann")
    patch = booking("ann ct patch", 500_000, 20, 31)
    expect ann.ask(booking("ann ct patch", 500_000, 20, 30)) == "REFUSED {at(31)}"
    expect ann.ask(patch) == "PROMISED {at(31)}"
    close(ann.connection)
    restart(:crash)

    wait_until(10)
    var ends: List<Client> = [
      dial("ct", "RECEIVE ann patch 500000 {at(31)} 0"),
      dial("ann", "SEND ct patch 500000 {at(31)}"),
    ]
    run(edit ends, 31)
    expect ends[0].notices == ["WAITING", "PROMISED {at(31)}", "DONE"]
    expect ends[1].notices == ["PROMISED {at(31)}", "DONE"]
    for end in ends {
      expect end.moved == List.filled_by(10, n => (20 + n, 50_000))
    }

    expect ask("ann", patch) == "DONE"
  })
}

test "a booking is kept from later requests and from a pair that stalls" {
  with_thin_link("session mri {at(0)} {at(20)}", () => {
    expect ask("ann", booking("ann ct patch", 500_000, 20, 31)) == "PROMISED {at(31)}"
    var refused = pair("bo", "mri", "update", 500_000, 31)
    run(edit refused, 1)
    for end in refused { expect end.notices.last() == "REFUSED {at(41)}" }

    var stalled = pair("bo", "pet", "image", 950_000, 21)
    expect stalled[1].read_line(1) == "PROMISED {at(21)}"
    wait_until(19)
    var ends = pair("ann", "ct", "patch", 500_000, 31)
    run(edit ends, 31)
    expect ends[0].notices == ["WAITING", "PROMISED {at(31)}", "DONE"]
    expect ends[1].notices == ["PROMISED {at(31)}", "DONE"]
  })
}

test "a booking that won't fit is told the earliest deadline for its own start" {
  with_thin_link("session ct {at(25)} {at(35)}", () => {
    var ann = dial("ann")
    expect ann.ask(booking("ann ct patch", 500_000, 20, 31)) == "REFUSED {at(42)}"
    expect ann.ask(booking("ann ct patch", 50_000, 60, 50)) == "REFUSED {at(62)}"
    expect ann.ask(booking("ann ct patch", 50_000, -100, 2)) == "REFUSED {at(3)}"
  })
}

test "times with offsets are answered and listed in UTC, and the same in UTC are a repeat" {
  with_thin_link(() => {
    in_utc = "2100-03-04T12:00:00Z 2100-03-04T12:30:00Z"
    for times in ["2100-03-04T13:00:00+01:00 2100-03-04T07:30:00-05:00", in_utc] {
      expect ask("ann", "BOOK ann ct patch 5 {times}") == "PROMISED 2100-03-04T12:30:00Z"
    }

    expect list("ann") == ["TRANSFER ann ct patch 5 {in_utc} 0 none promised"]
  })
}

test "only its parties can book a transfer, on the same terms, until it's canceled" {
  with_thin_link(() => {
    patch = booking("ann ct patch", 100_000, 100, 200)
    for party in ["ann", "ct"] { expect ask(party, patch) == "PROMISED {at(200)}" }
    expect list("ct") == ["TRANSFER ann ct patch 100000 {at(100)} {at(200)} 0 none promised"]
    expect ask("ct", booking("ann ct patch", 100_000, 101, 200)) == "ERR mismatch 100000 {at(200)}"
    expect ask("bo", patch) == "ERR syntax"
    expect ask("ann", booking("ann bo patch", 100_000, 100, 200)) == "ERR peer"

    cancel("ct", "ann ct patch")
    expect ask("ct", booking("ann ct patch", 100_000, 150, 200)) == "ERR canceled"
    expect ask("ct", booking("ann ct patch", 100_000, 150, 201)) == "PROMISED {at(201)}"
  })
}

test "a party can have booked 50 of the open transfers, even across a crash" {
  with_thin_link(() => {
    bookings = List.filled_by(53, n => booking("ann ct p{n}", 1, 100, 200))
    promised = "PROMISED {at(200)}"
    for request in bookings[1..=50] { expect ask("ann", request) == promised }
    expect ask("ann", bookings[51]) == "ERR full"
    restart(:crash)
    expect ask("ann", bookings[51]) == "ERR full" and ask("ann", bookings[1]) == promised
    expect ask("ct", bookings[51]) == promised

    cancel("ann", "ann ct p1")
    expect ask("ann", bookings[52]) == promised
  })
}

test "of a booking and a pair that ask for the same time together, exactly one is promised" {
  with_relay("session mri {at(0)} {at(10)}", () => {
    sim.set_max_delay(100ms)
    answers = simulate(only: [], () => {
      tasks.map(["ann", "ct", "bo"], party => {
        if party == "bo" {
          var ends = pair("bo", "mri", "update", 200, 13)
          ends[1].read_line(9)
        } else {
          ask(party, booking("ann ct patch", 200, 10, 13))
        }
      })
    })

    (promised, refused) = (some("PROMISED {at(13)}"), some("REFUSED {at(15)}"))
    expect answers == [promised, promised, refused] or answers == [refused, refused, promised]
  })
}

test "a booking that can't be saved isn't promised, even when it's repeated" {
  with_relay(() => {
    saved = booking("ann ct saved", 100, 100, 200)
    expect ask("ann", saved) == "PROMISED {at(200)}"
    set_disk_fault(each(scenarios.DiskFault.full, scenarios.DiskFault.error))
    for party in ["ann", "ct"] {
      expect ask(party, booking("ann ct new", 100, 100, 200)) == "ERR down"
    }

    var ends = pair("ann", "ct", "new", 100, 200)
    expect ends[1].read_line(30) == "ERR down" and ask("ct", saved) == "PROMISED {at(200)}"
  })
}

test "whatever fails, a booking that has been promised keeps its time and its start" {
  with_relay(() => {
    ann = dial("ann")
    heard = simulate(() => send(ann.connection, "{booking("ann ct patch", 200, 9000, 9003)}\n"))

    restart(:power_failure)
    if heard == "PROMISED {at(9003)}\n" {
      expect ask("bo", booking("bo mri update", 1, 9000, 9003)) == "REFUSED {at(9004)}"
    }
  })
}

test "a booking with nothing to move is done, and that survives a power failure" {
  with_relay(() => {
    set_disk_fault(:slow(2s), optional: true)
    expect ask("ann", booking("ann ct patch", 0, 60, 50)) == "DONE"
    restart(:power_failure)
    expect ask("ann", "SEND ct patch 0 {at(50)}") == "DONE"
  })
}

// ## Listings

test "each party lists just its own transfers and waiting requests" {
  with_thin_link(() => {
    expect ask("ann", booking("ann ct patch", 100_000, 100, 200)) == "PROMISED {at(200)}"
    var sender = dial("ct", "SEND bo log 7000 {at(150)}")
    log = "TRANSFER ct bo log 7000 - {at(150)} 0 sender waiting"
    patch = "TRANSFER ann ct patch 100000 {at(100)} {at(200)} 0 none promised"
    expect list("ct") == [log, patch] and list("bo") == [log] and list("ann") == [patch]
    expect list("mri") == []

    expect ask("bo", booking("ct bo log", 7000, 50, 160)) == "ERR mismatch 7000 {at(150)}"
    expect ask("bo", booking("ct bo log", 7000, 50, 150)) == "PROMISED {at(150)}"
    sender.run(10)
    expect sender.notices == ["WAITING"]
    expect list("ct") == ["TRANSFER ct bo log 7000 {at(50)} {at(150)} 0 sender promised", patch]
  })
}

test "a booking that nobody takes up is lent, and is listed as lost once it no longer fits" {
  with_thin_link(() => {
    expect ask("ann", booking("ann ct patch", 100_000, 3, 8)) == "PROMISED {at(8)}"
    var ends = List<Client>()
    rivals = beside_rivals(pair("bo", "mri", "update", 1_000_000, 600), 30, () => {
      for (second, standing) in [(4, "promised"), (5, "lost stalled")] {
        wait_until(second)
        scenarios.wait(500ms)
        expect list("ann") == ["TRANSFER ann ct patch 100000 {at(3)} {at(8)} 0 none {standing}"]
      }

      wait_until(6)
      ends = pair("ann", "ct", "patch", 100_000, 8)
      run(edit ends, 30)
    })

    expect rivals[0].moved == List.filled_by(20, n => (1 + n, 50_000))
    expect ends[0].moved == [(21, 50_000), (22, 50_000)]
    for end in ends { expect end.notices.last_items(2) == ["LOST stalled", "DONE"] }
  })
}

test "a listing shows who is dialed in and what's confirmed, until the transfer is done" {
  with_relay(() => {
    log = "TRANSFER ct ann log 500 - {at(20)}"
    var receiver = dial("ann", "RECEIVE ct log 500 {at(20)} 100")
    expect list("ct") == ["{log} 0 receiver waiting"]
    var ends: List<Client> = [dial("ct", "SEND ann log 500 {at(20)}"), receiver]
    run(edit ends, 3)
    expect list("ann") == ["{log} 300 both promised"]

    for end in ends { close(end.connection) }
    expect list("ann") == ["{log} 300 none promised"]
    ends = pair("ct", "ann", "log", 500, 20, has: 300)
    run(edit ends, 20)
    expect list("ann") == []
  })
}

test "a listing doesn't wait for the disk, even for the request that comes after it" {
  with_relay(() => {
    var ann = dial("ann")
    set_disk_fault(:slow(5s))
    expect ann.ask("LIST\n{booking("ann ct patch", 100, 100, 200)}") == "END"
    expect list("ct") == ["TRANSFER ann ct patch 100 {at(100)} {at(200)} 0 none promised"]
    expect clients.now() == 0
      and ann.read_line(4) is none
      and ann.read_line(30) == "PROMISED {at(200)}"
  })
}

// ## Moves

test "a refused move changes nothing, and one that's promised outlives a crash" {
  with_booked_patch(() => {
    var ann = dial("ann")
    expect ann.ask(move_patch(10, 20)) == "REFUSED {at(21)}"
    expect ann.ask("LIST") == listed_patch(100, 111, "none promised")
    close(ann.connection)
    expect ask("ct", move_patch(10, 21)) == "PROMISED {at(21)}"
    restart(:crash)

    wait_until(8)
    var ends = pair("ann", "ct", "patch", 500_000, 21)
    run(edit ends, 21)
    for end in ends {
      expect end.notices.last_items(2) == ["PROMISED {at(21)}", "DONE"]
      expect end.moved == List.filled_by(10, n => (10 + n, 50_000))
    }
  })
}

test "a move frees the booking's old time, and can be repeated" {
  with_booked_patch(() => {
    var ann = dial("ann")
    for _ in 0..2 { expect ann.ask(move_patch(105, 116)) == "PROMISED {at(116)}" }
    expect ask("bo", booking("bo mri log", 250_000, 100, 106)) == "PROMISED {at(106)}"
    expect ann.ask(booking("ann ct patch", 500_000, 105, 116)) == "PROMISED {at(116)}"
    expect ann.ask(booking("ann ct patch", 500_000, 100, 111)) == "ERR mismatch 500000 {at(116)}"
  })
}

test "a move takes no time from another's booking, and keeps its own if it's refused" {
  with_booked_patch(() => {
    expect ask("bo", booking("bo mri update", 500_000, 200, 211)) == "PROMISED {at(211)}"
    expect ask("ann", move_patch(200, 211)) == "REFUSED {at(221)}"
    expect ask("bo", booking("bo pet log", 50_000, 100, 111)) == "REFUSED {at(112)}"
  })
}

test "ends stay through a move of the start, and are sent away by a new deadline" {
  with_booked_patch(() => {
    var ends = pair("ann", "ct", "patch", 500_000, 111)
    run(edit ends, 1)
    expect ask("ann", move_patch(50, 111)) == "PROMISED {at(111)}"
    run(edit ends, 2)
    for end in ends {
      expect end.notices.filter(it => it != "WAITING") == ["PROMISED {at(111)}"]
    }

    expect list("ann") == [listed_patch(50, 111, "both promised")]

    expect ask("ann", move_patch(50, 120)) == "PROMISED {at(120)}"
    for edit end in ends {
      expect end.read_line(3) == "ERR mismatch 500000 {at(120)}"
      close(end.connection)
    }

    ends = pair("ann", "ct", "patch", 500_000, 120)
    run(edit ends, 120)
    for end in ends {
      expect end.notices.last_items(2) == ["PROMISED {at(120)}", "DONE"] and end.moved[0].0 == 50
    }
  })
}

test "a lost booking gets a new promise by a move that fits" {
  with_booked_patch(() => {
    change_timetable("{thin_link()}\nsession ct {at(100)} {at(150)}")
    lost = listed_patch(100, 111, "none lost timetable")
    expect list("ann") == [lost]
    expect ask("ann", move_patch(100, 160)) == "REFUSED {at(161)}" and list("ann") == [lost]
    expect ask("ann", move_patch(100, 161)) == "PROMISED {at(161)}"
    expect list("ann") == [listed_patch(100, 161, "none promised")]
  })
}

test "a moved booking's promise dates from the move, but not from one that changed nothing" {
  with_thin_link(() => {
    expect ask("ann", booking("ann ct patch", 250_000, 300, 311)) == "PROMISED {at(311)}"
    expect ask("bo", booking("bo mri patch", 250_000, 100, 111)) == "PROMISED {at(111)}"
    expect ask("ann", move_patch(100, 111)) == "PROMISED {at(111)}"
    if each(false, true) {
      expect ask("bo", move("bo mri patch", 100, 111)) == "PROMISED {at(111)}"
      restart(:crash)
    }

    change_timetable("{thin_link()}\ncapacity 25000 {at(100)} {at(200)}")
    terms = "patch 250000 {at(100)} {at(111)} 0 none"
    expect list("bo") == ["TRANSFER bo mri {terms} promised"]
    expect list("ann") == ["TRANSFER ann ct {terms} lost timetable"]
  })
}

test "only its parties can move a booking, and only until its start" {
  with_thin_link(() => {
    expect ask("ann", booking("ann ct patch", 50_000, 3, 100)) == "PROMISED {at(100)}"
    expect ask("bo", move_patch(50, 100)) == "ERR syntax"
    wait_until(3)
    scenarios.wait(500ms)
    expect ask("ann", move_patch(50, 100)) == "ERR started"
    for route in ["ann ct other", "ann bo patch"] {
      expect ask("ann", move(route, 50, 100)) == "ERR unknown"
    }

    var ends = pair("bo", "mri", "update", 500_000, 100)
    expect ends[1].read_line(9) == "PROMISED {at(100)}"
    expect ask("bo", move("bo mri update", 50, 100)) == "ERR unknown"
  })
}

test "a move to a start in the past is promised, and can't be taken back" {
  with_thin_link(() => {
    expect ask("ann", booking("ann ct patch", 5, 100, 111)) == "PROMISED {at(111)}"
    expect ask("ann", move_patch(-86_400, 111)) == "PROMISED {at(111)}"
    expect ask("ann", move_patch(100, 111)) == "ERR started"
    expect list("ann") == ["TRANSFER ann ct patch 5 {at(-86_400)} {at(111)} 0 none promised"]
  })
}

test "a moved booking still counts against whoever made it" {
  with_thin_link(() => {
    for n in 1..=50 {
      expect ask("ann", booking("ann ct p{n}", 1, 100, 200)) == "PROMISED {at(200)}"
    }

    expect ask("ann", move("ann ct p1", 150, 250)) == "PROMISED {at(250)}"
    expect ask("ct", move("ann ct p2", 150, 250)) == "PROMISED {at(250)}"
    expect ask("ann", booking("ann ct p51", 1, 100, 200)) == "ERR full"
  })
}

test "of a move and a booking that ask for the same time together, exactly one is promised" {
  with_booked_patch(() => {
    sim.set_max_delay(100ms)
    answers = simulate(only: [], () => {
      tasks.map(["ann", "ct", "bo"], party => {
        ask(
          party,
          if party == "bo" {
            booking("bo mri log", 500_000, 200, 211)
          } else {
            move_patch(200, 211)
          },
        )
      })
    })

    (promised, refused) = (some("PROMISED {at(211)}"), some("REFUSED {at(221)}"))
    expect answers == [promised, promised, refused] or answers == [refused, refused, promised]
    (start, deadline) = if answers[0] == promised { (200, 211) } else { (100, 111) }
    expect list("ann") == [listed_patch(start, deadline, "none promised")]
  })
}

test "a move that meets its booking's start is either too late, or stops every byte" {
  with_relay(() => {
    expect ask("ann", booking("ann ct patch", 100, 3, 20)) == "PROMISED {at(20)}"
    var ends = pair("ann", "ct", "patch", 100, 20), mover = dial("ann")
    wait_until(2)
    scenarios.wait(each(900ms, 999ms, 1s))
    sim.set_max_delay(100ms)
    answer = simulate(only: [], () => {
      mover.write("{move_patch(10, 20)}\n")
      run(edit ends, 20)
      mover.read_line(20)
    })

    expect answer == "ERR started" or answer == "PROMISED {at(20)}"
    expect ends[0].moved == [(if answer == "ERR started" { 3 } else { 10 }, 100)]
  })
}

test "a pair that had heard LOST hears PROMISED once a move is saved, and keeps to it" {
  with_booked_patch(() => {
    var ends = pair("ann", "ct", "patch", 500_000, 111), mover = dial("ct")
    change_timetable("{thin_link()}\nsession ct {at(100)} {at(150)}")
    run(edit ends, 1)
    set_disk_fault(:slow(3s))
    mover.write("{move_patch(50, 111)}\n")
    run(edit ends, 4)
    for end in ends { expect end.notices.last() == "LOST timetable" }

    run(edit ends, 111)
    expect mover.read_line(111) == "PROMISED {at(111)}"
    for end in ends {
      expect end.notices.last_items(3) == ["LOST timetable", "PROMISED {at(111)}", "DONE"]
      expect end.moved == List.filled_by(10, n => (50 + n, 50_000))
    }
  })
}

test "a move that can't be saved isn't promised, even when it's repeated" {
  with_booked_patch(() => {
    set_disk_fault(each(scenarios.DiskFault.full, scenarios.DiskFault.error))
    expect ask("ann", move_patch(100, 111)) == "PROMISED {at(111)}"
    expect ask("ann", move_patch(200, 210)) == "REFUSED {at(211)}"
    for party in ["ann", "ct"] { expect ask(party, move_patch(200, 211)) == "ERR down" }
  })
}

test "whatever fails, a booking has its old times or its new, and the new if that was promised" {
  with_relay(() => {
    expect ask("ann", booking("ann ct patch", 200, 5000, 9003)) == "PROMISED {at(9003)}"
    ann = dial("ann")
    heard = simulate(() => send(ann.connection, "{move_patch(9000, 9003)}\n"))

    restart(:power_failure)
    var ends = pair("ann", "ct", "patch", 200, 9003)
    for second in [5000, 9000] {
      set_clock(second - 3)
      run(edit ends, second + 3)
    }

    expect ends[1].notices == ["PROMISED {at(9003)}", "DONE"]
    is_unmoved = ends[0].moved == [(5000, 100), (5001, 100)] and heard != "PROMISED {at(9003)}\n"
    expect ends[0].moved == [(9000, 100), (9001, 100)] or is_unmoved
  })
}

// A slow disk may still be saving the first move when the second comes, or when it's repeated.
test "however moves overlap, the last that was promised survives a power failure" (
  disk_delay: Tenths,
  pause: Tenths,
  is_repeat: Bool,
) {
  with_booked_patch(() => {
    var ann = dial("ann")
    set_disk_fault(:slow(100ms * disk_delay), optional: true)
    ann.write("{move_patch(200, 400)}\n")
    scenarios.wait(100ms * pause)
    last = if is_repeat { 200 } else { 300 }
    expect ask("ct", move_patch(last, 400)) == "PROMISED {at(400)}"

    restart(:power_failure)
    close(ann.connection)
    expect list("ann") == [listed_patch(last, 400, "none promised")]
  })
}

test "a cancel also shuts out a booking's deadline from before a move, across crashes" {
  with_thin_link(() => {
    first = booking("ann ct patch", 1000, 100, 111)
    expect ask("ann", first) == "PROMISED {at(111)}"
    expect ask("ann", move_patch(100, 120)) == "PROMISED {at(120)}"
    restart(:crash)
    cancel("ann", "ann ct patch")
    for _ in 0..2 {
      expect ask("ann", "SEND ct patch 1000 {at(111)}") == "ERR canceled"
      expect ask("ct", "RECEIVE ann patch 1000 {at(111)} 0") == "ERR canceled"
      expect ask("ann", first) == "ERR canceled"
      restart(:crash)
    }

    expect ask("ann", booking("ann ct patch", 1000, 100, 130)) == "PROMISED {at(130)}"
    expect ask("ann", move_patch(100, 111)) == "ERR canceled"
  })
}

test "a cancel covers a booking's ten most recent different deadlines" {
  with_thin_link(() => {
    expect ask("ann", booking("ann ct patch", 1000, 100, 200)) == "PROMISED {at(200)}"
    for deadline in List.filled_by(10, n => 201 + n) + [205] {
      expect ask("ann", move_patch(100, deadline)) == "PROMISED {at(deadline)}"
    }

    cancel("ann", "ann ct patch")
    for deadline in 201..=210 {
      expect ask("ann", booking("ann ct patch", 1000, 100, deadline)) == "ERR canceled"
    }

    expect ask("ann", booking("ann ct patch", 1000, 100, 200)) == "PROMISED {at(200)}"
  })
}

// ## Names that are used again

fn deliver_log(size: Int, deadline: Int) {
  var ends = pair("ct", "ann", "log", size, deadline)
  run(edit ends, deadline)
  for end in ends {
    expect end.notices.last() == "DONE"
    close(end.connection)
  }
}

fn expect_first_log_is_done() {
  expect ask("ann", "RECEIVE ct log 1000 {at(100)} 1000") == "DONE"
  expect ask("ct", "SEND ann log 1000 {at(100)}") == "DONE"
  expect ask("ct", booking("ct ann log", 1000, 50, 100)) == "DONE"
}

test "an arrival is remembered when its name is booked again, and when that's canceled" {
  with_thin_link(() => {
    deliver_log(1000, 100)
    expect ask("ct", booking("ct ann log", 1000, 86_400, 86_500)) == "PROMISED {at(86_500)}"
    for _ in 0..2 {
      expect_first_log_is_done()
      expect ask("ct", move("ct ann log", 50, 100)) == "ERR mismatch 1000 {at(86_500)}"
      expect list("ann") == ["TRANSFER ct ann log 1000 {at(86_400)} {at(86_500)} 0 none promised"]
      restart(:crash)
    }

    cancel("ct", "ct ann log")
    expect_first_log_is_done()
  })
}

test "each arrival of a name is remembered, and asking after one disturbs no waiting end" {
  with_thin_link(() => {
    deliver_log(1000, 100)
    deliver_log(2000, 200)
    restart(:crash)

    var sender = dial("ct", "SEND ann log 3000 {at(300)}")
    expect sender.read_line(20) == "WAITING"
    expect ask("ct", "SEND ann log 1000 {at(100)}") == "DONE"
    expect ask("ct", "SEND ann log 2000 {at(200)}") == "DONE"
    expect sender.read_line(20) is none

    var receiver = dial("ann", "RECEIVE ct log 3000 {at(300)} 0")
    expect receiver.read_line(30) == "PROMISED {at(300)}"
    expect sender.read_line(30) == "PROMISED {at(300)}"
  })
}

test "an earlier arrival's DONE doesn't wait for the save of its name's next booking" {
  with_thin_link(() => {
    deliver_log(1000, 100)
    var booker = dial("ct")
    set_disk_fault(:slow(20s))
    booker.write("{booking("ct ann log", 1000, 500, 600)}\n")
    expect ask("ann", "RECEIVE ct log 1000 {at(100)} 1000") == "DONE" and clients.now() < 10
  })
}

// ## Just after an outage

// Has the clock reach 5.3 while the pacer is still asleep in second 0, as after a stop.
fn lose_five_seconds() {
  wait_until(0, plus: 500ms)
  scenarios.move_clock(4800ms)
}

test "a move or a booking just after an outage isn't promised time that has passed" {
  with_thin_link(() => {
    var ann = dial("ann"), bo = dial("bo")
    expect ann.ask(booking("ann ct patch", 50_000, 100, 111)) == "PROMISED {at(111)}"
    lose_five_seconds()
    if each(true, false) { expect ann.ask(move_patch(1, 3)) == "REFUSED {at(8)}" }
    expect bo.ask(booking("bo mri log", 1000, 0, 4)) == "REFUSED {at(8)}"
    expect ann.ask("LIST") == "TRANSFER ann ct patch 50000 {at(100)} {at(111)} 0 none promised"
    expect bo.ask("LIST") == "END"
  })
}

test "a pair that meets just after an outage is offered a deadline by the clock" {
  with_thin_link(() => {
    var sender = dial("bo", "SEND mri log 100000 {at(8)}"), receiver = dial("mri")
    expect sender.read_line(1) == "WAITING"
    lose_five_seconds()
    expect receiver.ask("RECEIVE bo log 100000 {at(8)} 0") == "REFUSED {at(9)}"
    expect sender.read_line(6) == "REFUSED {at(9)}"
  })
}

// ## Restarts

test "a promise survives a power failure, and its transfer resumes" {
  with_relay("session ct {at(4)} {at(20)}", () => {
    var ends = pair("ct", "ann", "log", 400, 23)
    run(edit ends, 5)
    restart(:power_failure)
    for end in ends { close(end.connection) }

    // Only the 200 bytes that hadn't arrived still hold time.
    var rivals = pair("ct", "bo", "other", 100, 23)
    expect rivals[1].read_line(19) == "REFUSED {at(24)}"
    var resumed = pair("ct", "ann", "log", 400, 23, has: 200)
    run(edit resumed, 23)
    expect resumed[1].notices == ["PROMISED {at(23)}", "DONE"]
  })
}

test "a promise that an outage has made impossible is reported as lost" {
  with_relay(() => {
    var ends = pair("ct", "ann", "log", 500, 10)
    run(edit ends, 3)
    stop(:shutdown)
    for end in ends { close(end.connection) }
    wait_until(8)
    since = checkpoint()
    start_again()
    expect since.was_logged(`"log" from ct to ann lost its promise: outage`)

    var resumed = pair("ct", "ann", "log", 500, 10, has: 200)
    run(edit resumed, 20)
    expect resumed[1].notices == ["LOST outage", "DONE"]
  })
}

test "a restart remembers what has arrived, and forgets what was canceled" {
  with_relay("session mri {at(0)} {at(50)}", () => {
    var ends = pair("ct", "ann", "log", 50, 10) + pair("mri", "ann", "trace", 100, 52)
    run(edit ends, 3)
    expect send(dial("ann").connection, "CANCEL mri ann trace\n") == "CANCELED\n"
    restart(:power_failure)
    close(ends[0].connection)

    var sender = dial("ct", "SEND ann log 50 {at(10)}"), others = pair("mri", "bo", "new", 100, 52)
    expect sender.read_line(20) == "DONE" and others[1].read_line(20) == "PROMISED {at(52)}"
  })
}

test "a start without one of the scanners drops its bookings for good, and keeps the others" {
  with_thin_link(() => {
    for scanner in ["ct", "mri"] {
      expect ask("ann", booking("ann {scanner} patch", 5, 100, 200)) == "PROMISED {at(200)}"
    }

    kept = "TRANSFER ann mri patch 5 {at(100)} {at(200)} 0 none promised"
    since = checkpoint()
    restart(:shutdown, [roster("SCANNERS", ["mri"])])
    expect since.was_logged(`"patch" from ann to ct is dropped`) and list("ann") == [kept]

    restart(:shutdown, [roster("SCANNERS", scanners)])
    expect list("ann") == [kept]
    expect ask("ann", booking("ann ct patch", 5, 100, 200)) == "PROMISED {at(200)}"
  })
}

test "a crash doesn't undo a DONE that an end has heard" {
  with_thin_link(() => {
    var ends = pair("ct", "ann", "log", 50_000, 600)
    run_until_done(edit ends, 5)
    restart(:crash)

    var sender = ends[0].redial()
    expect sender.read_line(20) == "DONE"
    sender.write("SEND ann log 70000 {at(900)}\n")
    expect sender.read_line(20) == "WAITING"
  })
}

test "a transfer whose last receipt was cut off is still done after a restart" {
  with_relay(() => {
    var ends = pair("ct", "ann", "log", 100, 20)
    ends[0].run(4)
    ends = redial(ends, has: 100)
    run(edit ends, 6)
    for end in ends { expect end.notices.last() == "DONE" }

    restart(:shutdown)
    var sender = ends[0].redial()
    expect sender.read_line(20) == "DONE"
  })
}

test "while the disk is full, promises are kept but no new one is given" {
  with_relay(() => {
    var ends = pair("ct", "ann", "log", 500, 7)
    set_disk_fault(:full)
    ends += pair("bo", "mri", "update", 100, 30)
    run(edit ends, 7)
    expect ends[1].notices == ["PROMISED {at(7)}", "DONE"] and ends[3].notices == ["ERR down"]
  })
}

test "if a promise can't be saved, neither end hears of it" {
  with_relay(() => {
    wait_until(2)
    set_disk_fault(each(scenarios.DiskFault.full, scenarios.DiskFault.error))
    var ends = pair("ct", "ann", "log", 500, 30)
    run(edit ends, 30)
    expect ends[0].notices == ["WAITING", "ERR down"] and ends[1].notices == ["ERR down"]
  })
}

test "a slow disk doesn't hold up a transfer" {
  with_relay(() => {
    var ends = pair("ct", "ann", "log", 800, 10)
    set_disk_fault(:slow(3s))
    run(edit ends, 10)
    expect ends[1].received == contents(0, 800)
    run(edit ends, 15)  // DONE may wait for two syncs.
    expect ends[1].notices == ["PROMISED {at(10)}", "DONE"]
  })
}

test "a new promise isn't taken for saved because a canceled one had its name" {
  with_relay("session ct {at(0)} {at(100)}", () => {
    var ends = pair("ct", "ann", "log", 200, 103)
    expect ends[1].read_line(5) == "PROMISED {at(103)}"
    set_disk_fault(:full)
    expect send(dial("ann").connection, "CANCEL ct ann log\n") == "ERR down\n"

    ends = redial(ends, has: 0)
    expect ends[1].read_line(30) == "ERR canceled"
    for end in ends { close(end.connection) }
    ends = pair("ct", "ann", "log", 200, 104)
    expect ends[1].read_line(30) == "ERR down"
  })
}

test "a cancel that couldn't be saved is saved once the disk works again" {
  with_thin_link("session ct {at(0)} {at(100)}", () => {
    set_disk_fault(:full)
    var ends = pair("ann", "ct", "patch", 200_000, 600)
    expect ends[1].read_line(5) == "ERR down"
    var canceler = dial("ann", "CANCEL ann ct patch")
    expect canceler.read_line(5) == "ERR down"

    set_disk_fault(:ok)
    wait_until(60)
    restart(:power_failure)
    expect_patch_is_canceled(600)
  })
}

test "ends that dial in again while the disk is full still hear their promise" {
  with_relay("session ct {at(0)} {at(100)}", () => {
    var ends = pair("ct", "ann", "log", 200, 103)
    expect ends[1].read_line(5) == "PROMISED {at(103)}"
    if each(false, true) { restart(:power_failure) }

    set_disk_fault(:full, optional: true)
    ends = redial(ends, has: 50)
    expect ends[1].read_line(30) == "PROMISED {at(103)}"
  })
}

test "while the disk is full, a receiver that has lost its bytes isn't promised more time" {
  with_relay("session ct {at(0)} {at(100)}", () => {
    var ends = pair("ct", "ann", "log", 200, 103, has: 100)
    expect ends[1].read_line(5) == "PROMISED {at(103)}"
    set_disk_fault(:full)
    for _ in 0..2 {
      ends = redial(ends, has: 0)
      expect ends[1].read_line(30) == "ERR down"
    }
  })
}

test "a promise to a receiver that has lost its bytes survives a power failure" {
  with_relay("session ct {at(0)} {at(100)}", () => {
    var ends = pair("ct", "ann", "log", 200, 103, has: 100)
    wait_until(5)
    ends = redial(ends, has: 0)
    expect ends[1].read_line(30) == "PROMISED {at(103)}"
    restart(:power_failure)

    var rivals = pair("ct", "bo", "other", 100, 103)
    expect rivals[1].read_line(60) == "REFUSED {at(104)}"
  })
}

type Held = Int where 0 <= it < 3

// After a pause, the ends dial in again, with so many hundreds of bytes held.
data Resumption { pause: Tenths, hundreds: Held, cancels_first: Bool }

// A slow disk may still be saving an earlier resumption when the last one comes.
test "however its ends have resumed, the last promise that they heard survives a power failure" (
  resumptions: [Resumption; 3],
  disk_delay: Tenths,
) {
  with_relay("session ct {at(0)} {at(1000)}", () => {
    set_disk_fault(:slow(100ms * disk_delay), optional: true)
    var size = 300, ends = pair("ct", "ann", "log", size, 1004)
    expect ends[1].read_line(60) == "PROMISED {at(1004)}"
    for Resumption { pause, hundreds, cancels_first } in resumptions {
      scenarios.wait(100ms * pause)
      if cancels_first {
        cancel("ann", "ct ann log")
        size -= 1  // A new transfer needs other terms.
      }

      for end in ends { close(end.connection) }
      ends = pair("ct", "ann", "log", size, 1004, has: hundreds * 100)
      expect ends[1].read_line(200) == "PROMISED {at(1004)}"
    }

    restart(:power_failure)
    has = resumptions[2].hundreds * 100
    var rivals = pair("ct", "bo", "other", 300 - (size - has) + 1, 1004)
    expect rivals[1].read_line(300) is some(line) and line.starts_with("REFUSED")

    // The latest progress may not have been saved, so the offer is exact only once the ends are
    // back.
    ends = redial(ends, has)
    expect ends[1].read_line(300) == "PROMISED {at(1004)}"
    rivals = redial(rivals, has: 0)
    expect rivals[1].read_line(300) == "REFUSED {at(1005)}"
  })
}

type Finish = last_receipt | nothing_to_move | resumed_with_all | sent_again

// Brings ct's log to its finish, with a disk that's slow for the last step. Returns its ends, which
// have yet to read DONE.
fn finish_log(finish: Finish, disk_delay: Duration) -> List<Client> {
  var ends = List<Client>()
  if finish is not :nothing_to_move { ends = pair("ct", "ann", "log", 100, 600) }
  if finish is :sent_again {
    run(edit ends, 5)
    ends = [ends[1].redial(0), ends[0].redial()].reversed()
  }

  set_disk_fault(:slow(disk_delay), optional: true)
  match finish {
    :nothing_to_move => ends = pair("ct", "ann", "log", 100, 600, has: 100)
    :resumed_with_all => ends = redial(ends, has: 100)
    :last_receipt | :sent_again => while ends[1].received.size < 100 {
      expect clients.now() < 10
      for edit end in ends { end.step() }
    }
  }

  ends
}

test "however a transfer finishes, and whoever hears DONE first, that survives a power failure" (
  finish: Finish,
  disk_delay: Tenths,
  pause: Tenths,
  sender_asks_again: Bool,
) {
  with_relay(() => {
    scenarios.wait(50ms * pause)
    var ends = finish_log(finish, 200ms * disk_delay)
    if sender_asks_again { ends[0] = ends[0].redial() }
    run_until_done(edit ends, 30)
    restart(:power_failure)

    var sender = ends[0].redial()
    expect sender.read_line(60) == "DONE"
  })
}

test "a shutdown doesn't let out a DONE that's still waiting for the disk" {
  with_relay(() => {
    var ends = finish_log(:last_receipt, each(1s, 3s, 20s))
    _ = tasks.all(
      () => {
        ends[0].run(60)
        if ends[0].notices.has("DONE") { stop(:power_failure) }
      },
      () => stop(:shutdown),
    )

    start_again()
    var sender = ends[0].redial()
    expect sender.read_line(90) == "DONE" or not ends[0].notices.has("DONE")
  })
}

test "the wait for DONE cuts nobody, and holds up no other transfer" {
  with_relay(() => {
    var ends = pair("ct", "ann", "log", 100, 3) + pair("bo", "mri", "update", 500, 8)
    set_disk_fault(:slow(each(5s, 29s)))  // A simulated sync of over 30 s never ends.
    run(edit ends, 5)
    for end in ends { expect not end.notices.has("DONE") }

    run(edit ends, 200)
    expect ends[3].moved == List.filled_by(5, n => (2 + n, 100))
    for end in ends {
      expect end.notices.last() == "DONE" and end.closed_in is none
    }
  })
}

test "if an arrival can't be saved, that's logged, and its ends still hear DONE" {
  with_relay(() => {
    var ends = pair("ct", "ann", "log", 100, 3)
    since = checkpoint()
    set_disk_fault(each(scenarios.DiskFault.full, scenarios.DiskFault.error))
    run(edit ends, 30)
    for end in ends { expect end.notices.last() == "DONE" }
    expect since.was_logged("can't save the arrival of")
  })
}

// This runs many times, each with a different fault inside `simulate`: a crash, a power loss, a
// full disk or a failed sync.
test "whatever fails, a promise that an end has heard keeps its time" {
  with_relay("session ct {at(0)} {at(9000)}", () => {
    heard = simulate(() => {
      _ = try_dial("ct", "SEND ann log 200 {at(9003)}", "sender")
      try_dial("ann", "RECEIVE ct log 200 {at(9003)} 0", "receiver").bytes().utf8_lossy()
    })

    restart(:power_failure)
    var rivals = pair("ct", "bo", "other", 200, 9003)
    answer = rivals[1].read_line(clients.now() + 5)
    was_dropped = answer == "PROMISED {at(9003)}" and not heard.contains("PROMISED")
    expect answer == "REFUSED {at(9005)}" or was_dropped
  })
}

test "whatever fails, a cancel that has been heard is remembered" {
  with_thin_link("session ct {at(0)} {at(100)}", () => {
    var ends = pair("ann", "ct", "patch", 200_000, 600)
    expect ends[1].read_line(5) == "PROMISED {at(600)}"
    ann = dial("ann")
    heard = simulate(() => send(ann.connection, "CANCEL ann ct patch\n"))

    restart(:power_failure)
    if heard == "CANCELED\n" { expect_patch_is_canceled(600) }
  })
}

// ann's patch needs every second until bo's log begins, and that needs the rest.
fn open_patch_before_log() -> List<Client> {
  ends = pair("ann", "ct", "patch", 500_000, 22)
  expect ask("bo", booking("bo mri log", 500_000, 11, 22)) == "PROMISED {at(22)}"
  ends
}

fn listed_log(standing: Str) -> List<Text> {
  ["TRANSFER bo mri log 500000 {at(11)} {at(22)} 0 none {standing}"]
}

test "bytes that a crash takes back cost only their own promise, whether or not they'd stalled" {
  with_thin_link(() => {
    var ends = open_patch_before_log()
    keeps_up = each(false, true)
    if keeps_up { run(edit ends, 2) }
    wait_until(2)
    while keeps_up and ends[1].received.size < 100_000 {
      for edit end in ends { end.step() }
    }

    wait_until(2, plus: each(300ms, 0ms, 900ms))
    restart(:crash)
    expect clients.now() == 2

    wait_until(4)
    expect list("ann") is [patch] and patch.contains(" lost ")
    expect list("bo") == listed_log("promised")
    wait_until(9)
    ends = pair("bo", "mri", "log", 500_000, 22)
    run(edit ends, 22)
    for end in ends {
      expect end.notices.last_items(2) == ["PROMISED {at(22)}", "DONE"]
    }
  })
}

// Second 3 is the first to be missed, but after a crash the relay can't tell that it was.
test "seconds that the relay knows it has missed are an outage, and the older promise is kept" {
  with_thin_link(() => {
    var ends = open_patch_before_log()
    wait_until(1)
    while ends[1].received.size < 100_000 {
      for edit end in ends { end.step() }
    }

    wait_until(2, plus: 500ms)
    (how, back_in, is_outage) =
      each((Stop.shutdown, 3, true), (Stop.crash, 3, false), (Stop.crash, 4, true))
    stop(how)
    wait_until(back_in)
    start_again()
    expect list("bo") == listed_log(if is_outage { "lost outage" } else { "promised" })
    expect list("ann") is [patch] and patch.ends_with(" promised") == is_outage
  })
}

test "a booking that's left untaken costs nobody else a promise, however often the relay crashes" {
  with_thin_link(() => {
    expect ask("ann", booking("ann ct patch", 450_000, 1, 22)) == "PROMISED {at(22)}"
    expect ask("bo", booking("bo mri log", 500_000, 11, 22)) == "PROMISED {at(22)}"
    for second in each(1, 2)..4 {
      wait_until(second, plus: 50ms)
      restart(:crash)
    }

    expect list("bo") == listed_log("promised")
  })
}
