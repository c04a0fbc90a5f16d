// These tests run the real main on a simulated network, disk and clock.
import tasks
import server/scenarios {
  checkpoint, close, kill, power_loss, reload_config, send_sigterm, set_disk_fault, start,
}
import ./clients {
  ask, at, booking, cancel, Client, contents, dial, list, move, pair, redial, run, run_until_done,
  send, set_clock, token, try_dial, wait_until,
}

with scenarios

const arguments = "--listen 127.0.0.1:8090 --timetable timetable"

pub const scanners: [Str] = ["ct", "mri", "pet"]

pub type Tenths = Int where 0 <= it <= 15

// ## Running the relay

// The setting SCANNERS or ENGINEERS, with these parties in it.
pub fn roster(setting: Str, parties: [Str]) -> Text {
  "{setting}={parties.map(party => "{party}:{token(party)}").join(",")}"
}

fn with_files(timetable: Str, scenario: fn()) {
  files: List<(Str, [u8])> = [("timetable", timetable.bytes)]
  rosters = [roster("SCANNERS", scanners), roster("ENGINEERS", ["ann", "bo"])]
  scenarios.run(
    main,
    autostart: false,
    settings: [rosters[0][..], rosters[1][..]],
    files: files,
    scenario,
  )
}

// The link carries 100 bytes a second, unless `entries` says otherwise. The scenario begins at
// second 0, so second 1 is the first in which anything can move.
pub fn with_relay(entries: Str = "", scenario: fn()) {
  with_files("capacity 100\n{entries}", () => {
    set_clock(-5)
    start(arguments.words().map(word => copy word))
    wait_until(0)
    scenario()
  })
}

pub fn thin_link() -> Text { "capacity 50000 {at(0)} {at(3600)}" }

pub fn with_thin_link(entries: Str = "", scenario: fn()) {
  with_relay("{thin_link()}\n{entries}", scenario)
}

pub fn change_timetable(entries: Str) {
  reload_config([("timetable", "capacity 100\n{entries}".bytes)])
}

pub type Stop = shutdown | crash | power_failure

pub fn stop(how: Stop) {
  match how {
    :shutdown => send_sigterm()
    :crash => kill()
    :power_failure => power_loss()
  }
}

// Starts the relay on the same data, with a disk that works, and with any new settings.
pub fn start_again(settings: [Text] = []) {
  set_disk_fault(:ok)
  start(settings)
}

pub fn restart(how: Stop, settings: [Text] = []) {
  stop(how)
  start_again(settings)
}

// ## ann's patch

// The scenario begins with ann's patch booked from second 100, with no time to spare.
pub fn with_booked_patch(scenario: fn()) {
  with_thin_link(() => {
    expect ask("ann", booking("ann ct patch", 500_000, 100, 111)) == "PROMISED {at(111)}"
    scenario()
  })
}

pub fn move_patch(start: Int, deadline: Int) -> Text { move("ann ct patch", start, deadline) }

pub fn listed_patch(start: Int, deadline: Int, rest: Str) -> Text {
  "TRANSFER ann ct patch 500000 {at(start)} {at(deadline)} 0 {rest}"
}

// Each end of ann's patch asks on a connection of its own, and is sent away at once.
pub fn expect_patch_is_canceled(deadline: Int) {
  terms = "patch 200000 {at(deadline)}"
  for (party, request) in [("ann", "SEND ct {terms}"), ("ct", "RECEIVE ann {terms} 0")] {
    expect try_dial(party, request, "late").bytes() == "OK {party}\nERR canceled\n"
    close("late")
  }
}

// ## Transfers

test "nobody can be both a scanner and an engineer" {
  with_files("capacity 100", () => {
    engineer = each("ct:{token("other")}", "ann:{token("ct")}")
    expect scenarios.run_command("ENGINEERS={engineer} {arguments}").exit_code == 2
  })
}

test "the relay doesn't start with a bad timetable" {
  with_files("capacity 100\nsession cat {at(0)} {at(9)}", () => {
    outcome = scenarios.run_command(arguments)
    expect outcome.exit_code == 2 and outcome.stderr.contains("line 2: that name isn't in SCANNERS")
  })
}

test "a shutdown doesn't wait for idle clients or open transfers" {
  with_relay(() => {
    var ends = pair("ct", "ann", "log", 5000, 100)
    run(edit ends, 3)
    expect send("a", "") == ""
    since = checkpoint()
    stop(:shutdown)
    expect since.exit_codes() == [0]
    expect checkpoint().at - since.at < 1000
  })
}

// ## Cuts

test "ends aren't cut for the grants that ran out while a slow disk held up their promise" {
  with_relay(() => {
    set_disk_fault(:slow(250ms * each(1..16)))
    var ends = pair("ct", "ann", "log", 500, 60)
    expect ends[1].read_line(60) == "PROMISED {at(60)}"
    for line in ["WAITING", "PROMISED {at(60)}"] { expect ends[0].read_line(60) == line }
    expect ends[0].read_line(60) is some(line) and line.starts_with("GO 0 ")
  })
}

// ## Bookings

test "a booking that can't be saved isn't promised, even when it's repeated" {
  with_relay(() => {
    saved = booking("ann ct saved", 100, 100, 200)
    expect ask("ann", saved) == "PROMISED {at(200)}"
    set_disk_fault(each(scenarios.DiskFault.full, scenarios.DiskFault.error))
    for party in ["ann", "ct"] {
      expect ask(party, booking("ann ct new", 100, 100, 200)) == "ERR down"
    }

    var ends = pair("ann", "ct", "new", 100, 200)
    expect ends[1].read_line(30) == "ERR down" and ask("ct", saved) == "PROMISED {at(200)}"
  })
}

test "whatever fails, a booking that has been promised keeps its time and its start" {
  with_relay(() => {
    ann = dial("ann")
    heard = simulate(() => send(ann.connection, "{booking("ann ct patch", 200, 9000, 9003)}\n"))

    restart(:power_failure)
    if heard == "PROMISED {at(9003)}\n" {
      expect ask("bo", booking("bo mri update", 1, 9000, 9003)) == "REFUSED {at(9004)}"
    }
  })
}

test "a booking with nothing to move is done, and that survives a power failure" {
  with_relay(() => {
    set_disk_fault(:slow(2s), optional: true)
    expect ask("ann", booking("ann ct patch", 0, 60, 50)) == "DONE"
    restart(:power_failure)
    expect ask("ann", "SEND ct patch 0 {at(50)}") == "DONE"
  })
}

// ## Listings

test "a listing doesn't wait for the disk, even for the request that comes after it" {
  with_relay(() => {
    var ann = dial("ann")
    set_disk_fault(:slow(5s))
    expect ann.ask("LIST\n{booking("ann ct patch", 100, 100, 200)}") == "END"
    expect list("ct") == ["TRANSFER ann ct patch 100 {at(100)} {at(200)} 0 none promised"]
    expect clients.now() == 0
      and ann.read_line(4) is none
      and ann.read_line(30) == "PROMISED {at(200)}"
  })
}

// ## Moves

test "a move that can't be saved isn't promised, even when it's repeated" {
  with_booked_patch(() => {
    set_disk_fault(each(scenarios.DiskFault.full, scenarios.DiskFault.error))
    expect ask("ann", move_patch(100, 111)) == "PROMISED {at(111)}"
    expect ask("ann", move_patch(200, 210)) == "REFUSED {at(211)}"
    for party in ["ann", "ct"] { expect ask(party, move_patch(200, 211)) == "ERR down" }
  })
}

test "whatever fails, a booking has its old times or its new, and the new if that was promised" {
  with_relay(() => {
    expect ask("ann", booking("ann ct patch", 200, 5000, 9003)) == "PROMISED {at(9003)}"
    ann = dial("ann")
    heard = simulate(() => send(ann.connection, "{move_patch(9000, 9003)}\n"))

    restart(:power_failure)
    var ends = pair("ann", "ct", "patch", 200, 9003)
    for second in [5000, 9000] {
      set_clock(second - 3)
      run(edit ends, second + 3)
    }

    expect ends[1].notices == ["PROMISED {at(9003)}", "DONE"]
    is_unmoved = ends[0].moved == [(5000, 100), (5001, 100)] and heard != "PROMISED {at(9003)}\n"
    expect ends[0].moved == [(9000, 100), (9001, 100)] or is_unmoved
  })
}

// A slow disk may still be saving the first move when the second comes, or when it's repeated.
test "however moves overlap, the last that was promised survives a power failure" (
  disk_delay: Tenths,
  pause: Tenths,
  is_repeat: Bool,
) {
  with_booked_patch(() => {
    var ann = dial("ann")
    set_disk_fault(:slow(100ms * disk_delay), optional: true)
    ann.write("{move_patch(200, 400)}\n")
    scenarios.wait(100ms * pause)
    last = if is_repeat { 200 } else { 300 }
    expect ask("ct", move_patch(last, 400)) == "PROMISED {at(400)}"

    restart(:power_failure)
    close(ann.connection)
    expect list("ann") == [listed_patch(last, 400, "none promised")]
  })
}

// ## Just after an outage

// Has the clock reach 5.3 while the pacer is still asleep in second 0, as after a stop.
fn lose_five_seconds() {
  wait_until(0, plus: 500ms)
  scenarios.move_clock(4800ms)
}

test "a move or a booking just after an outage isn't promised time that has passed" {
  with_thin_link(() => {
    var ann = dial("ann"), bo = dial("bo")
    expect ann.ask(booking("ann ct patch", 50_000, 100, 111)) == "PROMISED {at(111)}"
    lose_five_seconds()
    if each(true, false) { expect ann.ask(move_patch(1, 3)) == "REFUSED {at(8)}" }
    expect bo.ask(booking("bo mri log", 1000, 0, 4)) == "REFUSED {at(8)}"
    expect ann.ask("LIST") == "TRANSFER ann ct patch 50000 {at(100)} {at(111)} 0 none promised"
    expect bo.ask("LIST") == "END"
  })
}

test "a pair that meets just after an outage is offered a deadline by the clock" {
  with_thin_link(() => {
    var sender = dial("bo", "SEND mri log 100000 {at(8)}"), receiver = dial("mri")
    expect sender.read_line(1) == "WAITING"
    lose_five_seconds()
    expect receiver.ask("RECEIVE bo log 100000 {at(8)} 0") == "REFUSED {at(9)}"
    expect sender.read_line(6) == "REFUSED {at(9)}"
  })
}

// ## Restarts

test "a promise survives a power failure, and its transfer resumes" {
  with_relay("session ct {at(4)} {at(20)}", () => {
    var ends = pair("ct", "ann", "log", 400, 23)
    run(edit ends, 5)
    restart(:power_failure)
    for end in ends { close(end.connection) }

    // Only the 200 bytes that hadn't arrived still hold time.
    var rivals = pair("ct", "bo", "other", 100, 23)
    expect rivals[1].read_line(19) == "REFUSED {at(24)}"
    var resumed = pair("ct", "ann", "log", 400, 23, has: 200)
    run(edit resumed, 23)
    expect resumed[1].notices == ["PROMISED {at(23)}", "DONE"]
  })
}

test "a promise that an outage has made impossible is reported as lost" {
  with_relay(() => {
    var ends = pair("ct", "ann", "log", 500, 10)
    run(edit ends, 3)
    stop(:shutdown)
    for end in ends { close(end.connection) }
    wait_until(8)
    since = checkpoint()
    start_again()
    expect since.was_logged(`"log" from ct to ann lost its promise: outage`)

    var resumed = pair("ct", "ann", "log", 500, 10, has: 200)
    run(edit resumed, 20)
    expect resumed[1].notices == ["LOST outage", "DONE"]
  })
}

test "a restart remembers what has arrived, and forgets what was canceled" {
  with_relay("session mri {at(0)} {at(50)}", () => {
    var ends = pair("ct", "ann", "log", 50, 10) + pair("mri", "ann", "trace", 100, 52)
    run(edit ends, 3)
    expect send(dial("ann").connection, "CANCEL mri ann trace\n") == "CANCELED\n"
    restart(:power_failure)
    close(ends[0].connection)

    var sender = dial("ct", "SEND ann log 50 {at(10)}"), others = pair("mri", "bo", "new", 100, 52)
    expect sender.read_line(20) == "DONE" and others[1].read_line(20) == "PROMISED {at(52)}"
  })
}

test "a start without one of the scanners drops its bookings for good, and keeps the others" {
  with_thin_link(() => {
    for scanner in ["ct", "mri"] {
      expect ask("ann", booking("ann {scanner} patch", 5, 100, 200)) == "PROMISED {at(200)}"
    }

    kept = "TRANSFER ann mri patch 5 {at(100)} {at(200)} 0 none promised"
    since = checkpoint()
    restart(:shutdown, [roster("SCANNERS", ["mri"])])
    expect since.was_logged(`"patch" from ann to ct is dropped`) and list("ann") == [kept]

    restart(:shutdown, [roster("SCANNERS", scanners)])
    expect list("ann") == [kept]
    expect ask("ann", booking("ann ct patch", 5, 100, 200)) == "PROMISED {at(200)}"
  })
}

test "a crash doesn't undo a DONE that an end has heard" {
  with_thin_link(() => {
    var ends = pair("ct", "ann", "log", 50_000, 600)
    run_until_done(edit ends, 5)
    restart(:crash)

    var sender = ends[0].redial()
    expect sender.read_line(20) == "DONE"
    sender.write("SEND ann log 70000 {at(900)}\n")
    expect sender.read_line(20) == "WAITING"
  })
}

test "a transfer whose last receipt was cut off is still done after a restart" {
  with_relay(() => {
    var ends = pair("ct", "ann", "log", 100, 20)
    ends[0].run(4)
    ends = redial(ends, has: 100)
    run(edit ends, 6)
    for end in ends { expect end.notices.last() == "DONE" }

    restart(:shutdown)
    var sender = ends[0].redial()
    expect sender.read_line(20) == "DONE"
  })
}

test "while the disk is full, promises are kept but no new one is given" {
  with_relay(() => {
    var ends = pair("ct", "ann", "log", 500, 7)
    set_disk_fault(:full)
    ends += pair("bo", "mri", "update", 100, 30)
    run(edit ends, 7)
    expect ends[1].notices == ["PROMISED {at(7)}", "DONE"] and ends[3].notices == ["ERR down"]
  })
}

test "if a promise can't be saved, neither end hears of it" {
  with_relay(() => {
    wait_until(2)
    set_disk_fault(each(scenarios.DiskFault.full, scenarios.DiskFault.error))
    var ends = pair("ct", "ann", "log", 500, 30)
    run(edit ends, 30)
    expect ends[0].notices == ["WAITING", "ERR down"] and ends[1].notices == ["ERR down"]
  })
}

test "a slow disk doesn't hold up a transfer" {
  with_relay(() => {
    var ends = pair("ct", "ann", "log", 800, 10)
    set_disk_fault(:slow(3s))
    run(edit ends, 10)
    expect ends[1].received == contents(0, 800)
    run(edit ends, 15)  // DONE may wait for two syncs.
    expect ends[1].notices == ["PROMISED {at(10)}", "DONE"]
  })
}

test "a new promise isn't taken for saved because a canceled one had its name" {
  with_relay("session ct {at(0)} {at(100)}", () => {
    var ends = pair("ct", "ann", "log", 200, 103)
    expect ends[1].read_line(5) == "PROMISED {at(103)}"
    set_disk_fault(:full)
    expect send(dial("ann").connection, "CANCEL ct ann log\n") == "ERR down\n"

    ends = redial(ends, has: 0)
    expect ends[1].read_line(30) == "ERR canceled"
    for end in ends { close(end.connection) }
    ends = pair("ct", "ann", "log", 200, 104)
    expect ends[1].read_line(30) == "ERR down"
  })
}

test "a cancel that couldn't be saved is saved once the disk works again" {
  with_thin_link("session ct {at(0)} {at(100)}", () => {
    set_disk_fault(:full)
    var ends = pair("ann", "ct", "patch", 200_000, 600)
    expect ends[1].read_line(5) == "ERR down"
    var canceler = dial("ann", "CANCEL ann ct patch")
    expect canceler.read_line(5) == "ERR down"

    set_disk_fault(:ok)
    wait_until(60)
    restart(:power_failure)
    expect_patch_is_canceled(600)
  })
}

test "ends that dial in again while the disk is full still hear their promise" {
  with_relay("session ct {at(0)} {at(100)}", () => {
    var ends = pair("ct", "ann", "log", 200, 103)
    expect ends[1].read_line(5) == "PROMISED {at(103)}"
    if each(false, true) { restart(:power_failure) }

    set_disk_fault(:full, optional: true)
    ends = redial(ends, has: 50)
    expect ends[1].read_line(30) == "PROMISED {at(103)}"
  })
}

test "while the disk is full, a receiver that has lost its bytes isn't promised more time" {
  with_relay("session ct {at(0)} {at(100)}", () => {
    var ends = pair("ct", "ann", "log", 200, 103, has: 100)
    expect ends[1].read_line(5) == "PROMISED {at(103)}"
    set_disk_fault(:full)
    for _ in 0..2 {
      ends = redial(ends, has: 0)
      expect ends[1].read_line(30) == "ERR down"
    }
  })
}

test "a promise to a receiver that has lost its bytes survives a power failure" {
  with_relay("session ct {at(0)} {at(100)}", () => {
    var ends = pair("ct", "ann", "log", 200, 103, has: 100)
    wait_until(5)
    ends = redial(ends, has: 0)
    expect ends[1].read_line(30) == "PROMISED {at(103)}"
    restart(:power_failure)

    var rivals = pair("ct", "bo", "other", 100, 103)
    expect rivals[1].read_line(60) == "REFUSED {at(104)}"
  })
}

type Held = Int where 0 <= it < 3

// After a pause, the ends dial in again, with so many hundreds of bytes held.
data Resumption { pause: Tenths, hundreds: Held, cancels_first: Bool }

// A slow disk may still be saving an earlier resumption when the last one comes.
test "however its ends have resumed, the last promise that they heard survives a power failure" (
  resumptions: [Resumption; 3],
  disk_delay: Tenths,
) {
  with_relay("session ct {at(0)} {at(1000)}", () => {
    set_disk_fault(:slow(100ms * disk_delay), optional: true)
    var size = 300, ends = pair("ct", "ann", "log", size, 1004)
    expect ends[1].read_line(60) == "PROMISED {at(1004)}"
    for Resumption { pause, hundreds, cancels_first } in resumptions {
      scenarios.wait(100ms * pause)
      if cancels_first {
        cancel("ann", "ct ann log")
        size -= 1  // A new transfer needs other terms.
      }

      for end in ends { close(end.connection) }
      ends = pair("ct", "ann", "log", size, 1004, has: hundreds * 100)
      expect ends[1].read_line(200) == "PROMISED {at(1004)}"
    }

    restart(:power_failure)
    has = resumptions[2].hundreds * 100
    var rivals = pair("ct", "bo", "other", 300 - (size - has) + 1, 1004)
    expect rivals[1].read_line(300) is some(line) and line.starts_with("REFUSED")

    // The latest progress may not have been saved, so the offer is exact only once the ends are
    // back.
    ends = redial(ends, has)
    expect ends[1].read_line(300) == "PROMISED {at(1004)}"
    rivals = redial(rivals, has: 0)
    expect rivals[1].read_line(300) == "REFUSED {at(1005)}"
  })
}

type Finish = last_receipt | nothing_to_move | resumed_with_all | sent_again

// Brings ct's log to its finish, with a disk that's slow for the last step. Returns its ends, which
// have yet to read DONE.
fn finish_log(finish: Finish, disk_delay: Duration) -> List<Client> {
  var ends = List<Client>()
  if finish is not :nothing_to_move { ends = pair("ct", "ann", "log", 100, 600) }
  if finish is :sent_again {
    run(edit ends, 5)
    ends = [ends[1].redial(0), ends[0].redial()].reversed()
  }

  set_disk_fault(:slow(disk_delay), optional: true)
  match finish {
    :nothing_to_move => ends = pair("ct", "ann", "log", 100, 600, has: 100)
    :resumed_with_all => ends = redial(ends, has: 100)
    :last_receipt | :sent_again => while ends[1].received.size < 100 {
      expect clients.now() < 10
      for edit end in ends { end.step() }
    }
  }

  ends
}

test "however a transfer finishes, and whoever hears DONE first, that survives a power failure" (
  finish: Finish,
  disk_delay: Tenths,
  pause: Tenths,
  sender_asks_again: Bool,
) {
  with_relay(() => {
    scenarios.wait(50ms * pause)
    var ends = finish_log(finish, 200ms * disk_delay)
    if sender_asks_again { ends[0] = ends[0].redial() }
    run_until_done(edit ends, 30)
    restart(:power_failure)

    var sender = ends[0].redial()
    expect sender.read_line(60) == "DONE"
  })
}

test "a shutdown doesn't let out a DONE that's still waiting for the disk" {
  with_relay(() => {
    var ends = finish_log(:last_receipt, each(1s, 3s, 20s))
    _ = tasks.all(
      () => {
        ends[0].run(60)
        if ends[0].notices.has("DONE") { stop(:power_failure) }
      },
      () => stop(:shutdown),
    )

    start_again()
    var sender = ends[0].redial()
    expect sender.read_line(90) == "DONE" or not ends[0].notices.has("DONE")
  })
}

test "the wait for DONE cuts nobody, and holds up no other transfer" {
  with_relay(() => {
    var ends = pair("ct", "ann", "log", 100, 3) + pair("bo", "mri", "update", 500, 8)
    set_disk_fault(:slow(each(5s, 29s)))  // A simulated sync of over 30 s never ends.
    run(edit ends, 5)
    for end in ends { expect not end.notices.has("DONE") }

    run(edit ends, 200)
    expect ends[3].moved == List.filled_by(5, n => (2 + n, 100))
    for end in ends {
      expect end.notices.last() == "DONE" and end.closed_in is none
    }
  })
}

test "if an arrival can't be saved, that's logged, and its ends still hear DONE" {
  with_relay(() => {
    var ends = pair("ct", "ann", "log", 100, 3)
    since = checkpoint()
    set_disk_fault(each(scenarios.DiskFault.full, scenarios.DiskFault.error))
    run(edit ends, 30)
    for end in ends { expect end.notices.last() == "DONE" }
    expect since.was_logged("can't save the arrival of")
  })
}

// This runs many times, each with a different fault inside `simulate`: a crash, a power loss, a
// full disk or a failed sync.
test "whatever fails, a promise that an end has heard keeps its time" {
  with_relay("session ct {at(0)} {at(9000)}", () => {
    heard = simulate(() => {
      _ = try_dial("ct", "SEND ann log 200 {at(9003)}", "sender")
      try_dial("ann", "RECEIVE ct log 200 {at(9003)} 0", "receiver").bytes().utf8_lossy()
    })

    restart(:power_failure)
    var rivals = pair("ct", "bo", "other", 200, 9003)
    answer = rivals[1].read_line(clients.now() + 5)
    was_dropped = answer == "PROMISED {at(9003)}" and not heard.contains("PROMISED")
    expect answer == "REFUSED {at(9005)}" or was_dropped
  })
}

test "whatever fails, a cancel that has been heard is remembered" {
  with_thin_link("session ct {at(0)} {at(100)}", () => {
    var ends = pair("ann", "ct", "patch", 200_000, 600)
    expect ends[1].read_line(5) == "PROMISED {at(600)}"
    ann = dial("ann")
    heard = simulate(() => send(ann.connection, "CANCEL ann ct patch\n"))

    restart(:power_failure)
    if heard == "CANCELED\n" { expect_patch_is_canceled(600) }
  })
}

// ann's patch needs every second until bo's log begins, and that needs the rest.
fn open_patch_before_log() -> List<Client> {
  ends = pair("ann", "ct", "patch", 500_000, 22)
  expect ask("bo", booking("bo mri log", 500_000, 11, 22)) == "PROMISED {at(22)}"
  ends
}

fn listed_log(standing: Str) -> List<Text> {
  ["TRANSFER bo mri log 500000 {at(11)} {at(22)} 0 none {standing}"]
}

test "bytes that a crash takes back cost only their own promise, whether or not they'd stalled" {
  with_thin_link(() => {
    var ends = open_patch_before_log()
    keeps_up = each(false, true)
    if keeps_up { run(edit ends, 2) }
    wait_until(2)
    while keeps_up and ends[1].received.size < 100_000 {
      for edit end in ends { end.step() }
    }

    wait_until(2, plus: each(300ms, 0ms, 900ms))
    restart(:crash)
    expect clients.now() == 2

    wait_until(4)
    expect list("ann") is [patch] and patch.contains(" lost ")
    expect list("bo") == listed_log("promised")
    wait_until(9)
    ends = pair("bo", "mri", "log", 500_000, 22)
    run(edit ends, 22)
    for end in ends {
      expect end.notices.last_items(2) == ["PROMISED {at(22)}", "DONE"]
    }
  })
}

// Second 3 is the first to be missed, but after a crash the relay can't tell that it was.
test "seconds that the relay knows it has missed are an outage, and the older promise is kept" {
  with_thin_link(() => {
    var ends = open_patch_before_log()
    wait_until(1)
    while ends[1].received.size < 100_000 {
      for edit end in ends { end.step() }
    }

    wait_until(2, plus: 500ms)
    (how, back_in, is_outage) =
      each((Stop.shutdown, 3, true), (Stop.crash, 3, false), (Stop.crash, 4, true))
    stop(how)
    wait_until(back_in)
    start_again()
    expect list("bo") == listed_log(if is_outage { "lost outage" } else { "promised" })
    expect list("ann") is [patch] and patch.ends_with(" promised") == is_outage
  })
}

test "a booking that's left untaken costs nobody else a promise, however often the relay crashes" {
  with_thin_link(() => {
    expect ask("ann", booking("ann ct patch", 450_000, 1, 22)) == "PROMISED {at(22)}"
    expect ask("bo", booking("bo mri log", 500_000, 11, 22)) == "PROMISED {at(22)}"
    for second in each(1, 2)..4 {
      wait_until(second, plus: 50ms)
      restart(:crash)
    }

    expect list("bo") == listed_log("promised")
  })
}
