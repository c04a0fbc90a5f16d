// What a restart keeps, when the disk has been working.
import server/scenarios { checkpoint, close }
import /src/clients {
  ask, at, booking, Client, dial, list, pair, redial, run, run_until_done, send, wait_until,
}
import /src/main { restart, roster, scanners, start_again, stop, Stop, with_relay, with_thin_link }

with scenarios

// ## Promises, arrivals and cancels

test "a promise survives a power failure, and its transfer resumes" {
  with_relay("session ct {at(4)} {at(20)}", () => {
    var ends = pair("ct", "ann", "log", 400, 23)
    run(edit ends, 5)
    restart(:power_failure)
    for end in ends { close(end.connection) }

    // Only the 200 bytes that hadn't arrived still hold time.
    var rivals = pair("ct", "bo", "other", 100, 23)
    expect rivals[1].read_line(19) == "REFUSED {at(24)}"
    var resumed = pair("ct", "ann", "log", 400, 23, has: 200)
    run(edit resumed, 23)
    expect resumed[1].notices == ["PROMISED {at(23)}", "DONE"]
  })
}

test "a promise to a receiver that has lost its bytes survives a power failure" {
  with_relay("session ct {at(0)} {at(100)}", () => {
    var ends = pair("ct", "ann", "log", 200, 103, has: 100)
    wait_until(5)
    ends = redial(ends, has: 0)
    expect ends[1].read_line(30) == "PROMISED {at(103)}"
    restart(:power_failure)

    var rivals = pair("ct", "bo", "other", 100, 103)
    expect rivals[1].read_line(60) == "REFUSED {at(104)}"
  })
}

test "a promise that an outage has made impossible is reported as lost" {
  with_relay(() => {
    var ends = pair("ct", "ann", "log", 500, 10)
    run(edit ends, 3)
    stop(:shutdown)
    for end in ends { close(end.connection) }
    wait_until(8)
    since = checkpoint()
    start_again()
    expect since.was_logged(`"log" from ct to ann lost its promise: outage`)

    var resumed = pair("ct", "ann", "log", 500, 10, has: 200)
    run(edit resumed, 20)
    expect resumed[1].notices == ["LOST outage", "DONE"]
  })
}

test "a restart remembers what has arrived, and forgets what was canceled" {
  with_relay("session mri {at(0)} {at(50)}", () => {
    var ends = pair("ct", "ann", "log", 50, 10) + pair("mri", "ann", "trace", 100, 52)
    run(edit ends, 3)
    expect send(dial("ann").connection, "CANCEL mri ann trace\n") == "CANCELED\n"
    restart(:power_failure)
    close(ends[0].connection)

    var sender = dial("ct", "SEND ann log 50 {at(10)}"), others = pair("mri", "bo", "new", 100, 52)
    expect sender.read_line(20) == "DONE" and others[1].read_line(20) == "PROMISED {at(52)}"
  })
}

test "a crash doesn't undo a DONE that an end has heard" {
  with_thin_link(() => {
    var ends = pair("ct", "ann", "log", 50_000, 600)
    run_until_done(edit ends, 5)
    restart(:crash)

    var sender = ends[0].redial()
    expect sender.read_line(20) == "DONE"
    sender.write("SEND ann log 70000 {at(900)}\n")
    expect sender.read_line(20) == "WAITING"
  })
}

test "a transfer whose last receipt was cut off is still done after a restart" {
  with_relay(() => {
    var ends = pair("ct", "ann", "log", 100, 20)
    ends[0].run(4)
    ends = redial(ends, has: 100)
    run(edit ends, 6)
    for end in ends { expect end.notices.last() == "DONE" }

    restart(:shutdown)
    var sender = ends[0].redial()
    expect sender.read_line(20) == "DONE"
  })
}

test "a start without one of the scanners drops its bookings for good, and keeps the others" {
  with_thin_link(() => {
    for scanner in ["ct", "mri"] {
      expect ask("ann", booking("ann {scanner} patch", 5, 100, 200)) == "PROMISED {at(200)}"
    }

    kept = "TRANSFER ann mri patch 5 {at(100)} {at(200)} 0 none promised"
    since = checkpoint()
    restart(:shutdown, [roster("SCANNERS", ["mri"])])
    expect since.was_logged(`"patch" from ann to ct is dropped`) and list("ann") == [kept]

    restart(:shutdown, [roster("SCANNERS", scanners)])
    expect list("ann") == [kept]
    expect ask("ann", booking("ann ct patch", 5, 100, 200)) == "PROMISED {at(200)}"
  })
}

// ## Bytes that a crash takes back

// ann's patch needs every second until bo's log begins, and that needs the rest.
fn open_patch_before_log() -> List<Client> {
  ends = pair("ann", "ct", "patch", 500_000, 22)
  expect ask("bo", booking("bo mri log", 500_000, 11, 22)) == "PROMISED {at(22)}"
  ends
}

fn listed_log(standing: Str) -> List<Text> {
  ["TRANSFER bo mri log 500000 {at(11)} {at(22)} 0 none {standing}"]
}

test "bytes that a crash takes back cost only their own promise, whether or not they'd stalled" {
  with_thin_link(() => {
    var ends = open_patch_before_log()
    keeps_up = each(false, true)
    if keeps_up { run(edit ends, 2) }
    wait_until(2)
    while keeps_up and ends[1].received.size < 100_000 {
      for edit end in ends { end.step() }
    }

    wait_until(2, plus: each(300ms, 0ms, 900ms))
    restart(:crash)
    expect clients.now() == 2

    wait_until(4)
    expect list("ann") is [patch] and patch.contains(" lost ")
    expect list("bo") == listed_log("promised")
    wait_until(9)
    ends = pair("bo", "mri", "log", 500_000, 22)
    run(edit ends, 22)
    for end in ends {
      expect end.notices.last_items(2) == ["PROMISED {at(22)}", "DONE"]
    }
  })
}

// Second 3 is the first to be missed, but after a crash the relay can't tell that it was.
test "seconds that the relay knows it has missed are an outage, and the older promise is kept" {
  with_thin_link(() => {
    var ends = open_patch_before_log()
    wait_until(1)
    while ends[1].received.size < 100_000 {
      for edit end in ends { end.step() }
    }

    wait_until(2, plus: 500ms)
    (how, back_in, is_outage) =
      each((Stop.shutdown, 3, true), (Stop.crash, 3, false), (Stop.crash, 4, true))
    stop(how)
    wait_until(back_in)
    start_again()
    expect list("bo") == listed_log(if is_outage { "lost outage" } else { "promised" })
    expect list("ann") is [patch] and patch.ends_with(" promised") == is_outage
  })
}

test "a booking that's left untaken costs nobody else a promise, however often the relay crashes" {
  with_thin_link(() => {
    expect ask("ann", booking("ann ct patch", 450_000, 1, 22)) == "PROMISED {at(22)}"
    expect ask("bo", booking("bo mri log", 500_000, 11, 22)) == "PROMISED {at(22)}"
    for second in each(1, 2)..4 {
      wait_until(second, plus: 50ms)
      restart(:crash)
    }

    expect list("bo") == listed_log("promised")
  })
}
