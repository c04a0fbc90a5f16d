// What ends are told while the disk fails or is slow, and that it holds after a power failure.
import tasks
import server/scenarios { checkpoint, close, set_disk_fault }
import /src/clients {
  ask, at, booking, cancel, Client, contents, dial, list, pair, redial, run, run_until_done, send,
  set_clock, try_dial, wait_until,
}
import /src/main {
  expect_patch_is_canceled, listed_patch, move_patch, restart, start_again, stop, with_booked_patch,
  with_relay, with_thin_link,
}

with scenarios

// ## A disk that fails

test "while the disk is full, promises are kept but no new one is given" {
  with_relay(() => {
    var ends = pair("ct", "ann", "log", 500, 7)
    set_disk_fault(:full)
    ends += pair("bo", "mri", "update", 100, 30)
    run(edit ends, 7)
    expect ends[1].notices == ["PROMISED {at(7)}", "DONE"] and ends[3].notices == ["ERR down"]
  })
}

test "if a promise can't be saved, neither end hears of it" {
  with_relay(() => {
    wait_until(2)
    set_disk_fault(each(scenarios.DiskFault.full, scenarios.DiskFault.error))
    var ends = pair("ct", "ann", "log", 500, 30)
    run(edit ends, 30)
    expect ends[0].notices == ["WAITING", "ERR down"] and ends[1].notices == ["ERR down"]
  })
}

test "a booking that can't be saved isn't promised, even when it's repeated" {
  with_relay(() => {
    saved = booking("ann ct saved", 100, 100, 200)
    expect ask("ann", saved) == "PROMISED {at(200)}"
    set_disk_fault(each(scenarios.DiskFault.full, scenarios.DiskFault.error))
    for party in ["ann", "ct"] {
      expect ask(party, booking("ann ct new", 100, 100, 200)) == "ERR down"
    }

    var ends = pair("ann", "ct", "new", 100, 200)
    expect ends[1].read_line(30) == "ERR down" and ask("ct", saved) == "PROMISED {at(200)}"
  })
}

test "a move that can't be saved isn't promised, even when it's repeated" {
  with_booked_patch(() => {
    set_disk_fault(each(scenarios.DiskFault.full, scenarios.DiskFault.error))
    expect ask("ann", move_patch(100, 111)) == "PROMISED {at(111)}"
    expect ask("ann", move_patch(200, 210)) == "REFUSED {at(211)}"
    for party in ["ann", "ct"] { expect ask(party, move_patch(200, 211)) == "ERR down" }
  })
}

test "a new promise isn't taken for saved because a canceled one had its name" {
  with_relay("session ct {at(0)} {at(100)}", () => {
    var ends = pair("ct", "ann", "log", 200, 103)
    expect ends[1].read_line(5) == "PROMISED {at(103)}"
    set_disk_fault(:full)
    expect send(dial("ann").connection, "CANCEL ct ann log\n") == "ERR down\n"

    ends = redial(ends, has: 0)
    expect ends[1].read_line(30) == "ERR canceled"
    for end in ends { close(end.connection) }
    ends = pair("ct", "ann", "log", 200, 104)
    expect ends[1].read_line(30) == "ERR down"
  })
}

test "a cancel that couldn't be saved is saved once the disk works again" {
  with_thin_link("session ct {at(0)} {at(100)}", () => {
    set_disk_fault(:full)
    var ends = pair("ann", "ct", "patch", 200_000, 600)
    expect ends[1].read_line(5) == "ERR down"
    var canceler = dial("ann", "CANCEL ann ct patch")
    expect canceler.read_line(5) == "ERR down"

    set_disk_fault(:ok)
    wait_until(60)
    restart(:power_failure)
    expect_patch_is_canceled(600)
  })
}

test "ends that dial in again while the disk is full still hear their promise" {
  with_relay("session ct {at(0)} {at(100)}", () => {
    var ends = pair("ct", "ann", "log", 200, 103)
    expect ends[1].read_line(5) == "PROMISED {at(103)}"
    if each(false, true) { restart(:power_failure) }

    set_disk_fault(:full, optional: true)
    ends = redial(ends, has: 50)
    expect ends[1].read_line(30) == "PROMISED {at(103)}"
  })
}

test "while the disk is full, a receiver that has lost its bytes isn't promised more time" {
  with_relay("session ct {at(0)} {at(100)}", () => {
    var ends = pair("ct", "ann", "log", 200, 103, has: 100)
    expect ends[1].read_line(5) == "PROMISED {at(103)}"
    set_disk_fault(:full)
    for _ in 0..2 {
      ends = redial(ends, has: 0)
      expect ends[1].read_line(30) == "ERR down"
    }
  })
}

test "if an arrival can't be saved, that's logged, and its ends still hear DONE" {
  with_relay(() => {
    var ends = pair("ct", "ann", "log", 100, 3)
    since = checkpoint()
    set_disk_fault(each(scenarios.DiskFault.full, scenarios.DiskFault.error))
    run(edit ends, 30)
    for end in ends { expect end.notices.last() == "DONE" }
    expect since.was_logged("can't save the arrival of")
  })
}

// ## A slow disk

type Tenths = Int where 0 <= it <= 15

test "a slow disk doesn't hold up a transfer" {
  with_relay(() => {
    var ends = pair("ct", "ann", "log", 800, 10)
    set_disk_fault(:slow(3s))
    run(edit ends, 10)
    expect ends[1].received == contents(0, 800)
    run(edit ends, 15)  // DONE may wait for two syncs.
    expect ends[1].notices == ["PROMISED {at(10)}", "DONE"]
  })
}

test "ends aren't cut for the grants that ran out while a slow disk held up their promise" {
  with_relay(() => {
    set_disk_fault(:slow(250ms * each(1..16)))
    var ends = pair("ct", "ann", "log", 500, 60)
    expect ends[1].read_line(60) == "PROMISED {at(60)}"
    for line in ["WAITING", "PROMISED {at(60)}"] { expect ends[0].read_line(60) == line }
    expect ends[0].read_line(60) is some(line) and line.starts_with("GO 0 ")
  })
}

test "a listing doesn't wait for the disk, even for the request that comes after it" {
  with_relay(() => {
    var ann = dial("ann")
    set_disk_fault(:slow(5s))
    expect ann.ask("LIST\n{booking("ann ct patch", 100, 100, 200)}") == "END"
    expect list("ct") == ["TRANSFER ann ct patch 100 {at(100)} {at(200)} 0 none promised"]
    expect clients.now() == 0
      and ann.read_line(4) is none
      and ann.read_line(30) == "PROMISED {at(200)}"
  })
}

test "the wait for DONE cuts nobody, and holds up no other transfer" {
  with_relay(() => {
    var ends = pair("ct", "ann", "log", 100, 3) + pair("bo", "mri", "update", 500, 8)
    set_disk_fault(:slow(each(5s, 29s)))  // A simulated sync of over 30 s never ends.
    run(edit ends, 5)
    for end in ends { expect not end.notices.has("DONE") }

    run(edit ends, 200)
    expect ends[3].moved == List.filled_by(5, n => (2 + n, 100))
    for end in ends {
      expect end.notices.last() == "DONE" and end.closed_in is none
    }
  })
}

test "a booking with nothing to move is done, and that survives a power failure" {
  with_relay(() => {
    set_disk_fault(:slow(2s), optional: true)
    expect ask("ann", booking("ann ct patch", 0, 60, 50)) == "DONE"
    restart(:power_failure)
    expect ask("ann", "SEND ct patch 0 {at(50)}") == "DONE"
  })
}

// A slow disk may still be saving the first move when the second comes, or when it's repeated.
test "however moves overlap, the last that was promised survives a power failure" (
  disk_delay: Tenths,
  pause: Tenths,
  is_repeat: Bool,
) {
  with_booked_patch(() => {
    var ann = dial("ann")
    set_disk_fault(:slow(100ms * disk_delay), optional: true)
    ann.write("{move_patch(200, 400)}\n")
    scenarios.wait(100ms * pause)
    last = if is_repeat { 200 } else { 300 }
    expect ask("ct", move_patch(last, 400)) == "PROMISED {at(400)}"

    restart(:power_failure)
    close(ann.connection)
    expect list("ann") == [listed_patch(last, 400, "none promised")]
  })
}

type Held = Int where 0 <= it < 3

// After a pause, the ends dial in again, with so many hundreds of bytes held.
data Resumption { pause: Tenths, hundreds: Held, cancels_first: Bool }

// A slow disk may still be saving an earlier resumption when the last one comes.
test "however its ends have resumed, the last promise that they heard survives a power failure" (
  resumptions: [Resumption; 3],
  disk_delay: Tenths,
) {
  with_relay("session ct {at(0)} {at(1000)}", () => {
    set_disk_fault(:slow(100ms * disk_delay), optional: true)
    var size = 300, ends = pair("ct", "ann", "log", size, 1004)
    expect ends[1].read_line(60) == "PROMISED {at(1004)}"
    for Resumption { pause, hundreds, cancels_first } in resumptions {
      scenarios.wait(100ms * pause)
      if cancels_first {
        cancel("ann", "ct ann log")
        size -= 1  // A new transfer needs other terms.
      }

      for end in ends { close(end.connection) }
      ends = pair("ct", "ann", "log", size, 1004, has: hundreds * 100)
      expect ends[1].read_line(200) == "PROMISED {at(1004)}"
    }

    restart(:power_failure)
    has = resumptions[2].hundreds * 100
    var rivals = pair("ct", "bo", "other", 300 - (size - has) + 1, 1004)
    expect rivals[1].read_line(300) is some(line) and line.starts_with("REFUSED")

    // The latest progress may not have been saved, so the offer is exact only once the ends are
    // back.
    ends = redial(ends, has)
    expect ends[1].read_line(300) == "PROMISED {at(1004)}"
    rivals = redial(rivals, has: 0)
    expect rivals[1].read_line(300) == "REFUSED {at(1005)}"
  })
}

type Finish = last_receipt | nothing_to_move | resumed_with_all | sent_again

// Brings ct's log to its finish, with a disk that's slow for the last step. Returns its ends, which
// have yet to read DONE.
fn finish_log(finish: Finish, disk_delay: Duration) -> List<Client> {
  var ends = List<Client>()
  if finish is not :nothing_to_move { ends = pair("ct", "ann", "log", 100, 600) }
  if finish is :sent_again {
    run(edit ends, 5)
    ends = [ends[1].redial(0), ends[0].redial()].reversed()
  }

  set_disk_fault(:slow(disk_delay), optional: true)
  match finish {
    :nothing_to_move => ends = pair("ct", "ann", "log", 100, 600, has: 100)
    :resumed_with_all => ends = redial(ends, has: 100)
    :last_receipt | :sent_again => while ends[1].received.size < 100 {
      expect clients.now() < 10
      for edit end in ends { end.step() }
    }
  }

  ends
}

test "however a transfer finishes, and whoever hears DONE first, that survives a power failure" (
  finish: Finish,
  disk_delay: Tenths,
  pause: Tenths,
  sender_asks_again: Bool,
) {
  with_relay(() => {
    scenarios.wait(50ms * pause)
    var ends = finish_log(finish, 200ms * disk_delay)
    if sender_asks_again { ends[0] = ends[0].redial() }
    run_until_done(edit ends, 30)
    restart(:power_failure)

    var sender = ends[0].redial()
    expect sender.read_line(60) == "DONE"
  })
}

test "a shutdown doesn't let out a DONE that's still waiting for the disk" {
  with_relay(() => {
    var ends = finish_log(:last_receipt, each(1s, 3s, 20s))
    _ = tasks.all(
      () => {
        ends[0].run(60)
        if ends[0].notices.has("DONE") { stop(:power_failure) }
      },
      () => stop(:shutdown),
    )

    start_again()
    var sender = ends[0].redial()
    expect sender.read_line(90) == "DONE" or not ends[0].notices.has("DONE")
  })
}

// ## Any fault, at any moment

// This runs many times, each with a different fault inside `simulate`: a crash, a power loss, a
// full disk or a failed sync.
test "whatever fails, a promise that an end has heard keeps its time" {
  with_relay("session ct {at(0)} {at(9000)}", () => {
    heard = simulate(() => {
      _ = try_dial("ct", "SEND ann log 200 {at(9003)}", "sender")
      try_dial("ann", "RECEIVE ct log 200 {at(9003)} 0", "receiver").bytes().utf8_lossy()
    })

    restart(:power_failure)
    var rivals = pair("ct", "bo", "other", 200, 9003)
    answer = rivals[1].read_line(clients.now() + 5)
    was_dropped = answer == "PROMISED {at(9003)}" and not heard.contains("PROMISED")
    expect answer == "REFUSED {at(9005)}" or was_dropped
  })
}

test "whatever fails, a booking that has been promised keeps its time and its start" {
  with_relay(() => {
    ann = dial("ann")
    heard = simulate(() => send(ann.connection, "{booking("ann ct patch", 200, 9000, 9003)}\n"))

    restart(:power_failure)
    if heard == "PROMISED {at(9003)}\n" {
      expect ask("bo", booking("bo mri update", 1, 9000, 9003)) == "REFUSED {at(9004)}"
    }
  })
}

test "whatever fails, a booking has its old times or its new, and the new if that was promised" {
  with_relay(() => {
    expect ask("ann", booking("ann ct patch", 200, 5000, 9003)) == "PROMISED {at(9003)}"
    ann = dial("ann")
    heard = simulate(() => send(ann.connection, "{move_patch(9000, 9003)}\n"))

    restart(:power_failure)
    var ends = pair("ann", "ct", "patch", 200, 9003)
    for second in [5000, 9000] {
      set_clock(second - 3)
      run(edit ends, second + 3)
    }

    expect ends[1].notices == ["PROMISED {at(9003)}", "DONE"]
    is_unmoved = ends[0].moved == [(5000, 100), (5001, 100)] and heard != "PROMISED {at(9003)}\n"
    expect ends[0].moved == [(9000, 100), (9001, 100)] or is_unmoved
  })
}

test "whatever fails, a cancel that has been heard is remembered" {
  with_thin_link("session ct {at(0)} {at(100)}", () => {
    var ends = pair("ann", "ct", "patch", 200_000, 600)
    expect ends[1].read_line(5) == "PROMISED {at(600)}"
    ann = dial("ann")
    heard = simulate(() => send(ann.connection, "CANCEL ann ct patch\n"))

    restart(:power_failure)
    if heard == "CANCELED\n" { expect_patch_is_canceled(600) }
  })
}
