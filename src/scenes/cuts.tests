// Ends that stall are cut, and their transfers are put on trial.
import tasks
import server/scenarios
import /src/clients { at, beside_rivals, Client, contents, pair, redial, run, wait_until }
import /src/main { with_relay, with_thin_link }

with scenarios

test "bytes that a sender delays into a session aren't passed on until it's over" {
  with_relay("session ct {at(3)} {at(10)}", () => {
    var ends = pair("ann", "ct", "update", 100, 30)
    ends[1].run(4)
    run(edit ends, 30)
    expect ends.all(end => end.moved == [])
    ends = redial(ends, has: 0)
    run(edit ends, 30)
    expect ends[1].moved == [(10, 100)] and ends[1].notices == ["PROMISED {at(30)}", "DONE"]
  })
}

test "a write that a receiver holds up is cut off before a session" {
  with_relay("capacity 500000 {at(0)} {at(30)}\nsession ct {at(3)} {at(10)}", () => {
    var ends = pair("ann", "ct", "update", 500_000, 30)
    ends[0].run(4)
    expect ends[0].closed_in == 3
  })
}

test "a sender that freezes is cut before its session, and resumes after it" {
  with_thin_link("session ct {at(5)} {at(13)}", () => {
    var ends = pair("ct", "ann", "log", 300_000, 31)
    tasks.each(edit ends, (index, end) => {
      end.run(2)
      if index == 0 { end.freeze(7) } else { end.run(7) }
    })

    wait_until(7)
    run(edit ends, 8)
    for end in ends { expect end.moved == [(1, 50_000)] and end.closed_in == 4 }

    var resumed = redial(ends, has: 50_000)
    run(edit resumed, 31)
    expect resumed[0].moved == List.filled_by(5, n => (13 + n, 50_000))
    for end in resumed {
      expect end.notices.last_items(2) == ["PROMISED {at(31)}", "DONE"]
    }

    expect ends[1].received + resumed[1].received == contents(0, 300_000)
  })
}

test "a sender that wakes up late takes nothing from another's time" {
  with_thin_link(() => {
    var ends = pair("ct", "ann", "log", 100_000, 4)
    rivals = beside_rivals(pair("mri", "bo", "trace", 800_000, 20), 20, () => {
      tasks.each(edit ends, (_, end) => end.freeze(11))
      wait_until(11)
      run(edit ends, 12)
      for end in ends { expect end.moved == [] and end.closed_in == 3 }

      ends = redial(ends, has: 0)
      run(edit ends, 30)
    })

    expect rivals[0].moved == List.filled_by(16, n => (3 + n, 50_000))
    expect rivals[0].notices == ["WAITING", "PROMISED {at(20)}", "DONE"]
    expect ends[0].moved == [(19, 50_000), (20, 50_000)]
    for end in ends { expect end.notices.last_items(2) == ["LOST stalled", "DONE"] }
  })
}

test "a sender that takes a second and a half over each grant isn't cut" {
  with_thin_link(() => {
    var ends = pair("ann", "ct", "update", 150_000, 5)
    run(edit ends, 5, :late(1500ms))

    for end in ends {
      expect end.notices.last_items(2) == ["PROMISED {at(5)}", "DONE"]
    }

    expect ends[1].received == contents(0, 150_000)
  })
}

test "a sender that's too slow gets there by dialing in again after each cut" {
  with_thin_link(() => {
    var ends = pair("ann", "ct", "update", 100_000, 61), received = List<u8>()
    loop {
      run(edit ends, 26, :trickle(10_000))

      // A cut may come just before the last receipt, and then there's nothing left to promise.
      for end in ends {
        expect end.notices.has("PROMISED {at(61)}") == (received.size < 100_000)
      }

      received += ends[1].received
      if ends.all(end => end.notices.last() == "DONE") { break }
      expect clients.now() < 26
      ends = redial(ends, has: received.size)
    }

    expect received == contents(0, 100_000)
  })
}

type Seconds = Int where 1 <= it <= 6

data Stall { is_sender: Bool, after: Seconds, length: Seconds }

// What crosses the link is what the senders write to open connections, whatever the relay then does
// with it. The two transfers need every second until the rivals' deadline.
test "however an end stalls, its bytes stay out of sessions and out of others' time" (
  stalls: [Stall; 3],
  session_start: Seconds,
  slack: Seconds,
) {
  session = 2 + session_start
  with_relay("session ct {at(session)} {at(session + 4)}", () => {
    deadline = 12 + slack
    var ends = pair("ct", "ann", "log", 600, deadline)
    var sent = List<(Int, Int)>(), received = List<u8>()
    rivals = beside_rivals(pair("mri", "bo", "trace", 1200, 20), 20, () => {
      for stall in stalls {
        run(edit ends, clients.now() + stall.after)
        wakes = clients.now() + stall.length
        tasks.each(edit ends, (index, end) => {
          if (index == 0) != stall.is_sender { end.run(wakes) }
        })

        wait_until(wakes)
        run(edit ends, wakes + 1)
        if ends.any(end => end.closed_in is not none) {
          sent += ends[0].moved
          received += ends[1].received
          ends = redial(ends, has: received.size)
        }
      }

      run(edit ends, 70)
    })

    sent += ends[0].moved
    expect sent.all(((second, _)) => not (session <= second < session + 4))

    // A second has at most its own bytes, and those of the one before.
    sent += rivals[0].moved
    for second in 0..70 {
      expect sent.filter(it => it.0 == second).sum(it => it.1) <= 200
    }

    expect rivals[1].notices == ["PROMISED {at(20)}", "DONE"]
    expect ends[1].notices.last() == "DONE" and received + ends[1].received == contents(0, 600)
  })
}

// ## Trials

// Answers nothing until both ends have been cut, and then dials in again.
fn freeze_and_redial(edit ends: List<Client>, until: Int) {
  tasks.each(edit ends, (_, end) => end.freeze(until))
  ends = redial(ends, has: 0)
}

test "frozen senders that keep dialing in don't starve one that works" {
  with_thin_link(() => {
    var frozen =
      ["ct", "pet"].map(scanner => pair(scanner, "ann", "{scanner}-log", 5_000_000, 1800))
    rivals = beside_rivals(pair("mri", "bo", "trace", 1_000_000, 3600), 30, () => {
      tasks.each(edit frozen, (_, ends) => {
        while clients.now() < 30 { freeze_and_redial(edit ends, 30) }
      })
    })

    for end in rivals {
      expect end.notices.last() == "DONE" and end.closed_in is none
    }
  })
}

test "a pair that was cut has a hundredth of the link until it confirms that, or all that's idle" {
  with_thin_link(() => {
    has_rival = each(true, false)
    var ends = pair("ct", "ann", "log", 500_000, 600)
    others = if has_rival { pair("mri", "bo", "trace", 5_000_000, 3600) } else { [] }
    rivals = beside_rivals(others, 6, () => {
      freeze_and_redial(edit ends, 6)
      run(edit ends, 6)
    })

    expect ends[0].moved[..2] == [(4, if has_rival { 500 } else { 50_000 }), (5, 50_000)]
    if has_rival { expect rivals[0].moved == [(3, 50_000), (4, 49_500)] }
  })
}

test "a pair that was cut still gets all that its promise can't do without" {
  with_thin_link(() => {
    var ends = pair("ct", "ann", "log", 200_000, 9)
    _ = beside_rivals(pair("mri", "bo", "trace", 5_000_000, 3600), 9, () => {
      freeze_and_redial(edit ends, 9)
      run(edit ends, 9)
    })

    expect ends[0].moved == List.filled_by(4, n => (4 + n, 50_000))
    expect ends[0].notices == ["WAITING", "PROMISED {at(9)}", "DONE"]
  })
}
