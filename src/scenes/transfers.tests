// Two ends dial in, are promised a deadline or refused, and move their bytes.
import sim
import tasks
import server/scenarios { close }
import /src/clients { at, Client, contents, dial, pair, redial, run }
import /src/main { with_relay }

with scenarios

test "a transfer has to be between a scanner and an engineer" {
  with_relay(() => {
    var client = dial("ct", "SEND {each("mri", "ct", "stranger")} log 5 {at(9)}")
    expect client.read_line(1) == "ERR peer"
  })
}

test "a transfer is paced around a session and a dip in capacity, and arrives in time" {
  with_relay("session ct {at(4)} {at(8)}\ncapacity 30 {at(9)} {at(11)}", () => {
    var ends = pair("ann", "ct", "update", 400, 13)
    run(edit ends, 13)
    for end in ends {
      expect end.moved == [(1, 100), (2, 100), (8, 100), (9, 30), (10, 30), (11, 40)]
    }

    expect ends[0].notices == ["WAITING", "PROMISED {at(13)}", "DONE"]
    expect ends[1].notices == ["PROMISED {at(13)}", "DONE"] and ends[1].received == contents(0, 400)
  })
}

test "ends that are refused can take the deadline that they're offered, and it's met" {
  with_relay(() => {
    var ends = pair("ct", "ann", "log", 250, 4)
    run(edit ends, 1)
    for end in ends { expect end.notices.last() == "REFUSED {at(5)}" }

    ends[0].write("SEND ann log 250 {at(5)}\n")
    ends[1].write("RECEIVE ct log 250 {at(5)} 0\n")
    run(edit ends, 5)
    for end in ends {
      expect end.notices.last_items(2) == ["PROMISED {at(5)}", "DONE"]
    }
  })
}

test "of two requests that arrive together for the same time, exactly one is promised" {
  with_relay("session ct {at(0)} {at(10)}", () => {
    // A pacer that's woken a whole second late has had an outage, which rightly costs a promise.
    sim.set_max_delay(100ms)
    pairs = simulate(only: [], () => {
      tasks.map(["ann", "bo"], engineer => {
        var ends = pair("ct", engineer, "for-{engineer}", 200, 13)
        run(edit ends, 13)
        ends[1].notices
      })
    })

    expect pairs.sorted() == [["PROMISED {at(13)}", "DONE"], ["REFUSED {at(15)}"]]
  })
}

test "an engineer can't receive what's meant for another" {
  with_relay(() => {
    var ends: List<Client> = [
      dial("ct", "SEND ann log 50 {at(9)}"),
      dial("bo", "RECEIVE ct log 50 {at(9)} 0"),
    ]
    run(edit ends, 9)
    for end in ends { expect end.notices == ["WAITING"] and end.moved == [] }
  })
}

test "a stalled end's time is lent, and only its own promise is lost" {
  with_relay(() => {
    var ends = pair("ct", "ann", "log", 500, 7) + pair("bo", "mri", "update", 500, 12)
    stalled = each(0, 1)
    tasks.each(edit ends, (index, end) => if index != stalled { end.run(9) })
    expect ends[3].moved == [(3, 100), (4, 100), (5, 100), (6, 100), (7, 100)]
    expect ends[3].notices == ["PROMISED {at(12)}", "DONE"]

    // When it wakes up, it finishes in time that nobody else needs.
    run(edit ends[..2], 20)
    var resumed = redial(ends[..2], has: ends[1].received.size)
    run(edit resumed, 20)
    expect ends[1].notices + resumed[1].notices == ["PROMISED {at(7)}", "LOST stalled", "DONE"]
    expect ends[1].received + resumed[1].received == contents(0, 500)
  })
}

test "ends that hang up can dial in again, and resume under the same promise" {
  with_relay(() => {
    var ends = pair("ct", "ann", "log", 500, 20)
    run(edit ends, 3)
    gone = each(0, 1)
    close(ends[gone].connection)
    ends[1 - gone].run(10)
    expect ends[1 - gone].notices.last() == "ERR peer_left"

    close(ends[1 - gone].connection)
    var resumed = pair("ct", "ann", "log", 500, 20, has: ends[1].received.size)
    run(edit resumed, 20)
    expect resumed[1].notices == ["PROMISED {at(20)}", "DONE"]
    expect ends[1].received + resumed[1].received == contents(0, 500)
  })
}

test "a sender that doesn't wait to be asked is sent away" {
  with_relay("session ct {at(0)} {at(10)}", () => {
    var ends = pair("ct", "ann", "log", 5, 20)
    ends[0].write("hello")
    run(edit ends, 5)
    expect ends[0].notices.last() == "ERR unasked" and ends[1].received == []
  })
}
