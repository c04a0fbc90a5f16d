// A transfer that has arrived is remembered, however its name is used again.
import server/scenarios { close, set_disk_fault }
import /src/clients { ask, at, booking, cancel, dial, list, move, pair, run }
import /src/main { restart, with_thin_link }

with scenarios

fn deliver_log(size: Int, deadline: Int) {
  var ends = pair("ct", "ann", "log", size, deadline)
  run(edit ends, deadline)
  for end in ends {
    expect end.notices.last() == "DONE"
    close(end.connection)
  }
}

fn expect_first_log_is_done() {
  expect ask("ann", "RECEIVE ct log 1000 {at(100)} 1000") == "DONE"
  expect ask("ct", "SEND ann log 1000 {at(100)}") == "DONE"
  expect ask("ct", booking("ct ann log", 1000, 50, 100)) == "DONE"
}

test "an arrival is remembered when its name is booked again, and when that's canceled" {
  with_thin_link(() => {
    deliver_log(1000, 100)
    expect ask("ct", booking("ct ann log", 1000, 86_400, 86_500)) == "PROMISED {at(86_500)}"
    for _ in 0..2 {
      expect_first_log_is_done()
      expect ask("ct", move("ct ann log", 50, 100)) == "ERR mismatch 1000 {at(86_500)}"
      expect list("ann") == ["TRANSFER ct ann log 1000 {at(86_400)} {at(86_500)} 0 none promised"]
      restart(:crash)
    }

    cancel("ct", "ct ann log")
    expect_first_log_is_done()
  })
}

test "each arrival of a name is remembered, and asking after one disturbs no waiting end" {
  with_thin_link(() => {
    deliver_log(1000, 100)
    deliver_log(2000, 200)
    restart(:crash)

    var sender = dial("ct", "SEND ann log 3000 {at(300)}")
    expect sender.read_line(20) == "WAITING"
    expect ask("ct", "SEND ann log 1000 {at(100)}") == "DONE"
    expect ask("ct", "SEND ann log 2000 {at(200)}") == "DONE"
    expect sender.read_line(20) is none

    var receiver = dial("ann", "RECEIVE ct log 3000 {at(300)} 0")
    expect receiver.read_line(30) == "PROMISED {at(300)}"
    expect sender.read_line(30) == "PROMISED {at(300)}"
  })
}

test "an earlier arrival's DONE doesn't wait for the save of its name's next booking" {
  with_thin_link(() => {
    deliver_log(1000, 100)
    var booker = dial("ct")
    set_disk_fault(:slow(20s))
    booker.write("{booking("ct ann log", 1000, 500, 600)}\n")
    expect ask("ann", "RECEIVE ct log 1000 {at(100)} 1000") == "DONE" and clients.now() < 10
  })
}
