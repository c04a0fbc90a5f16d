// Requests that come just after the relay has lost time.
import server/scenarios
import /src/clients { at, booking, dial, wait_until }
import /src/main { move_patch, with_thin_link }

with scenarios

// Has the clock reach 5.3 while the pacer is still asleep in second 0, as after a stop.
fn lose_five_seconds() {
  wait_until(0, plus: 500ms)
  scenarios.move_clock(4800ms)
}

test "a move or a booking just after an outage isn't promised time that has passed" {
  with_thin_link(() => {
    var ann = dial("ann"), bo = dial("bo")
    expect ann.ask(booking("ann ct patch", 50_000, 100, 111)) == "PROMISED {at(111)}"
    lose_five_seconds()
    if each(true, false) { expect ann.ask(move_patch(1, 3)) == "REFUSED {at(8)}" }
    expect bo.ask(booking("bo mri log", 1000, 0, 4)) == "REFUSED {at(8)}"
    expect ann.ask("LIST") == "TRANSFER ann ct patch 50000 {at(100)} {at(111)} 0 none promised"
    expect bo.ask("LIST") == "END"
  })
}

test "a pair that meets just after an outage is offered a deadline by the clock" {
  with_thin_link(() => {
    var sender = dial("bo", "SEND mri log 100000 {at(8)}"), receiver = dial("mri")
    expect sender.read_line(1) == "WAITING"
    lose_five_seconds()
    expect receiver.ask("RECEIVE bo log 100000 {at(8)} 0") == "REFUSED {at(9)}"
    expect sender.read_line(6) == "REFUSED {at(9)}"
  })
}
