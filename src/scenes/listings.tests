// What LIST shows each party.
import server/scenarios { close }
import /src/clients { ask, at, booking, Client, dial, list, pair, run }
import /src/main { with_relay, with_thin_link }

with scenarios

test "each party lists just its own transfers and waiting requests" {
  with_thin_link(() => {
    expect ask("ann", booking("ann ct patch", 100_000, 100, 200)) == "PROMISED {at(200)}"
    var sender = dial("ct", "SEND bo log 7000 {at(150)}")
    log = "TRANSFER ct bo log 7000 - {at(150)} 0 sender waiting"
    patch = "TRANSFER ann ct patch 100000 {at(100)} {at(200)} 0 none promised"
    expect list("ct") == [log, patch] and list("bo") == [log] and list("ann") == [patch]
    expect list("mri") == []

    expect ask("bo", booking("ct bo log", 7000, 50, 160)) == "ERR mismatch 7000 {at(150)}"
    expect ask("bo", booking("ct bo log", 7000, 50, 150)) == "PROMISED {at(150)}"
    sender.run(10)
    expect sender.notices == ["WAITING"]
    expect list("ct") == ["TRANSFER ct bo log 7000 {at(50)} {at(150)} 0 sender promised", patch]
  })
}

test "a listing shows who is dialed in and what's confirmed, until the transfer is done" {
  with_relay(() => {
    log = "TRANSFER ct ann log 500 - {at(20)}"
    var receiver = dial("ann", "RECEIVE ct log 500 {at(20)} 100")
    expect list("ct") == ["{log} 0 receiver waiting"]
    var ends: List<Client> = [dial("ct", "SEND ann log 500 {at(20)}"), receiver]
    run(edit ends, 3)
    expect list("ann") == ["{log} 300 both promised"]

    for end in ends { close(end.connection) }
    expect list("ann") == ["{log} 300 none promised"]
    ends = pair("ct", "ann", "log", 500, 20, has: 300)
    run(edit ends, 20)
    expect list("ann") == []
  })
}
