// Connections sign in, and each party has only so many.
import tasks
import server/scenarios { close, write_bytes }
import /src/clients { at, dial, send, token, try_dial }
import /src/main { with_relay }

with scenarios

test "scanners and engineers sign in by their tokens" {
  with_relay(() => {
    for party in ["ct", "bo"] {
      expect try_dial(party, connection: party).bytes() == "OK {party}\n"
    }
  })
}

test "a wrong token or a stray line closes the connection" {
  with_relay(() => {
    (line, answer) = each(("HELLO guess", "token"), ("SEND ct", "syntax"), ("", "syntax"))
    reply = write_bytes("a", "{line}\nHELLO {token("ct")}\n", 1s)
    expect reply.bytes() == "ERR {answer}\n" and reply.is_closed()
  })
}

// ## The limit of 500

fn expect_busy(party: Str, connection: Str, request: Str = "") {
  reply = try_dial(party, request, connection)
  expect reply.bytes() == "ERR busy\n" and reply.is_closed()
}

test "a party can't have more than 500 connections, and that doesn't keep another out" {
  with_relay(() => {
    _ = tasks.map_index(500, n => dial("ct", connection: "ct {n}"))
    expect_busy("ct", "extra")
    _ = dial("mri")

    close("ct 7")
    _ = dial("ct", connection: "next")
    expect_busy("ct", "last")
  })
}

// What becomes of a connection after it has signed in.
type Fate = hangs_up | falls_silent | bad_line | long_line | waits | dials_again | is_cut | finishes

// Takes the party's last place, and expects it to be held until the connection has met its fate.
fn use_last_place(party: Str, peer: Str, name: Str, fate: Fate) {
  request = "SEND {peer} {name} 100 {at(9000)}"
  _ = dial(party, connection: name)
  if fate is :waits | :dials_again | :is_cut | :finishes {
    expect send(name, "{request}\n") == "WAITING\n"
  }

  if fate is :finishes {
    var receiver = dial(peer, "RECEIVE {party} {name} 100 {at(9000)} 100")
    expect receiver.read_line(clients.now() + 5) == "DONE"
  }

  expect_busy(party, "{name} extra")
  match fate {
    :hangs_up | :waits | :finishes => close(name)
    :falls_silent => scenarios.wait(61s)
    :bad_line => expect send(name, "nonsense\n") == "ERR syntax\n"
    :long_line => expect send(name, "x".repeat(2000)) == "ERR syntax\n"
    :dials_again => {
      // An end that's turned away replaces nobody.
      expect_busy(party, "{name} again", request)
      expect send(name, "") == ""
      close(name)
    }
    :is_cut => {
      var receiver = dial(peer, "RECEIVE {party} {name} 100 {at(9000)} 0")
      receiver.freeze(clients.now() + 5)
      expect receiver.closed_in is not none
    }
  }
}

test "whatever a party's connections do, each has one of its 500 places until it ends" (
  is_scanner: Bool,
  fates: [Fate; 8],
) {
  with_relay(() => {
    (party, peer) = if is_scanner { ("ct", "ann") } else { ("ann", "ct") }
    _ = tasks.map_index(499, n => {
      try_dial(party, "SEND {peer} waiting{n} 1 {at(9000)}", "{n}")
    })

    for n, fate in fates[..] + [Fate.hangs_up] { use_last_place(party, peer, "log{n}", fate) }
  })
}
