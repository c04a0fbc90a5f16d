// These tests run the real main on a simulated network, disk and clock.
import server/scenarios { checkpoint, send_sigterm, write_bytes }

with scenarios

const settings: [Str] = [
  "SCANNERS=ct:ct-0123456789abcdef,mri:mri-0123456789abcdef",
  "ENGINEERS=ann:ann-0123456789abcdef,bo:bo-0123456789abcdef",
  "--listen",
  "127.0.0.1:8090",
]

fn with_relay(scenario: fn()) { scenarios.run(main, settings: settings, scenario) }

// Sends text on the named connection, which stays open, and returns what arrives within a second.
fn send(connection: Str, text: Str) -> Text {
  write_bytes(connection, text, 1s).bytes().utf8_lossy()
}

test "scanners and engineers sign in by their tokens" {
  with_relay(() => {
    expect send("a", "HELLO ct-0123456789abcdef\n") == "OK ct\n"
    expect send("b", "HELLO bo-0123456789abcdef\n") == "OK bo\n"
  })
}

test "a wrong token or a stray line closes the connection" {
  with_relay(() => {
    (line, answer) = each(("HELLO guess", "token"), ("SEND ct", "syntax"), ("", "syntax"))
    reply = write_bytes("a", "{line}\nHELLO ct-0123456789abcdef\n", 1s)
    expect reply.bytes() == "ERR {answer}\n" and reply.is_closed()
  })
}

test "nobody can be both a scanner and an engineer" {
  scenarios.run(main, autostart: false, settings: settings, () => {
    engineer = each("ct:other-0123456789abcdef", "ann:ct-0123456789abcdef")
    expect scenarios.run_command("ENGINEERS={engineer} --listen 127.0.0.1:8090").exit_code == 2
  })
}

test "a shutdown doesn't wait for an idle client" {
  with_relay(() => {
    expect send("a", "") == ""
    since = checkpoint()
    send_sigterm()
    expect since.exit_codes() == [0]
    expect checkpoint().at - since.at < 1000
  })
}
