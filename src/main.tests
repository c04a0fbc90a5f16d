// Runs the real main on a simulated network, disk and clock, for these tests and those in scenes/.
import server/scenarios {
  checkpoint, close, kill, power_loss, reload_config, send_sigterm, set_disk_fault, start,
}
import ./clients { ask, at, booking, move, pair, run, send, set_clock, token, try_dial, wait_until }

with scenarios

const arguments = "--listen 127.0.0.1:8090 --timetable timetable"

pub const scanners: [Str] = ["ct", "mri", "pet"]

// ## Running the relay

// The setting SCANNERS or ENGINEERS, with these parties in it.
pub fn roster(setting: Str, parties: [Str]) -> Text {
  "{setting}={parties.map(party => "{party}:{token(party)}").join(",")}"
}

fn with_files(timetable: Str, scenario: fn()) {
  files: List<(Str, [u8])> = [("timetable", timetable.bytes)]
  rosters = [roster("SCANNERS", scanners), roster("ENGINEERS", ["ann", "bo"])]
  scenarios.run(
    main,
    autostart: false,
    settings: [rosters[0][..], rosters[1][..]],
    files: files,
    scenario,
  )
}

// The link carries 100 bytes a second, unless `entries` says otherwise. The scenario begins at
// second 0, so second 1 is the first in which anything can move.
pub fn with_relay(entries: Str = "", scenario: fn()) {
  with_files("capacity 100\n{entries}", () => {
    set_clock(-5)
    start(arguments.words().map(word => copy word))
    wait_until(0)
    scenario()
  })
}

pub fn thin_link() -> Text { "capacity 50000 {at(0)} {at(3600)}" }

pub fn with_thin_link(entries: Str = "", scenario: fn()) {
  with_relay("{thin_link()}\n{entries}", scenario)
}

pub fn change_timetable(entries: Str) {
  reload_config([("timetable", "capacity 100\n{entries}".bytes)])
}

pub type Stop = shutdown | crash | power_failure

pub fn stop(how: Stop) {
  match how {
    :shutdown => send_sigterm()
    :crash => kill()
    :power_failure => power_loss()
  }
}

// Starts the relay on the same data, with a disk that works, and with any new settings.
pub fn start_again(settings: [Text] = []) {
  set_disk_fault(:ok)
  start(settings)
}

pub fn restart(how: Stop, settings: [Text] = []) {
  stop(how)
  start_again(settings)
}

// ## ann's patch

// The scenario begins with ann's patch booked from second 100, with no time to spare.
pub fn with_booked_patch(scenario: fn()) {
  with_thin_link(() => {
    expect ask("ann", booking("ann ct patch", 500_000, 100, 111)) == "PROMISED {at(111)}"
    scenario()
  })
}

pub fn move_patch(start: Int, deadline: Int) -> Text { move("ann ct patch", start, deadline) }

pub fn listed_patch(start: Int, deadline: Int, rest: Str) -> Text {
  "TRANSFER ann ct patch 500000 {at(start)} {at(deadline)} 0 {rest}"
}

// Each end of ann's patch asks on a connection of its own, and is sent away at once.
pub fn expect_patch_is_canceled(deadline: Int) {
  terms = "patch 200000 {at(deadline)}"
  for (party, request) in [("ann", "SEND ct {terms}"), ("ct", "RECEIVE ann {terms} 0")] {
    expect try_dial(party, request, "late").bytes() == "OK {party}\nERR canceled\n"
    close("late")
  }
}

// ## Starting and stopping

test "nobody can be both a scanner and an engineer" {
  with_files("capacity 100", () => {
    engineer = each("ct:{token("other")}", "ann:{token("ct")}")
    expect scenarios.run_command("ENGINEERS={engineer} {arguments}").exit_code == 2
  })
}

test "the relay doesn't start with a bad timetable" {
  with_files("capacity 100\nsession cat {at(0)} {at(9)}", () => {
    outcome = scenarios.run_command(arguments)
    expect outcome.exit_code == 2 and outcome.stderr.contains("line 2: that name isn't in SCANNERS")
  })
}

test "a shutdown doesn't wait for idle clients or open transfers" {
  with_relay(() => {
    var ends = pair("ct", "ann", "log", 5000, 100)
    run(edit ends, 3)
    expect send("a", "") == ""
    since = checkpoint()
    stop(:shutdown)
    expect since.exit_codes() == [0]
    expect checkpoint().at - since.at < 1000
  })
}
