// relay --listen HOST:PORT --timetable FILE
//
// Relays maintenance transfers between scanners and engineers, and promises when each will finish.
// The settings SCANNERS and ENGINEERS list who may sign in. README.md has the protocol.
import cli
import net
import shared_state
import system
import tasks
import server/listener
import ./parties
import ./relay { Relay, Shared }
import ./seconds
import ./talk
import ./timetable_file

data Options is cli.Cli {
  listen: net.Address,  // where scanners and engineers connect
  timetable: cli.File,  // the scanners' sessions and the link's capacity
}

// Hands out the grants as each second begins.
fn pace() {
  loop {
    now = seconds.now()
    shared_state.change(Shared, (state, tx) => state.tick(edit tx, now))

    // The time until the next second is longer only if the clock has just been set back.
    if tasks.sleep(min(seconds.time_until(now + 1), 1s)) is not :woke { return }
  }
}

// The exit code is 2 for a bad option or setting, and 1 for any other failure.
fn main() {
  system.private_file_modes()  // so that this machine's other users can't read what it saves
  Options { listen: address, timetable: file } = cli.read<Options>("relay")
  directory = parties.from_settings()
  timetable = timetable_file.load(file.path(), directory.roster)
  with Shared = relay.share(Relay(timetable, seconds.now() + 1)) {
    has_listened = listener.serve(
      address.host,
      address.port,
      talk.options,
      port => Console.line("listening on {address.line_with_port(port)}"),
      connection => talk.handle_connection(edit connection, directory),
      talk.send_goodbye,
      background: pace,
    )
    if not has_listened { tasks.quit(1) }
  }
}
