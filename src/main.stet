// relay --listen HOST:PORT --timetable FILE [--data DIR]
//
// Relays maintenance transfers between scanners and engineers, and promises when each will finish.
// The settings SCANNERS and ENGINEERS list who may sign in. README.md has the protocol.
import cli
import net
import semaphore { Semaphore }
import settings
import shared_state
import system
import tasks
import server/listener
import server/saved_state
import ./parties { Directory, Roster }
import ./quotas { Places, Quotas }
import ./relay { Relay, Shared }
import ./saving { ArrivalSaves, database }
import ./seconds
import ./talk
import ./timetable_file
import ./turns { Inquiries, Moves, NewTransfers, OpenTransfers }

// **The clock.** Each request for a promise is judged from the next whole second.
claim before Relay.join(state) inside shared_state.change { is_current(state) }
claim before Relay.book(state) inside shared_state.change { is_current(state) }
claim before Relay.move(state) inside shared_state.change { is_current(state) }

spec fn is_current(state: Relay) -> Bool { last seconds.now returned now and state.is_up_to(now) }

data Options is cli.Cli {
  listen: net.Address,  // where scanners and engineers connect
  timetable: cli.File,  // the scanners' sessions and the link's capacity
  data: cli.File?,      // the folder where promises are saved (data by default)
}

// Hands out the grants as each second begins.
fn pace() {
  loop {
    now = seconds.now()
    shared_state.change(Shared, (state, tx) => state.tick(edit tx, now))

    // The time until the next second is longer only if the clock has just been set back.
    if tasks.sleep(min(seconds.time_until(now + 1), 1s)) is not :woke { return }
  }
}

// Takes up edits to the timetable. A bad one is logged, and the last good timetable stays in force.
fn follow_timetable(path: Path, roster: Roster) {
  settings.on_reload(
    [path],
    1s,
    _ => Frozen.of(timetable_file.load(path, roster)),
    timetable => {
      shared_state.change(Shared, (state, tx) => state.change_timetable(edit tx, timetable))
    },
  )
}

fn serve(address: net.Address, directory: Directory, timetable_path: Path) {
  has_listened = listener.serve(
    address.host,
    address.port,
    talk.options,
    port => Console.line("listening on {address.line_with_port(port)}"),
    connection => talk.handle_connection(edit connection, directory),
    talk.send_goodbye,
    background: () => {
      _ = tasks.all(
        pace,
        saving.keep_saving_progress,
        () => follow_timetable(timetable_path, directory.roster),
      )
    },
  )
  if not has_listened { tasks.quit(1) }
  saving.save_progress(is_last: true)
}

// The exit code is 2 for a bad setting, 3 if the data is in use, 4 if it's damaged, and 1 for any
// other failure.
fn main() {
  system.private_file_modes()  // so that this machine's other users can't read what it saves
  options = cli.read<Options>("relay")
  directory = parties.from_settings()
  timetable_path = options.timetable.path()
  timetable = timetable_file.load(timetable_path, directory.roster)
  data: Path = options.data?.path() else "data"
  with saved_state.Store = database.open_in(data) {
    state = Relay.restore(saving.last_saved(), directory.roster, timetable, seconds.now() + 1)
    with Shared = relay.share(state),
        NewTransfers = Semaphore(1),
        OpenTransfers = Semaphore(1),
        Inquiries = Semaphore(1),
        Moves = Semaphore(1),
        ArrivalSaves = Semaphore(1),
        Places = Quotas() {
      database.upkeep().run(() => serve(options.listen, directory, timetable_path))
    }
  }
}
