// Keeps a copy of the relay's transfers in the store. The relay itself runs from memory, so that
// transfers go on while the disk is full.
import semaphore { Semaphore }
import shared_state
import tasks
import server/rules
import server/saved_state
import server/store
import ./ledgers { ArrivalNumber, CancelNumber, SnapshotNumber }
import ./protocol { Route, Terms, TransferKey }
import ./relay { Record, Shared, Snapshot }
import ./seconds { Second }

// Progress is saved this far into each second, so that the save doesn't hold up that second's GOs.
const progress_delay = 100ms

pub type State {
  snapshot_number: SnapshotNumber = 0,
  next_second: Second = 0,
  records: store.Table<Route, Record> = store.Table(),
  arrivals: store.Table<TransferKey, ArrivalNumber> = store.Table(),
  cancels: store.Table<TransferKey, CancelNumber> = store.Table(),
}

pub State is store.Tables

pub const database = saved_state.Database<State>.new()

pub State is saved_state.Stored {
  fn rules(before: State, after: State, edit tx: saved_state.Tx) {
    is_in_order = after.snapshot_number >= before.snapshot_number
    tx.guard_rule("a snapshot never replaces a later one", is_in_order)
  }
}

fn State.snapshot(self) -> Snapshot {
  Snapshot {
    number: @snapshot_number,
    next_second: @next_second,
    records: @records.all().to_map(),
    arrivals: @arrivals.all().to_map(),
    cancels: Frozen.of(@cancels.all().to_map()),
  }
}

// Whether it holds this snapshot, or a later one.
fn State.covers(self, number: SnapshotNumber) -> Bool { @snapshot_number >= number }

fn State.update(edit self, snapshot: Snapshot) {
  // Two saves that overlap may run in either order.
  if snapshot.number < @snapshot_number { return }

  @snapshot_number = snapshot.number
  @next_second = snapshot.next_second
  match_rows(edit @records, snapshot.records)
  match_rows(edit @arrivals, snapshot.arrivals)

  // There can be ten rows for each cancel, and none changes unless there's a newer cancel.
  if @cancels.all().values().max() != snapshot.cancels.values().max() {
    match_rows(edit @cancels, snapshot.cancels)
  }
}

// Leaves alone the rows that are already right, since each one that's put is written to the disk.
fn match_rows<K: store.SavedKey + Key, V: Copy + Owned + Equal>(
  edit saved: store.Table<K, V>,
  rows: Map<K, V>,
) {
  for key in saved.all().keys() {
    if not rows.has(key) { saved.remove(key) }
  }

  for key, row in rows {
    if saved.get(key) != row { saved.put(key, row) }
  }
}

pub fn last_saved() -> Snapshot { database.state().snapshot() }

fn take_snapshot(is_last: Bool = false) -> Snapshot {
  shared_state.change(Shared, (state, _) => state.snapshot(is_last))
}

fn write(snapshot: Snapshot) {
  database.change(rules.no_caller(), (state, _) => state.update(snapshot))
}

// Returns once everything that the relay has done so far is on disk.
pub fn save() { write(take_snapshot()) }

// Returns once the latest promise on this route is on disk.
pub fn save_transfer(route: Route) {
  save_up_to(shared_state.read(Shared, state => state.first_snapshot_of(route)))
}

pub shared port ArrivalSaves = Semaphore

// Hundreds of transfers can finish in one second, and a snapshot for each end would hold up the
// others. So they take turns, and most find that the save before theirs has covered them.
pub fn save_arrival(route: Route, terms: Terms) {
  needed = shared_state.read(Shared, state => state.first_snapshot_of_arrival(route, terms))
  if is_on_disk(needed) { return }  // It needn't wait for a turn behind later arrivals.
  semaphore.with_permit(ArrivalSaves, () => save_up_to(needed))
}

// There's no number if the relay has since forgotten the transfer or the arrival.
fn is_on_disk(needed: SnapshotNumber?) -> Bool {
  needed is some(number) and database.state().covers(number)
}

// Returns once a snapshot with at least this number is on disk. Without one, it saves everything.
fn save_up_to(needed: SnapshotNumber?) {
  if is_on_disk(needed) { return }
  number = needed else return save()

  // If the other end's save is under way, this changes nothing, and only waits for that one.
  snapshot = take_snapshot()
  database.change(rules.no_caller(), (state, _) => {
    if not state.covers(number) { state.update(snapshot) }
  })
}

// A failure here is only logged, since the next save makes up for it. The passing of time alone
// isn't written.
pub fn save_progress(is_last: Bool = false) {
  saved = last_saved()
  snapshot = take_snapshot(is_last)
  if Snapshot { ..snapshot, number: saved.number, next_second: saved.next_second } == saved {
    return
  }

  write(snapshot) catch e { Log.line("can't save the transfers' progress: {e}") }
}

// A restart can do without one second's save, and takes any more for an outage. So none is skipped.
pub fn keep_saving_progress() {
  loop {
    save_progress()
    if tasks.sleep(min(seconds.time_until(seconds.now() + 1), 1s) + progress_delay) is not :woke {
      return
    }
  }
}
