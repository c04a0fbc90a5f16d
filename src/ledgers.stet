// The transfers that the relay has accepted, and the schedule that keeps their promises. A transfer
// outlives its connections, so that its ends can dial in again and resume.
import shared_state { Table, Visitor }
import ./parties { Name, Scanner }
import ./protocol { Cause, Notice, Offset, Route, Standing, Terms, TransferKey }
import ./schedules { Schedule }
import ./seconds { Second }
import ./spans { Job, Shares }
import ./tables
import ./timetable { Timetable }

pub const max_open_transfers = 200
pub const max_bookings = 50  // of those, by one party
pub const max_remembered_arrivals = 1_000
pub const max_remembered_cancels = 1_000
const max_earlier_deadlines = 9  // so that a cancel covers ten

// These rise in the order in which snapshots are taken. What can't be told until it's on the disk
// has the number of the first snapshot to hold it.
pub type SnapshotNumber = Int

pub data Transfer {
  job: Job,
  size: Offset,
  confirmed: Offset,
  standing: Standing = :promised,
  booked_by: Name? = none,
  earlier_deadlines: List<Second> = [],  // the others that it had before its moves, latest first
  first_snapshot: SnapshotNumber = 0,    // An earlier one would hold too little time for it.
}

pub fn Transfer.terms(self) -> Terms { Terms { size: @size, deadline: @job.deadline } }

// The deadlines that a cancel covers, since an end may have missed a move.
pub fn Transfer.deadlines(self) -> List<Second> { [@job.deadline] + @earlier_deadlines }

pub fn Transfer.booked_start(self) -> Second? {
  if @booked_by is none { none } else { @job.start }
}

// What an end or a repeated booking is told of its promise.
pub fn Transfer.notice(self) -> Notice {
  match @standing {
    :promised => :promised(@job.deadline)
    :lost(cause) => :lost(cause)
  }
}

// These rise in the order in which transfers finish.
pub type ArrivalNumber = Int

// A transfer that has finished.
pub data Arrival {
  number: ArrivalNumber,
  first_snapshot: SnapshotNumber = 0,  // An earlier one would miss it.
}

// The latest transfers to finish, for an end that missed its DONE.
pub type Arrivals = Table<TransferKey, Arrival>

// These rise by one with each cancel.
pub type CancelNumber = Int

// The latest transfers to be canceled. Each is there once for each of its deadlines.
pub type Cancels = Map<TransferKey, CancelNumber>

pub type Ledger {
  pub readonly schedule: Frozen<Schedule>,  // This is large, and most changes leave it alone.
  pub readonly transfers: Table<Route, Transfer> = Table(),
  pub readonly arrived: Arrivals = Table(),
  pub readonly cancels: Frozen<Cancels>,
  pub readonly on_trial: Set<Job> = Set(),  // These have been cut, and haven't kept up since.
  pub readonly next_snapshot: SnapshotNumber,
  last_serial: Int = 0,
  last_arrival: ArrivalNumber = 0,
}
  // **Standing.** A transfer stands as promised exactly when the schedule holds time for it.
  claim every route: Route {
    if @transfers.get(route) is some(transfer) {
      (transfer.standing is :promised) == @schedule.promised.has(transfer.job)
    }
  }
  // No two transfers share a job, and no time is held for a transfer that's gone.
  claim every route: Route {
    every other: Route {
      if @transfers.get(route) is some(mine) and @transfers.get(other) is some(theirs) {
        route == other or mine.job != theirs.job
      }
    }
  }
  claim every job: Job {
    if @schedule.promised.has(job) or @schedule.needs.of(job) > 0 {
      any route: Route { @transfers.get(route)?.job == job }
    }
  }
  claim every route: Route {
    if @transfers.get(route) is some(transfer) {
      transfer.job.serial <= @last_serial and transfer.confirmed < transfer.size
    }
  }
  // **Arrivals.** No transfer is open on the terms of one that's remembered as done.
  claim every route: Route {
    if @transfers.get(route) is some(transfer) { not @arrived.has((route, transfer.terms())) }
  }
  // **Cancels.** No transfer is open while a cancel of it is remembered.
  claim every route: Route {
    if @transfers.get(route) is some(transfer) { not @cancels.has((route, transfer.terms())) }
  }
  // **Snapshots.** Only taking one uses up its number.
  claim every method except [number_snapshot] { @next_snapshot == old @next_snapshot }

// How many bytes the transfer on this route has yet to be granted.
pub spec fn Ledger.need_of(self, route: Route) -> Int {
  if @transfers.get(route) is some(transfer) { @schedule.needs.of(transfer.job) } else { 0 }
}

pub spec fn Ledger.has_the_time_of(self, before: Ledger) -> Bool {
  @schedule.plan.start() == before.schedule.plan.start()
    and identical(@schedule.plan.timetable, before.schedule.plan.timetable)
}

// Whether the same transfers are open, with the same progress, whatever their standings.
pub spec fn Ledger.has_the_transfers_of(self, before: Ledger) -> Bool {
  every route: Route {
    if before.transfers.get(route) is some(was) {
      @transfers.get(route) is some(transfer)
        and transfer == Transfer { ..was, standing: transfer.standing }
    } else {
      not @transfers.has(route)
    }
  }
}

// Whether every other transfer has the standing, the progress and the need that it had.
pub spec fn Ledger.leaves_others_as_in(self, before: Ledger, route: Route) -> Bool {
  @has_the_time_of(before) and every other: Route {
    other == route
      or (@transfers.get(other) == before.transfers.get(other)
        and @need_of(other) == before.need_of(other))
  }
}

// Whether each transfer that had lost its promise, and is still open, is lost for the same cause.
pub spec fn Ledger.keeps_the_losses_of(self, before: Ledger) -> Bool {
  every route: Route {
    if before.transfers.get(route) is some(was) and @transfers.get(route) is some(transfer) {
      was.standing is :promised or transfer.standing == was.standing
    }
  }
}

// Whether each transfer that's still open has the times, the age and the booker that it had.
pub spec fn Ledger.keeps_the_bookings_of(self, before: Ledger) -> Bool {
  every route: Route {
    if before.transfers.get(route) is some(was) and @transfers.get(route) is some(transfer) {
      transfer.job == was.job
        and transfer.booked_by == was.booked_by
        and transfer.earlier_deadlines == was.earlier_deadlines
    }
  }
}

// Whether this arrival is still remembered, if it was, unless it was the oldest of a full list.
pub spec fn keeps_arrival(after: Arrivals, before: Arrivals, key: TransferKey) -> Bool {
  was = before.get(key) else return true
  after.has(key)
    or (before.size() >= max_remembered_arrivals and every other: TransferKey {
      if before.get(other) is some(arrival) { was.number <= arrival.number }
    })
}

pub spec fn Ledger.keeps_the_arrivals_of(self, before: Ledger) -> Bool {
  every key: TransferKey { keeps_arrival(@arrived, before.arrived, key) }
}

pub spec fn Ledger.differs_only_in_trials(self, before: Ledger) -> Bool {
  identical(self, Ledger { ..before, on_trial: @on_trial })
}

// Whether the transfers are as they were, except that just the `promised` ones stand as promised.
// Any that has just lost its promise has this cause.
spec fn have_new_standings(
  after: Table<Route, Transfer>,
  before: Table<Route, Transfer>,
  promised: Set<Job>,
  cause: Cause,
) -> Bool {
  every route: Route {
    if before.get(route) is some(was) {
      after.get(route) is some(transfer)
        and transfer == Transfer { ..was, standing: transfer.standing }
        and (transfer.standing is :promised) == promised.has(was.job)
        and (promised.has(was.job)
          or transfer.standing
            == (if was.standing is :promised { :lost(cause) } else { was.standing }))
    } else {
      not after.has(route)
    }
  }
}

pub fn Ledger.new(
  take timetable: Timetable,
  start: Second,
  take cancels: Frozen<Cancels> = Frozen.of(Map()),
  last_snapshot: SnapshotNumber = 0,
) -> Ledger {
  claim identical(result.cancels, cancels)
  claim every route: Route { not result.transfers.has(route) }

  schedule = Frozen.of(Schedule(Frozen.of(timetable), start))
  Ledger { schedule, cancels, next_snapshot: last_snapshot + 1 }
}

pub fn Ledger.visit_tables(edit self, edit visitor: Visitor) {
  claim identical(@schedule, old @schedule)
  claim every route: Route { @transfers.get(route) == (old @transfers).get(route) }

  @transfers.visit(edit visitor)
  @arrived.visit(edit visitor)
}

pub fn Ledger.job_of(self, route: Route) -> Job { @transfers.at(route).job }

pub fn Ledger.is_canceled(self, route: Route, terms: Terms) -> Bool { @cancels.has((route, terms)) }

pub fn Ledger.has_arrived(self, route: Route, terms: Terms) -> Bool { @arrived.has((route, terms)) }

// Returns why an open transfer has lost its promise, if that's one of those that were `held`.
pub fn Ledger.loss_since(self, held: Set<Job>, route: Route) -> Cause? {
  Transfer { job, standing, .. } = @transfers.at(route)
  if standing is :lost(cause) and held.has(job) { cause } else { none }
}

pub fn Ledger.count_bookings(self, party: Name) -> Int {
  @transfers.count((_, transfer) => transfer.booked_by == party)
}

// Returns the number for a snapshot of the ledger as it is now.
pub fn Ledger.number_snapshot(edit self) -> SnapshotNumber {
  claim result == old @next_snapshot
  claim identical(self, Ledger { ..old self, next_snapshot: result + 1 })

  @next_snapshot += 1
  @next_snapshot - 1
}

// ## One transfer

// Accepts a new transfer, or returns what to tell its ends instead.
pub fn Ledger.admit(
  edit self,
  route: Route,
  terms: Terms,
  has: Offset,
  scanner: Scanner,
  start: Second = 0,
  booked_by: Name? = none,
) -> Notice? {
  require not @transfers.has(route) and has < terms.size
  proved require not @is_canceled(route, terms) and not @has_arrived(route, terms)
  claim @leaves_others_as_in(old self, route)
  claim match result {
    none => @transfers.get(route) is some(transfer)
      and transfer.terms() == terms
      and transfer.job.scanner == scanner
      and transfer.job.start == start
      and transfer.booked_by == booked_by
      and transfer.confirmed == has
      and transfer.standing is :promised
      and transfer.first_snapshot == @next_snapshot
      and @need_of(route) == terms.size - has
    some(:refused(_)) => not @transfers.has(route)
      and @schedule.has_no_time_for(
        Job { serial: @last_serial + 1, scanner, start, deadline: terms.deadline },
        terms.size - has,
      )
    some(notice) => not @transfers.has(route)
      and notice == :error(:full)
      and @transfers.size() >= max_open_transfers
  }

  if @transfers.size() >= max_open_transfers { return :error(:full) }

  job = Job { serial: @last_serial + 1, scanner, start, deadline: terms.deadline }
  need: Size = terms.size - has
  if not @schedule.edit_value(schedule => schedule.admit(job, need)) {
    return :refused(@schedule.plan.earliest_deadline(job, need))
  }

  @last_serial = job.serial
  @transfers.put(route, Transfer {
    job,
    size: terms.size,
    confirmed: has,
    booked_by,
    first_snapshot: @next_snapshot,
  })

  none
}

// Gives an open transfer a new promise for these times, or returns the refusal. Its own old time
// counts as free.
pub fn Ledger.move(edit self, route: Route, start: Second, deadline: Second) -> Notice? {
  proved require @transfers.get(route) is some(transfer)
    and not @is_canceled(route, Terms { size: transfer.size, deadline })
    and not @has_arrived(route, Terms { size: transfer.size, deadline })

  spec before = (old @transfers).at(route)
  spec moved = Job { serial: old @last_serial + 1, scanner: before.job.scanner, start, deadline }
  claim @leaves_others_as_in(old self, route) and @need_of(route) == (old self).need_of(route)
  claim match result {
    none => @transfers.get(route) is some(transfer)
      and transfer == Transfer {
        ..before,
        job: moved,
        standing: :promised,
        earlier_deadlines: transfer.earlier_deadlines,
        first_snapshot: @next_snapshot,
      }
    some(:refused(_)) =>
      identical(self, old self) and @schedule.has_no_time_to_move(before.job, moved)
    some(_) => false
  }

  was = copy @transfers.at(route)
  job = Job { serial: @last_serial + 1, scanner: was.job.scanner, start, deadline }
  need = @schedule.needs.of(was.job)
  var draft = @schedule
  draft.edit_value(schedule => schedule.remove(was.job))
  if not draft.edit_value(schedule => schedule.admit(job, need)) {
    return :refused(draft.plan.earliest_deadline(job, need))
  }

  @schedule = draft
  @last_serial = job.serial
  if @on_trial.swap_remove(was.job) { @on_trial.add(job) }
  var earlier_deadlines = was.deadlines().filter(it => it != deadline)
  earlier_deadlines.truncate(max_earlier_deadlines)
  @transfers.put(route, Transfer {
    ..was,
    job,
    standing: :promised,
    earlier_deadlines,
    first_snapshot: @next_snapshot,
  })

  none
}

// Takes up an open transfer that was saved, and keeps its promise if there's time for `need` bytes.
// Call this in the order of their serials.
pub fn Ledger.restore(edit self, route: Route, take transfer: Transfer, need: Size) {
  require transfer.job.serial > @last_serial
    and transfer.confirmed < transfer.size
    and not @transfers.has(route)
    and not @has_arrived(route, transfer.terms())
    and not @is_canceled(route, transfer.terms())
  claim @leaves_others_as_in(old self, route)
  claim @transfers.get(route) is some(restored)
    and restored == Transfer { ..transfer, standing: restored.standing }
    and @need_of(route) == need
    and (restored.standing == transfer.standing
      or (old @schedule).has_no_time_for(transfer.job, need))

  job = transfer.job
  @last_serial = job.serial
  var standing = transfer.standing
  if standing is :promised and not @schedule.edit_value(schedule => schedule.admit(job, need)) {
    standing = :lost(:outage)
  }

  @schedule.edit_value(schedule => schedule.set_need(job, need))
  @transfers.put(route, Transfer { ..transfer, standing })
}

// Call this once the open transfers have been restored.
pub fn Ledger.restore_arrival(edit self, route: Route, terms: Terms, number: ArrivalNumber) {
  require @transfers.get(route)?.terms() != terms
  claim identical(@schedule, old @schedule) and identical(@transfers, old @transfers)

  @last_arrival = max(@last_arrival, number)
  @arrived.put((route, terms), Arrival { number })
}

// The receiver has the transfer's first `total` bytes, and there are more to come. If that's fewer
// than it had confirmed, the transfer needs more time than has been saved for it.
pub fn Ledger.confirm(edit self, route: Route, total: Offset) {
  require total < @transfers.at(route).size
  spec before = (old @transfers).at(route)
  claim @leaves_others_as_in(old self, route) and @need_of(route) == (old self).need_of(route)
  claim @transfers.get(route) == Transfer {
    ..before,
    confirmed: total,
    first_snapshot: if total < before.confirmed { @next_snapshot } else { before.first_snapshot },
  }

  edit transfer = @transfers.at_to_edit(route)
  if total < transfer.confirmed { transfer.first_snapshot = @next_snapshot }
  transfer.confirmed = total
}

// An end that asked for this route on these terms has been cut. Its transfer may be gone by now.
pub fn Ledger.begin_trial(edit self, route: Route, terms: Terms) {
  claim @differs_only_in_trials(old self)

  if @transfers.get(route)?.terms() == terms { @on_trial.add(@job_of(route)) }
}

pub fn Ledger.end_trial(edit self, route: Route) {
  claim @differs_only_in_trials(old self)

  @on_trial.swap_remove(@job_of(route))
}

// Plans again for all of the bytes that aren't confirmed. Returns whether that cost the promise.
pub fn Ledger.rewind(edit self, route: Route, cause: Cause) -> Bool {
  spec before = (old @transfers).at(route)
  claim @leaves_others_as_in(old self, route) and @need_of(route) == before.size - before.confirmed
  claim if (old self).need_of(route) == before.size - before.confirmed { not result }
  claim if result {
    before.standing is :promised
      and @transfers.get(route) == Transfer { ..before, standing: :lost(cause) }
      and (old @schedule).has_no_time_for(before.job, @need_of(route))
  } else {
    @transfers.get(route) == before
  }

  Transfer { job, size, confirmed, standing, .. } = copy @transfers.at(route)
  need: Size = size - confirmed
  if @schedule.needs.of(job) == need { return false }

  @schedule.edit_value(schedule => schedule.set_need(job, need))
  is_lost = standing is :promised and not @schedule.promised.has(job)
  if is_lost { @transfers.at_to_edit(route).standing = :lost(cause) }
  is_lost
}

// The receiver has every byte. The transfer needn't be open, since it may have had nothing to move.
pub fn Ledger.finish(edit self, route: Route, terms: Terms) {
  claim @leaves_others_as_in(old self, route) and not @transfers.has(route)
  claim @arrived.get((route, terms))?.first_snapshot == @next_snapshot
  claim @keeps_the_arrivals_of(old self)

  if @transfers.has(route) { @forget(route) }
  if @arrived.size() >= max_remembered_arrivals {
    keys = tables.keys(@arrived)
    oldest = keys.min_by(key => @arrived.at(key).number) else panic("the limit isn't zero")
    @arrived.remove(oldest)
  }

  @last_arrival += 1
  @arrived.put((route, terms), Arrival { number: @last_arrival, first_snapshot: @next_snapshot })
}

pub fn Ledger.forget(edit self, route: Route) {
  claim @leaves_others_as_in(old self, route) and not @transfers.has(route)

  job = @job_of(route)
  @schedule.edit_value(schedule => schedule.remove(job))
  @on_trial.swap_remove(job)
  @transfers.remove(route)
}

pub fn Ledger.remember_cancel(edit self, route: Route, transfer: Transfer) {
  require not @transfers.has(route)
  claim identical(self, Ledger { ..old self, cancels: @cancels })
  claim adds_cancel(@cancels, old @cancels, route, transfer)

  number = (@cancels.values().max() else 0) + 1
  keys = transfer.deadlines().map(deadline => (route, Terms { size: transfer.size, deadline }))
  @cancels.edit_value(cancels => {
    cancels.retain((_, earlier) => number - earlier < max_remembered_cancels)
    spec retained = cancels
    for at, key in keys {
      invariant every it: TransferKey {
        cancels.get(it) == if keys[..at].has(it) { some(number) } else { retained.get(it) }
      }

      cancels[key] = number
    }
  })
}

// Whether this transfer is the newest cancel, under each of its deadlines, and just those that are
// too many cancels ago are forgotten.
pub spec fn adds_cancel(after: Cancels, before: Cancels, route: Route, transfer: Transfer) -> Bool {
  newest = (before.values().max() else 0) + 1
  every key: TransferKey {
    (its_route, Terms { size, deadline }) = key
    is_its_own = its_route == route
      and size == transfer.size
      and (deadline == transfer.job.deadline or transfer.earlier_deadlines.has(deadline))
    if is_its_own {
      after.get(key) == newest
    } else if before.get(key) is some(number) and newest - number < max_remembered_cancels {
      after.get(key) == number
    } else {
      not after.has(key)
    }
  }
}

pub fn Ledger.forget_arrival(edit self, route: Route, terms: Terms) {
  claim identical(@schedule, old @schedule) and identical(@transfers, old @transfers)
  claim every key: TransferKey {
    @arrived.has(key) == (key != (route, terms) and (old @arrived).has(key))
  }

  @arrived.remove((route, terms))
}

// ## All of the transfers

// Like `Schedule.replan`.
pub fn Ledger.replan(
  edit self,
  take timetable: Frozen<Timetable>,
  start: Second,
  returned: Shares,
  cause: Cause,
) {
  proved require every job: Job {
    if returned.of(job) > 0 {
      any route: Route { @transfers.get(route)?.job == job }
    }
  }

  claim identical(@schedule.plan.timetable, timetable) and @schedule.plan.start() == start
  claim have_new_standings(@transfers, old @transfers, @schedule.promised, cause)
  claim every job in @schedule.promised { (old @schedule).promised.has(job) }
  claim every job: Job {
    @schedule.needs.of(job) == (old @schedule).needs.of(job) + returned.of(job)
  }

  claim every job in (old @schedule).promised {
    @schedule.promised.has(job)
      or schedules.is_crowded_out_by_older(
        job, @schedule.promised, @schedule.needs, timetable, start,
      )
  }

  @schedule.edit_value(schedule => schedule.replan(timetable, start, returned))
  update_standings(edit @transfers, @schedule.promised, cause)
}

// Like `Schedule.reinstate`.
pub fn Ledger.reinstate(edit self, held: Set<Job>, cause: Cause) {
  claim @has_the_time_of(old self) and @has_the_transfers_of(old self)
  claim identical(@schedule.needs, old @schedule.needs)
  claim have_new_standings(@transfers, old @transfers, @schedule.promised, cause)
  claim every job in @schedule.promised { (old @schedule).promised.has(job) or held.has(job) }

  @schedule.edit_value(schedule => schedule.reinstate(held))
  update_standings(edit @transfers, @schedule.promised, cause)
}

// Like `Schedule.grant_second`.
pub fn Ledger.grant_second(edit self, ready: Set<Job>, held: Set<Job>, cause: Cause) -> Shares {
  spec second = old @schedule.plan.start()
  spec timetable = old @schedule.plan.timetable
  claim @schedule.plan.start() == second + 1 and identical(@schedule.plan.timetable, timetable)
  claim have_new_standings(@transfers, old @transfers, @schedule.promised, cause)
  claim every job in @schedule.promised { (old @schedule).promised.has(job) or held.has(job) }
  claim every job in (old @schedule).promised {
    if ready.has(job) or job.is_still_ahead(second) { @schedule.promised.has(job) }
  }

  claim timetable.can_carry(second, result.total)
  claim every job: Job {
    @schedule.needs.of(job) == (old @schedule).needs.of(job) - result.of(job)
      and (result.of(job) == 0
        or (ready.has(job)
          and job.start <= second
          and not timetable.is_closed(job.scanner, second)))
  }

  claim every job in ready {
    if @schedule.needs.of(job) > 0
        and job.start <= second
        and not timetable.is_closed(job.scanner, second) {
      result.total >= timetable.rate_at(second)
    }
  }

  grants = @schedule.edit_value(schedule => schedule.grant_second(ready, held, @on_trial))
  update_standings(edit @transfers, @schedule.promised, cause)
  grants
}

fn update_standings(edit transfers: Table<Route, Transfer>, promised: Set<Job>, cause: Cause) {
  claim have_new_standings(transfers, old transfers, promised, cause)

  changed = tables.keys_where(transfers, (_, transfer) => {
    (transfer.standing is :promised) != promised.has(transfer.job)
  })

  for at, route in changed {
    invariant every it: Route {
      if changed[..at].has(it) {
        (old transfers).get(it) is some(was)
          and transfers.get(it)
            == Transfer { ..was, standing: standing_of(was.job, promised, cause) }
      } else {
        transfers.get(it) == (old transfers).get(it)
      }
    }

    edit transfer = transfers.at_to_edit(route)
    transfer.standing = standing_of(transfer.job, promised, cause)
  }
}

fn standing_of(job: Job, promised: Set<Job>, cause: Cause) -> Standing {
  if promised.has(job) { :promised } else { :lost(cause) }
}
