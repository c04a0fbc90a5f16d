// The transfers that the relay has accepted, and the schedule that keeps their promises. A transfer
// outlives its connections, so that its ends can dial in again and resume.
import shared_state { Table, Tx, Visitor }
import ./parties { Scanner }
import ./protocol { Cause, Notice, Offset, Route, Terms }
import ./schedules { Schedule }
import ./seconds { Second }
import ./spans { Job, Shares }
import ./timetable { Timetable }

pub const max_open_transfers = 200
pub const max_remembered_arrivals = 1_000

pub type Standing = promised | lost(Cause)

pub data Transfer { job: Job, size: Offset, confirmed: Offset, standing: Standing = :promised }

pub fn Transfer.terms(self) -> Terms { Terms { size: @size, deadline: @job.deadline } }

pub type Ledger {
  pub readonly schedule: Frozen<Schedule>,  // This is large, and most changes leave it alone.
  pub readonly transfers: Table<Route, Transfer> = Table(),
  pub readonly arrived: Table<Route, Transfer> = Table(),  // for an end that missed its DONE
  last_serial: Int = 0,
}

pub fn Ledger.new(take timetable: Timetable, start: Second) -> Ledger {
  Ledger { schedule: Frozen.of(Schedule(Frozen.of(timetable), start)) }
}

pub fn Ledger.visit_tables(edit self, edit visitor: Visitor) {
  @transfers.visit(edit visitor)
  @arrived.visit(edit visitor)
}

pub fn Ledger.job_of(self, route: Route) -> Job { @transfers.at(route).job }

// ## One transfer

// Accepts a new transfer, or returns what to tell its ends instead.
pub fn Ledger.admit(
  edit self,
  route: Route,
  terms: Terms,
  has: Offset,
  scanner: Scanner,
) -> Notice? {
  if @transfers.size() >= max_open_transfers { return :error(:full) }

  job = Job { serial: @last_serial + 1, scanner, deadline: terms.deadline }
  need: Size = terms.size - has
  if not @schedule.edit_value(schedule => schedule.admit(job, need)) {
    return :refused(@schedule.plan.earliest_deadline(job, need))
  }

  @last_serial = job.serial
  @arrived.remove(route)
  @transfers.put(route, Transfer { job, size: terms.size, confirmed: has })
  none
}

// Takes up a transfer that was saved, and keeps its promise if that still fits. Call this in the
// order of their serials.
pub fn Ledger.restore(edit self, route: Route, take transfer: Transfer) {
  job = transfer.job
  @last_serial = job.serial
  if transfer.confirmed == transfer.size { return @arrived.put(route, transfer) }

  need: Size = transfer.size - transfer.confirmed
  var standing = transfer.standing
  if standing is :promised and not @schedule.edit_value(schedule => schedule.admit(job, need)) {
    Log.line("{route} lost its promise: outage")
    standing = :lost(:outage)
  }

  @schedule.edit_value(schedule => schedule.set_need(job, need))
  @transfers.put(route, Transfer { ..transfer, standing })
}

// The receiver has the transfer's first `total` bytes, and there are more to come.
pub fn Ledger.confirm(edit self, route: Route, total: Offset) {
  @transfers.at_to_edit(route).confirmed = total
}

// Plans again for all of the bytes that aren't confirmed. Returns whether that cost the promise.
pub fn Ledger.rewind(edit self, edit tx: Tx, route: Route, cause: Cause) -> Bool {
  Transfer { job, size, confirmed, standing } = copy @transfers.at(route)
  need: Size = size - confirmed
  if @schedule.needs.of(job) == need { return false }

  @schedule.edit_value(schedule => schedule.set_need(job, need))
  is_lost = standing is :promised and not @schedule.promised.has(job)
  if is_lost { mark_lost(edit @transfers, edit tx, route, cause) }
  is_lost
}

// The receiver has every byte.
pub fn Ledger.finish(edit self, route: Route) {
  if @arrived.size() >= max_remembered_arrivals {
    routes = @arrived.keys()
    oldest = routes.min_by(it => @arrived.at(it).job.serial) else panic("the limit isn't zero")
    @arrived.remove(oldest)
  }

  transfer = copy @transfers.at(route)
  @forget(route)

  // A new serial puts it after those that finished before it, whenever they were accepted.
  @last_serial += 1
  job = Job { ..transfer.job, serial: @last_serial }
  @arrived.put(route, Transfer { ..transfer, job, confirmed: transfer.size })
}

pub fn Ledger.forget(edit self, route: Route) {
  job = @job_of(route)
  @schedule.edit_value(schedule => schedule.remove(job))
  @transfers.remove(route)
}

pub fn Ledger.forget_arrival(edit self, route: Route) { @arrived.remove(route) }

// ## All of the transfers

// Like `Schedule.replan`. Returns the transfers that have just lost their promises.
pub fn Ledger.replan(
  edit self,
  edit tx: Tx,
  take timetable: Frozen<Timetable>,
  start: Second,
  returned: Shares,
  cause: Cause,
) -> List<Route> {
  @schedule.edit_value(schedule => schedule.replan(timetable, start, returned))
  mark_withdrawn(edit @transfers, edit tx, @schedule.promised, cause)
}

// Like `Schedule.grant_second`. Also returns the transfers that have just lost their promises.
pub fn Ledger.grant_second(
  edit self,
  edit tx: Tx,
  ready: Set<Job>,
  cause: Cause,
) -> (Shares, List<Route>) {
  grants = @schedule.edit_value(schedule => schedule.grant_second(ready))
  (grants, mark_withdrawn(edit @transfers, edit tx, @schedule.promised, cause))
}

// Marks the transfers whose promises the schedule has withdrawn, and returns them.
fn mark_withdrawn(
  edit transfers: Table<Route, Transfer>,
  edit tx: Tx,
  promised: Set<Job>,
  cause: Cause,
) -> List<Route> {
  lost = transfers.keys().filter(route => {
    transfers.at(route).standing is :promised and not promised.has(transfers.at(route).job)
  })

  for route in lost { mark_lost(edit transfers, edit tx, route, cause) }
  lost
}

fn mark_lost(edit transfers: Table<Route, Transfer>, edit tx: Tx, route: Route, cause: Cause) {
  transfers.at_to_edit(route).standing = :lost(cause)
  tx.log_after_commit("{route} lost its promise: {cause}")
}
