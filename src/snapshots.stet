// What the relay has to remember across a restart. The plan isn't part of it, since that's worked
// out again from the promises.
part of relay

// An open transfer, unless it `is_arrival`.
pub data Record {
  serial: Int,
  terms: Terms,
  confirmed: Offset,
  standing: Standing,
  start: Second = 0,
  booked_by: Name? = none,
  earlier_deadlines: List<Second> = [],
  unconfirmed: Size = 0,  // granted, and not yet confirmed
  next_grant: Size = 0,   // planned for the snapshot's next second
}

pub data Snapshot {
  number: SnapshotNumber,
  next_second: Second = 0,  // the first that hadn't been granted
  records: Map<Route, Record>,
  arrivals: Map<TransferKey, ArrivalNumber> = Map(),
  cancels: Frozen<Cancels>,
}

fn Record.of(transfer: Transfer, needs: Shares, next_grants: Shares) -> Record {
  Transfer { job, size, confirmed, standing, booked_by, earlier_deadlines, .. } = transfer
  Record {
    serial: job.serial,
    terms: transfer.terms(),
    confirmed,
    standing,
    start: job.start,
    booked_by,
    earlier_deadlines,
    unconfirmed: size - confirmed - needs.of(job),
    next_grant: next_grants.of(job),
  }
}

// The number of the first snapshot that holds all of an open transfer's time.
pub fn Relay.first_snapshot_of(self, route: Route) -> SnapshotNumber? {
  @ledger.transfers.get(route)?.first_snapshot
}

pub fn Relay.first_snapshot_of_arrival(self, route: Route, terms: Terms) -> SnapshotNumber? {
  @ledger.arrived.get((route, terms))?.first_snapshot
}

// If it `is_last` before the relay stops, no more seconds will be granted.
pub fn Relay.snapshot(edit self, is_last: Bool = false) -> Snapshot {
  schedule = @ledger.schedule
  next_grants = if is_last { Shares.new() } else { schedule.plan.peek_second() }
  var records = Map<Route, Record>(), arrivals = Map<TransferKey, ArrivalNumber>()
  for route in @ledger.transfers.keys() {
    records[route] = Record.of(@ledger.transfers.at(route), schedule.needs, next_grants)
  }

  for key in @ledger.arrived.keys() { arrivals[key] = @ledger.arrived.at(key).number }
  next_second = schedule.plan.start()
  number = @ledger.number_snapshot()
  Snapshot { number, next_second, records, arrivals, cancels: @ledger.cancels }
}
