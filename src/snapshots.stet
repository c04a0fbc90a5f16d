// What the relay has to remember across a restart. The plan isn't part of it, since that's worked
// out again from the promises.
part of relay

// An open transfer. Earlier versions also saved an arrival as one, with every byte confirmed.
pub data Record {
  serial: Int,
  terms: Terms,
  confirmed: Offset,
  standing: Standing,
  start: Second = 0,
  booked_by: Name? = none,
  earlier_deadlines: List<Second> = [],
  unconfirmed: Size = 0,  // granted, and not yet confirmed
  next_grant: Size = 0,   // planned for the snapshot's next second
}

pub data Snapshot {
  number: SnapshotNumber,
  next_second: Second = 0,  // the first that hadn't been granted
  records: Map<Route, Record>,
  arrivals: Map<TransferKey, ArrivalNumber> = Map(),
  cancels: Frozen<Cancels>,
}

fn Record.of(transfer: Transfer, needs: Shares, next_grants: Shares) -> Record {
  Transfer { job, size, confirmed, standing, booked_by, earlier_deadlines, .. } = transfer
  Record {
    serial: job.serial,
    terms: transfer.terms(),
    confirmed,
    standing,
    start: job.start,
    booked_by,
    earlier_deadlines,
    unconfirmed: size - confirmed - needs.of(job),
    next_grant: next_grants.of(job),
  }
}

fn Record.transfer(self, scanner: Scanner) -> Transfer {
  job = Job { serial: @serial, scanner, start: @start, deadline: @terms.deadline }
  Transfer {
    job,
    size: @terms.size,
    confirmed: @confirmed,
    standing: @standing,
    booked_by: @booked_by,
    earlier_deadlines: @earlier_deadlines,
  }
}

// The number of the first snapshot that holds all of an open transfer's time.
pub fn Relay.first_snapshot_of(self, route: Route) -> SnapshotNumber? {
  @ledger.transfers.get(route)?.first_snapshot
}

pub fn Relay.first_snapshot_of_arrival(self, route: Route, terms: Terms) -> SnapshotNumber? {
  @ledger.arrived.get((route, terms))?.first_snapshot
}

// If it `is_last` before the relay stops, no more seconds will be granted.
pub fn Relay.snapshot(edit self, is_last: Bool = false) -> Snapshot {
  schedule = @ledger.schedule
  next_grants = if is_last { Shares.new() } else { schedule.plan.peek_second() }
  var records = Map<Route, Record>(), arrivals = Map<TransferKey, ArrivalNumber>()
  for route in @ledger.transfers.keys() {
    records[route] = Record.of(@ledger.transfers.at(route), schedule.needs, next_grants)
  }

  for key in @ledger.arrived.keys() { arrivals[key] = @ledger.arrived.at(key).number }
  next_second = schedule.plan.start()
  number = @ledger.number_snapshot()
  Snapshot { number, next_second, records, arrivals, cancels: @ledger.cancels }
}

// Keeps the promises that still fit, oldest first. As in any outage, the bytes that are taken back
// are left out of that, so that they can cost only their own transfer its promise.
pub fn Relay.restore(
  snapshot: Snapshot,
  roster: Roster,
  take timetable: Timetable,
  start: Second,
) -> Relay {
  var ledger = Ledger(timetable, start, snapshot.cancels, snapshot.number)
  var arrivals = copy snapshot.arrivals, held = Set<Job>()
  for route in snapshot.records.keys().sorted_by(it => snapshot.records[it].serial) {
    record = snapshot.records[route]
    if record.confirmed == record.terms.size {
      arrivals[(route, record.terms)] = record.serial
    } else if roster.scanner_between(route.sender, route.receiver) is some(scanner) {
      // A crash can come before a second's grants are saved, so that second is taken to have run.
      unsaved = if start > snapshot.next_second { record.next_grant } else { 0 }
      need: Size = record.terms.size - record.confirmed - record.unconfirmed - unsaved
      ledger.restore(route, record.transfer(scanner), need)
      if record.standing is :promised { held.add(ledger.job_of(route)) }
    } else {
      Log.line("{route} is dropped, since its parties have changed")
    }
  }

  for (route, terms), number in arrivals { ledger.restore_arrival(route, terms, number) }

  // If there isn't time for all, it goes first to those with the least unconfirmed. The unsaved
  // second may have been taken from one of them, to make up for another's stall.
  open = tables.keys(ledger.transfers).sorted_by(route => {
    (snapshot.records[route].unconfirmed, snapshot.records[route].serial)
  })

  for at, route in open {
    invariant every it: Route {
      if ledger.transfers.get(it) is some(transfer) {
        open[at..].has(it) or ledger.need_of(it) == transfer.size - transfer.confirmed
      }
    }

    _ = ledger.rewind(route, :outage)
  }

  ledger.reinstate(held, :outage)
  for route in open {
    Transfer { job, standing, .. } = copy ledger.transfers.at(route)
    if standing is :lost(cause) and held.has(job) { Log.line("{route} lost its promise: {cause}") }
  }

  Relay { ledger }
}
