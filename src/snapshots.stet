// What the relay has to remember across a restart. The plan isn't part of it, since that's worked
// out again from the promises.
part of relay

// An open transfer. Earlier versions also saved an arrival as one, with every byte confirmed.
pub data Record {
  serial: Int,
  terms: Terms,
  confirmed: Offset,
  standing: Standing,
  start: Second = 0,
  booked_by: Name? = none,
}

// A later snapshot has a higher number.
pub data Snapshot {
  number: Int,
  records: Map<Route, Record>,
  arrivals: Map<(Route, Terms), Int> = Map(),  // each with its serial
  cancels: Frozen<Cancels>,
}

fn Record.of(transfer: Transfer) -> Record {
  Transfer { job, confirmed, standing, booked_by, .. } = transfer
  Record {
    serial: job.serial,
    terms: transfer.terms(),
    confirmed,
    standing,
    start: job.start,
    booked_by,
  }
}

fn Record.transfer(self, scanner: Scanner) -> Transfer {
  job = Job { serial: @serial, scanner, start: @start, deadline: @terms.deadline }
  Transfer {
    job,
    size: @terms.size,
    confirmed: @confirmed,
    standing: @standing,
    booked_by: @booked_by,
  }
}

// The number of the first snapshot that holds all of an open transfer's time.
pub fn Relay.first_snapshot_of(self, route: Route) -> Int? {
  @ledger.transfers.get(route)?.first_snapshot
}

pub fn Relay.first_snapshot_of_arrival(self, route: Route, terms: Terms) -> Int? {
  @ledger.arrived.get((route, terms))?.first_snapshot
}

pub fn Relay.snapshot(edit self) -> Snapshot {
  var records = Map<Route, Record>(), arrivals = Map<(Route, Terms), Int>()
  for route in @ledger.transfers.keys() { records[route] = Record.of(@ledger.transfers.at(route)) }
  for key in @ledger.arrived.keys() { arrivals[key] = @ledger.arrived.at(key).serial }
  @last_snapshot += 1
  Snapshot { number: @last_snapshot, records, arrivals, cancels: @ledger.cancels }
}

// Keeps the promises that still fit, oldest first.
pub fn Relay.restore(
  snapshot: Snapshot,
  roster: Roster,
  take timetable: Timetable,
  start: Second,
) -> Relay {
  var ledger = Ledger(timetable, start, snapshot.cancels), arrivals = copy snapshot.arrivals
  for route in snapshot.records.keys().sorted_by(it => snapshot.records[it].serial) {
    invariant every it: Route {
      if ledger.transfers.get(it) is some(transfer) {
        ledger.need_of(it) == transfer.size - transfer.confirmed
      }
    }

    record = snapshot.records[route]
    if record.confirmed == record.terms.size {
      arrivals[(route, record.terms)] = record.serial
    } else if roster.scanner_between(route.sender, route.receiver) is some(scanner) {
      ledger.restore(route, record.transfer(scanner))
    } else {
      Log.line("{route} is dropped, since its parties have changed")
    }
  }

  for (route, terms), serial in arrivals { ledger.restore_arrival(route, terms, serial) }
  Relay { ledger, last_snapshot: snapshot.number }
}
