// Makes a relay from the last snapshot that was saved.
part of relay

// Keeps the promises that still fit, oldest first. As in any outage, the bytes that are taken back
// are left out of that, so that they can cost only their own transfer its promise.
pub fn Relay.restore(
  snapshot: Snapshot,
  roster: Roster,
  take timetable: Timetable,
  start: Second,
) -> Relay {
  var ledger = Ledger(timetable, start, snapshot.cancels, snapshot.number)
  held = restore_transfers(edit ledger, snapshot, roster, start)
  for (route, terms), number in snapshot.all_arrivals() {
    ledger.restore_arrival(route, terms, number)
  }

  routes = least_unconfirmed_first(ledger, snapshot)
  plan_bytes_taken_back(edit ledger, routes, held)
  for route in routes {
    if ledger.loss_since(held, route) is some(cause) { Log.line(loss_line(route, cause)) }
  }

  Relay { ledger }
}

// Earlier versions saved an arrival as a Record with every byte confirmed, numbered by its serial.
fn Record.is_arrival(self) -> Bool { @confirmed == @terms.size }

fn Snapshot.all_arrivals(self) -> Map<TransferKey, ArrivalNumber> {
  var arrivals = copy @arrivals
  for route, record in @records {
    if record.is_arrival() { arrivals[(route, record.terms)] = record.serial }
  }

  arrivals
}

// Takes up the open transfers, each with time for just the bytes that it had yet to be granted.
// Returns the jobs that were saved as promised.
fn restore_transfers(
  edit ledger: Ledger,
  snapshot: Snapshot,
  roster: Roster,
  start: Second,
) -> Set<Job> {
  var held = Set<Job>()
  for route in snapshot.records.keys().sorted_by(it => snapshot.records[it].serial) {
    record = snapshot.records[route]
    if record.is_arrival() { continue }

    scanner = roster.scanner_between(route.sender, route.receiver) else {
      Log.line("{route} is dropped, since its parties have changed")
      continue
    }

    ledger.restore(route, record.transfer(scanner), snapshot.ungranted_bytes(record, start))
    if record.standing is :promised { held.add(ledger.job_of(route)) }
  }

  held
}

fn Record.transfer(self, scanner: Scanner) -> Transfer {
  job = Job { serial: @serial, scanner, start: @start, deadline: @terms.deadline }
  Transfer {
    job,
    size: @terms.size,
    confirmed: @confirmed,
    standing: @standing,
    booked_by: @booked_by,
    earlier_deadlines: @earlier_deadlines,
  }
}

// A crash can come before a second's grants are saved. So if the snapshot's next second is before
// `start`, it's taken to have run as planned.
fn Snapshot.ungranted_bytes(self, record: Record, start: Second) -> Size {
  unsaved = if start > @next_second { record.next_grant } else { 0 }
  record.terms.size - record.confirmed - record.unconfirmed - unsaved
}

// If there isn't time for all that's taken back, it goes first to those with the least unconfirmed.
// The unsaved second may have been taken from one of them, to make up for another's stall.
fn least_unconfirmed_first(ledger: Ledger, snapshot: Snapshot) -> List<Route> {
  claim every route: Route { result.has(route) == ledger.transfers.has(route) }

  tables.keys(ledger.transfers).sorted_by(route => {
    (snapshot.records[route].unconfirmed, snapshot.records[route].serial)
  })
}

// Finds time for each transfer's granted bytes that weren't confirmed, in this order. Then it gives
// back any of the `held` promises that fits after all.
fn plan_bytes_taken_back(edit ledger: Ledger, routes: [Route], held: Set<Job>) {
  proved require every route: Route { routes.has(route) == ledger.transfers.has(route) }
  claim every route: Route {
    if ledger.transfers.get(route) is some(transfer) {
      ledger.need_of(route) == transfer.size - transfer.confirmed
    }
  }

  for at, route in routes {
    invariant every it: Route {
      if ledger.transfers.get(it) is some(transfer) {
        routes[at..].has(it) or ledger.need_of(it) == transfer.size - transfer.confirmed
      }
    }

    _ = ledger.rewind(route, :outage)
  }

  ledger.reinstate(held, :outage)
}
