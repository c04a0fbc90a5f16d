// What the relay has to remember across a restart. The plan isn't part of it, since that's worked
// out again from the promises.
part of relay

// A transfer has arrived if all of its bytes are confirmed.
pub data Record { serial: Int, terms: Terms, confirmed: Offset, standing: Standing }

// A later snapshot has a higher number.
pub data Snapshot { number: Int, records: Map<Route, Record> }

fn Transfer.record(self) -> Record {
  Record { serial: @job.serial, terms: @terms(), confirmed: @confirmed, standing: @standing }
}

pub fn Relay.serial_of(self, route: Route) -> Int? { @transfers.get(route)?.job.serial }

pub fn Relay.snapshot(edit self) -> Snapshot {
  var records = Map<Route, Record>()
  for route in @arrived.keys() { records[route] = @arrived.at(route).record() }
  for route in @transfers.keys() { records[route] = @transfers.at(route).record() }
  @last_snapshot += 1
  Snapshot { number: @last_snapshot, records }
}

// Keeps the promises that still fit, oldest first.
pub fn Relay.restore(
  snapshot: Snapshot,
  roster: Roster,
  take timetable: Timetable,
  start: Second,
) -> Relay {
  var relay = Relay(timetable, start)
  relay.last_snapshot = snapshot.number
  for route in snapshot.records.keys().sorted_by(it => snapshot.records[it].serial) {
    if roster.scanner_between(route.sender, route.receiver) is some(scanner) {
      relay.restore_transfer(route, snapshot.records[route], scanner)
    } else {
      Log.line("{route} is dropped, since its parties have changed")
    }
  }

  relay
}

fn Relay.restore_transfer(edit self, route: Route, record: Record, scanner: Scanner) {
  Record { serial, terms, confirmed, standing } = record
  job = Job { serial, scanner, deadline: terms.deadline }
  var transfer = Transfer { job, size: terms.size, confirmed, standing }
  @last_serial = serial
  if confirmed == terms.size { return @arrived.put(route, transfer) }

  need: Size = terms.size - confirmed
  if standing is :promised and not @schedule.edit_value(schedule => schedule.admit(job, need)) {
    Log.line("{route} lost its promise: outage")
    transfer.standing = :lost(:outage)
  }

  @schedule.edit_value(schedule => schedule.set_need(job, need))
  @transfers.put(route, transfer)
}
