// The helpers that the tests of the relay's parts share. Each part has its tests beside it.
import ./worlds { Start, steady }

// A relay with no transfers, just before the second `start`.
fn relay_on(timetable: Timetable, start: Second = 0) -> Relay {
  Relay { ledger: Ledger(timetable, start) }
}

fn quiet_relay(start: Second = 0) -> Relay { relay_on(steady([]), start) }

fn route(name: Str) -> Route { Route { sender: "ct", receiver: "ann", name: copy name } }

fn Relay.standing(self, name: Str) -> Standing { @ledger.transfers.at(route(name)).standing }

fn Relay.is_on_trial(self, name: Str) -> Bool { @ledger.on_trial.has(@ledger.job_of(route(name))) }

fn restored(snapshot: Snapshot, start: Second) -> Relay {
  roster = Roster { scanners: ["ct"], engineers: ["ann"] }
  Relay.restore(snapshot, roster, steady([]), start)
}

fn Relay.restarted(edit self) -> Relay { restored(@snapshot(), @ledger.schedule.plan.start()) }

// ## Requests

fn Relay.dial(edit self, name: Str, size: Offset, deadline: Second, role: protocol.Role) -> EndId {
  var tx = Tx.for_test()
  @join(edit tx, Request { route: route(name), terms: Terms { size, deadline }, role }, 0)
}

// Dials in with both ends, and returns the answer that both got.
fn Relay.ask(edit self, name: Str, size: Offset, deadline: Second, has: Offset = 0) -> Notice {
  sender = @dial(name, size, deadline, :sender)
  expect @take_notices(sender) == [:waiting]
  receiver = @dial(name, size, deadline, :receiver(has))
  [answer] = @take_notices(receiver) else panic("a request gets one answer")
  expect @take_notices(sender) == [answer]
  answer
}

fn Relay.drop_ends(edit self) {
  var tx = Tx.for_test()
  for id in @ends.keys() { @leave(edit tx, id) }
}

fn Relay.book_for(
  edit self,
  name: Str,
  size: Offset,
  start: Second,
  deadline: Second,
  party: Name = "ann",
) -> Notice {
  @book(Booking { route: route(name), terms: Terms { size, deadline }, start, party }, 0)
}

// Asks in the second before the plan's first, unless `now` says otherwise.
fn Relay.move_to(
  edit self,
  name: Str,
  start: Second,
  deadline: Second,
  now: Second? = none,
) -> Notice {
  var tx = Tx.for_test()
  second: Second = now else max(@ledger.schedule.plan.start() - 1, 0)
  @move(edit tx, Move { route: route(name), start, deadline }, second)
}

type Slack = Int where 0 <= it <= 2

// Promises a transfer the earliest deadline that it can have, plus `slack`, if there's one. With a
// `start`, it's booked before its ends dial in.
fn Relay.ask_for_earliest(
  edit self,
  name: Str,
  scanner: Scanner,
  size: Offset,
  slack: Int,
  start: Start?,
) {
  var tx = Tx.for_test()
  job = Job { serial: 0, scanner, start: start else 0, deadline: 0 }
  earliest = @ledger.schedule.plan.earliest_deadline(job, size) else return
  terms = Terms { size, deadline: earliest + slack }
  if start is some(second) {
    booking = Booking { route: route(name), terms, start: second, party: "ann" }
    expect @book(booking, scanner) == :promised(terms.deadline)
  }

  for role in [protocol.Role.sender, :receiver(0)] {
    _ = @join(edit tx, Request { route: route(name), terms, role }, scanner)
  }
}

// ## Seconds and bytes

type Stage = granted | asked | forwarded | confirmed

// Has all of the bytes that a pair has been granted get as far as `stage`. Returns how many more
// its sender was asked for.
fn Relay.push_bytes(edit self, now: Second, name: Str, stage: Stage) -> ignorable Size {
  var tx = Tx.for_test()
  Line { sender, receiver, pipe } = copy @lines.at(route(name))
  if stage is :granted { return 0 }

  asked = @next_ask(sender, now)?.count else 0
  if stage is :asked { return asked }

  owed = List.filled(pipe.granted - pipe.forwarded, u8(0))
  expect @accept(edit tx, sender, owed, now) == owed.size
  while @next_chunk(edit tx, receiver, now) is not none {}
  if stage is :confirmed { @confirm(edit tx, receiver, pipe.granted) }
  asked
}

// In a drawn test, a pair may have been refused or cut, or have finished.
fn Relay.push_if_paired(edit self, now: Second, name: Str, stage: Stage) {
  if @lines.has(route(name)) { @push_bytes(now, name, stage) }
}

// Runs one second, in which the named transfers' ends do all that they're asked. Returns how many
// bytes each of them moved.
fn Relay.run_second(edit self, now: Second, names: [Str]) -> List<Size> {
  var tx = Tx.for_test()
  @tick(edit tx, now)
  names.map(name => @push_bytes(now, name, :confirmed))
}

// Runs one second, in which the named transfer has a grant that gets as far as `stage`. Returns its
// ends.
fn Relay.run_up_to(edit self, now: Second, name: Str, stage: Stage) -> [EndId; 2] {
  var tx = Tx.for_test()
  ends = @lines.at(route(name)).ends()
  @tick(edit tx, now)
  expect @push_bytes(now, name, stage) > 0 or stage is :granted
  ends
}

type Interruption = expiry | session | outage | clock_set_back

// Ends the time of the grants of second 10.
fn Relay.interrupt(edit self, interruption: Interruption) {
  var tx = Tx.for_test()
  match interruption {
    :expiry => for now in [11, 12] { @tick(edit tx, now) }
    :session =>
      @change_timetable(edit tx, steady([timetable.Session { scanner: 0, start: 10, end: 12 }]))
    :outage => @tick(edit tx, 12)
    :clock_set_back => @tick(edit tx, 9)
  }
}

// ## Drawn actions

// The transfers that a test's actions can be about. There are few, so that the actions collide.
data Scope { names: List<Text> = ["a"], sizes: List<Offset> = [30], deadlines: List<Second> = [50] }

type Choice = Int where 0 <= it <= 1

// One of a scope's transfers.
data Pick { name: Choice, size: Choice, deadline: Choice }

// How much of it a receiver has.
type Thirds = Int where 0 <= it <= 3

type Action =
  | send(Pick)
  | receive(Pick, Thirds)
  | pair(Pick, Thirds, sender_first: Bool)
  | deliver(Pick)  // a pair whose receiver has it all
  | book(Pick)
  | move(Pick)
  | cancel(Pick)
  | grant  // a second in which no end answers
  | run    // a second in which every pair keeps up
  | drop_ends
  | restart

fn Scope.name(self, pick: Pick) -> Text { @names[pick.name % @names.size] }

fn Scope.terms(self, pick: Pick) -> Terms {
  Terms {
    size: @sizes[pick.size % @sizes.size],
    deadline: @deadlines[pick.deadline % @deadlines.size],
  }
}

fn Scope.sender(self, pick: Pick) -> Request {
  Request { route: route(@name(pick)), terms: @terms(pick), role: :sender }
}

fn Scope.receiver(self, pick: Pick, thirds: Thirds) -> Request {
  Request { ..@sender(pick), role: :receiver(@terms(pick).size * thirds / 3) }
}

// As each end dials in, `on_dial` is given the relay before and after that, and the end.
fn Relay.play(edit self, action: Action, scope: Scope, on_dial: fn(Relay, edit Relay, EndId)) {
  var tx = Tx.for_test(), requests = List<Request>()
  now = @ledger.schedule.plan.start()
  match action {
    :send(pick) => requests = [scope.sender(pick)]
    :receive(pick, thirds) => requests = [scope.receiver(pick, thirds)]
    :pair(pick, thirds, sender_first) => {
      requests = [scope.receiver(pick, thirds), scope.sender(pick)]
      if sender_first { requests.reverse() }
    }
    :deliver(pick) => requests = [scope.sender(pick), scope.receiver(pick, 3)]
    :book(pick) => {
      Terms { size, deadline } = scope.terms(pick)
      _ = @book_for(scope.name(pick), size, now + 2, deadline)
    }
    :move(pick) => _ = @move_to(scope.name(pick), now + 2, scope.terms(pick).deadline)
    :cancel(pick) => _ = @cancel(edit tx, route(scope.name(pick)))
    :grant => @tick(edit tx, now)
    :run => _ = @run_second(now, @lines.keys().map(it => it.name))
    :drop_ends => @drop_ends()
    :restart => self = @restarted()
  }

  for request in requests {
    before = copy self
    id = @join(edit tx, request, 0)
    on_dial(before, edit self, id)
  }
}
