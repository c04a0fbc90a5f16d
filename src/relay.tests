import ./ledgers { max_open_transfers, max_remembered_arrivals }
import ./worlds {
  all_fit, Bytes, can_move, FewScanners, rate_at, shortfall, Start, steady, Time, World,
}

// A relay with no transfers, just before the second `start`.
fn relay_on(timetable: Timetable, start: Second = 0) -> Relay {
  Relay { ledger: Ledger(timetable, start) }
}

fn quiet_relay(start: Second = 0) -> Relay { relay_on(steady([]), start) }

fn route(name: Str) -> Route { Route { sender: "ct", receiver: "ann", name: copy name } }

fn Relay.dial(edit self, name: Str, size: Offset, deadline: Second, role: protocol.Role) -> EndId {
  var tx = Tx.for_test()
  @join(edit tx, Request { route: route(name), terms: Terms { size, deadline }, role }, 0)
}

// Dials in with both ends, and returns the answer that both got.
fn Relay.ask(edit self, name: Str, size: Offset, deadline: Second, has: Offset = 0) -> Notice {
  sender = @dial(name, size, deadline, :sender)
  expect @take_notices(sender) == [:waiting]
  receiver = @dial(name, size, deadline, :receiver(has))
  [answer] = @take_notices(receiver) else panic("a request gets one answer")
  expect @take_notices(sender) == [answer]
  answer
}

fn Relay.drop_ends(edit self) {
  var tx = Tx.for_test()
  for id in @ends.keys() { @leave(edit tx, id) }
}

test "a request that won't fit is told the earliest deadline that would" {
  var relay = quiet_relay()
  expect relay.ask("a", 100, 11) == :promised(11)
  expect relay.ask("b", 25, 11) == :refused(14)
  expect relay.ask("b", 25, 13) == :refused(14)
  expect relay.ask("b", 25, 14) == :promised(14)
}

test "only the bytes that the receiver lacks need time" {
  var relay = quiet_relay()
  expect relay.ask("a", 1000, 2, has: 990) == :promised(2)
  expect relay.ask("b", 1000, 2, has: 1000) == :done and relay.ask("empty", 0, 0) == :done
}

test "an end that disagrees is told the other's terms, and the other goes on waiting" {
  var relay = quiet_relay()
  sender = relay.dial("a", 50, 20, :sender)
  wrong = relay.dial("a", each(50, 51), 21, :receiver(0))
  expect relay.take_notices(wrong) == [:error(:mismatch(Terms { size: 50, deadline: 20 }))]
  _ = relay.dial("a", 50, 20, :receiver(0))
  expect relay.take_notices(sender) == [:waiting, :promised(20)]
}

test "a promise outlives its connections, and keeps its terms" {
  var relay = quiet_relay()
  expect relay.ask("a", 100, 11) == :promised(11)
  relay.drop_ends()
  expect relay.ask("b", 1, 11) == :refused(12)

  wrong = relay.dial("a", 100, 12, :sender)
  expect relay.take_notices(wrong) == [:error(:mismatch(Terms { size: 100, deadline: 11 }))]
  expect relay.ask("a", 100, 11, has: 40) == :promised(11)
  expect relay.ask("b", 40, 11) == :promised(11)
}

test "a receiver that has lost its bytes can lose only its own promise" {
  var relay = quiet_relay()
  expect relay.ask("a", 100, 11, has: 50) == :promised(11)
    and relay.ask("b", 50, 11) == :promised(11)
  relay.drop_ends()
  expect relay.ask("a", 100, 11) == :lost(:stalled) and relay.ask("b", 50, 11) == :promised(11)
}

test "an end that dials in again replaces its old connection" {
  var relay = quiet_relay(), tx = Tx.for_test()
  first = relay.dial("a", 50, 20, :sender)
  second = relay.dial("a", 50, 20, :sender)
  expect relay.take_notices(first) == [:waiting, :error(:replaced)]
  relay.leave(edit tx, first)

  receiver = relay.dial("a", 50, 20, :receiver(0))
  third = relay.dial("a", 50, 20, :sender)
  expect relay.take_notices(second)[..3] == [:waiting, :promised(20), :error(:replaced)]
  expect relay.take_notices(receiver) == [:promised(20), :error(:peer_left)]

  relay.leave(edit tx, second)
  _ = relay.dial("a", 50, 20, :receiver(0))
  relay.leave(edit tx, receiver)
  expect relay.take_notices(third) == [:waiting, :promised(20)]
}

test "the number of open transfers is limited" {
  var relay = quiet_relay()
  for n in 0..max_open_transfers { expect relay.ask("t{n}", 1, 100) == :promised(100) }
  expect relay.ask("extra", 1, 100) == :error(:full)
}

// ## Pacing

type Stage = granted | asked | forwarded | confirmed

// Has all of the bytes that a pair has been granted get as far as `stage`. Returns how many more
// its sender was asked for.
fn Relay.push_bytes(edit self, now: Second, name: Str, stage: Stage) -> ignorable Size {
  var tx = Tx.for_test()
  Line { sender, receiver, pipe } = copy @lines.at(route(name))
  if stage is :granted { return 0 }

  asked = @next_ask(sender, now)?.count else 0
  if stage is :asked { return asked }

  owed = List.filled(pipe.granted - pipe.forwarded, u8(0))
  expect @accept(edit tx, sender, owed, now) == owed.size
  while @next_chunk(edit tx, receiver, now) is not none {}
  if stage is :confirmed { @confirm(edit tx, receiver, pipe.granted) }
  asked
}

// Runs one second, in which the named transfers' ends do all that they're asked. Returns how many
// bytes each of them moved.
fn Relay.run_second(edit self, now: Second, names: [Str]) -> List<Size> {
  var tx = Tx.for_test()
  @tick(edit tx, now)
  names.map(name => @push_bytes(now, name, :confirmed))
}

// Runs one second, in which the named transfer has a grant that gets as far as `stage`. Returns its
// ends.
fn Relay.run_up_to(edit self, now: Second, name: Str, stage: Stage) -> [EndId; 2] {
  var tx = Tx.for_test()
  ends = @lines.at(route(name)).ends()
  @tick(edit tx, now)
  expect @push_bytes(now, name, stage) > 0 or stage is :granted
  ends
}

// In a drawn test, a pair may have been refused or cut, or have finished.
fn Relay.push_if_paired(edit self, now: Second, name: Str, stage: Stage) {
  if @lines.has(route(name)) { @push_bytes(now, name, stage) }
}

fn Relay.standing(self, name: Str) -> Standing { @ledger.transfers.at(route(name)).standing }

test "a transfer moves at the link's rate, and both ends hear when it's done" {
  var relay = quiet_relay()
  expect relay.ask("a", 25, 4) == :promised(4)
  for now, bytes in [10, 10, 5] { expect relay.run_second(now, ["a"]) == [bytes] }
  for id in relay.ends.keys() { expect relay.take_notices(id) == [:done] }
  expect relay.ledger.schedule.promised.is_empty()
}

test "a second is granted only once" {
  var relay = quiet_relay()
  expect relay.ask("a", 25, 4) == :promised(4)
  expect relay.run_second(0, ["a"]) == [10] and relay.run_second(0, ["a"]) == [0]
}

test "a silent sender's time is lent after two seconds, and it loses only its own promise" {
  var relay = quiet_relay()
  expect relay.ask("stuck", 50, 6) == :promised(6) and relay.ask("b", 50, 11) == :promised(11)
  stuck = relay.lines.at(route("stuck")).sender
  for now, bytes in [0, 0, 10, 10, 10, 10] {
    expect relay.run_second(now, ["b"]) == [bytes]
    _ = relay.next_ask(stuck, now)
  }

  expect relay.is_cut(stuck) and relay.ask("stuck", 50, 6) == :lost(:stalled)
  expect relay.standing("b") == :promised
}

type Interruption = expiry | session | outage | clock_set_back

// Ends the time of the grants of second 10.
fn Relay.interrupt(edit self, interruption: Interruption) {
  var tx = Tx.for_test()
  match interruption {
    :expiry => for now in [11, 12] { @tick(edit tx, now) }
    :session =>
      @change_timetable(edit tx, steady([timetable.Session { scanner: 0, start: 10, end: 12 }]))
    :outage => @tick(edit tx, 12)
    :clock_set_back => @tick(edit tx, 9)
  }
}

test "ends are cut exactly when bytes that were asked for are taken back" {
  var relay = quiet_relay(10)
  expect relay.ask("a", 100, 50) == :promised(50)
  stage = each(Stage.all)
  ends = relay.run_up_to(10, "a", stage)
  relay.interrupt(each(Interruption.all))
  for id in ends { expect relay.is_cut(id) == (stage is :asked | :forwarded) }
  expect relay.standing("a") == :promised
}

fn Relay.is_on_trial(self, name: Str) -> Bool { @ledger.on_trial.has(@ledger.job_of(route(name))) }

test "a transfer goes on trial just if an end is cut, even after their line has ended" {
  var relay = quiet_relay(10), tx = Tx.for_test()
  expect relay.ask("a", 100, 50) == :promised(50)
  ends = relay.run_up_to(10, "a", each(Stage.all))
  if each(false, true) { _ = relay.dial("a", 100, 50, :sender) }
  expect not relay.is_on_trial("a")
  relay.interrupt(each(Interruption.all))
  expect relay.is_on_trial("a") == ends.any(id => relay.is_cut(id))

  expect not relay.restarted().is_on_trial("a")
  expect relay.cancel(edit tx, route("a")) and relay.ledger.on_trial.is_empty()
}

test "a trial ends only with a whole grant, and the ends that were cut can't begin it again" {
  var relay = quiet_relay(10), tx = Tx.for_test()
  expect relay.ask("a", 100, 50) == :promised(50)
  cut_ends = relay.run_up_to(10, "a", :forwarded)
  relay.interrupt(:expiry)
  expect relay.ask("a", 100, 50, has: 10) == :promised(50)

  receiver = relay.run_up_to(13, "a", :forwarded)[1]
  for total in [19, 21] { relay.confirm(edit tx, receiver, total) }
  expect relay.is_on_trial("a")
  relay.confirm(edit tx, receiver, 20)
  relay.tick(edit tx, 14)
  for id in cut_ends { relay.leave(edit tx, id) }
  expect not relay.is_on_trial("a")
}

test "a canceled transfer's cut doesn't put the next one of its name on trial" {
  var relay = quiet_relay(10), tx = Tx.for_test()
  expect relay.ask("a", 100, 50) == :promised(50)
  sender = relay.run_up_to(10, "a", :asked)[0]
  expect relay.cancel(edit tx, route("a")) and relay.ask("a", 100, 51) == :promised(51)
  expect relay.leave(edit tx, sender) and not relay.is_on_trial("a")
}

test "an end whose line has ended is cut only when bytes that it has in flight have to stop" {
  var relay = quiet_relay(10), tx = Tx.for_test()
  expect relay.ask("a", 100, 50) == :promised(50)
  stage = each(Stage.all)
  ends = relay.run_up_to(10, "a", stage)
  match each("cancel", "replace", "leave") {
    "cancel" => expect relay.cancel(edit tx, route("a"))
    "replace" => _ = relay.dial("a", 100, 50, :sender)
    else => relay.step_out(edit tx, ends[0])
  }

  var a_second_later = copy relay
  a_second_later.tick(edit tx, 11)
  for id in ends { expect not a_second_later.is_cut(id) }

  relay.interrupt(each(Interruption.all))
  expect relay.is_cut(ends[0]) == (stage is :asked)
  expect relay.is_cut(ends[1]) == (stage is :forwarded)
}

test "an end whose line has ended still has two seconds for each grant" {
  var relay = quiet_relay(10), tx = Tx.for_test()
  expect relay.ask("a", 100, 50) == :promised(50)
  (stage, debtor) = each((Stage.asked, 0), (Stage.forwarded, 1))
  _ = relay.run_up_to(10, "a", stage)
  id = relay.run_up_to(11, "a", stage)[debtor]
  expect relay.cancel(edit tx, route("a"))

  paid = each(9, 10, 19, 20)
  if stage is :asked {
    expect relay.accept(edit tx, id, List.filled(paid, u8(0)), 11) == paid
  } else {
    relay.confirm(edit tx, id, paid)
  }

  relay.tick(edit tx, 12)
  expect relay.is_cut(id) == (paid < 10)
  relay.tick(edit tx, 13)
  expect relay.is_cut(id) == (paid < 20) and relay.leave(edit tx, id) == (paid < 20)
}

test "bytes that a session takes back from a stalled receiver cost only its own promise" {
  var relay = quiet_relay(10)
  expect relay.ask("a", 20, 15) == :promised(15) and relay.ask("b", 10, 15) == :promised(15)
  _ = relay.run_up_to(10, "a", :forwarded)
  relay.interrupt(:session)
  expect relay.standing("a") == :lost(:timetable) and relay.standing("b") == :promised
}

test "bytes that a session takes back from a stalled sender cost only its own promise" {
  var relay = quiet_relay(10)
  expect relay.ask("a", 20, 15) == :promised(15) and relay.ask("b", 10, 15) == :promised(15)
  _ = relay.run_up_to(10, "a", :asked)
  relay.interrupt(:session)
  expect relay.standing("a") == :lost(:timetable) and relay.standing("b") == :promised
}

test "a promise isn't lost to an older one that the same session ends" {
  var relay = quiet_relay(10)
  expect relay.ask("a", 30, 15) == :promised(15) and relay.ask("b", 10, 15) == :promised(15)
  _ = relay.run_up_to(10, "a", :forwarded)
  relay.interrupt(:session)
  expect relay.standing("a") == :lost(:timetable) and relay.standing("b") == :promised
}

test "a promise isn't lost to an older one that the same outage ends" {
  var relay = quiet_relay(10)
  expect relay.ask("a", 20, 15) == :promised(15) and relay.ask("b", 20, 15) == :promised(15)
  _ = relay.run_up_to(10, "a", :asked)
  expect relay.run_second(12, ["b"]) == [10]
  expect relay.standing("a") == :lost(:outage) and relay.standing("b") == :promised
}

test "when two transfers stall and there's time to save one, they aren't both lost" {
  var relay = quiet_relay()
  expect relay.ask("a", 5, 3) == :promised(3) and relay.ask("b", 15, 3) == :promised(3)
  relay.drop_ends()
  _ = relay.run_second(0, [])
  expect relay.standing("a") == :promised and relay.standing("b") == :lost(:stalled)
}

test "when the relay loses time, the oldest promises are kept" {
  var relay = quiet_relay()
  expect relay.ask("a", 50, 11) == :promised(11) and relay.ask("b", 50, 11) == :promised(11)
  expect relay.run_second(3, ["a", "b"]) == [10, 0]
  expect relay.standing("a") == :promised and relay.standing("b") == :lost(:outage)
}

// Promises a transfer the earliest deadline that it can have, plus `slack`, if there's one. With a
// `start`, it's booked before its ends dial in.
fn Relay.ask_for_earliest(
  edit self,
  name: Str,
  scanner: Scanner,
  size: Offset,
  slack: Int,
  start: Start?,
) {
  var tx = Tx.for_test()
  job = Job { serial: 0, scanner, start: start else 0, deadline: 0 }
  earliest = @ledger.schedule.plan.earliest_deadline(job, size) else return
  terms = Terms { size, deadline: earliest + slack }
  if start is some(second) {
    booking = Booking { route: route(name), terms, start: second, party: "ann" }
    expect @book(booking, scanner) == :promised(terms.deadline)
  }

  for role in [protocol.Role.sender, :receiver(0)] {
    _ = @join(edit tx, Request { route: route(name), terms, role }, scanner)
  }
}

// Expects that none of the promises that were lost since `before` would fit beside those that are
// left. It looks at the time from `start` on, whose first second the `absent` can't use.
fn Relay.expect_no_needless_loss(self, before: Relay, start: Second, absent: [Route]) {
  var kept = List<(Job, Size)>(), lost = List<(Job, Size)>()
  for route in @ledger.transfers.keys() {
    Transfer { job, size, confirmed, standing, .. } = copy @ledger.transfers.at(route)
    earlier = @lines.get(route)?.pipe.grants.last_where(it => it.second < start)?.end
    need: Size = size - (earlier else confirmed)
    if standing is :promised {
      expect before.ledger.transfers.at(route).standing == :promised
      kept.push((job, need))
    } else if before.ledger.transfers.at(route).standing is :promised {
      lost.push((job, need))
    }
  }

  timetable = @ledger.schedule.plan.timetable
  absent_jobs = absent.map(route => @ledger.job_of(route))
  for promise in lost {
    expect not all_fit(timetable, start, kept + [promise], absent_jobs)
  }
}

type Slack = Int where 0 <= it <= 2

// After the relay has lost so many seconds, each pair's bytes get as far as its stage.
data Turn { seconds_lost: Slack, stages: [Stage; 4], new_world: World? }

test "whatever takes a promise away, it doesn't fit beside those that are kept" (
  world: World,
  requests: [(FewScanners, Bytes, Slack, Start?); 4],
  turns: [Turn; 6],
) {
  var relay = relay_on(world.timetable()), tx = Tx.for_test()
  for n, (scanner, size, slack, start) in requests {
    relay.ask_for_earliest("t{n}", scanner, size, slack, start)
  }

  for turn in turns {
    var before = copy relay
    now: Second = relay.ledger.schedule.plan.start() + turn.seconds_lost
    relay.tick(edit tx, now)
    absent = relay.ledger.transfers.keys().filter(route => {
      not relay.lines.has(route)
        or (turn.seconds_lost == 0 and not before.lines.at(route).pipe.is_on_time(now))
    })

    relay.expect_no_needless_loss(before, now, absent)
    for n, stage in turn.stages { relay.push_if_paired(now, "t{n}", stage) }

    if turn.new_world is some(next) {
      before = relay
      relay.change_timetable(edit tx, next.timetable())
      relay.expect_no_needless_loss(before, now + 1, [])
    }
  }
}

test "a promise that would outlast a change if the others kept up, outlasts it if they stall" (
  world: World,
  requests: [(FewScanners, Bytes, Slack, Start?); 4],
  stages: [Stage; 4],
  new_world: World?,
) {
  var relay = relay_on(world.timetable()), tx = Tx.for_test()
  for n, (scanner, size, slack, start) in requests {
    relay.ask_for_earliest("t{n}", scanner, size, slack, start)
  }

  for now in 0..2 {
    relay.tick(edit tx, now)
    for n, stage in stages { relay.push_if_paired(now, "t{n}", stage) }
  }

  var unstalled = copy relay
  for n, stage in stages {
    if stage is :asked | :forwarded { unstalled.push_if_paired(1, "t{n}", :confirmed) }
  }

  if new_world is some(next) {
    relay.change_timetable(edit tx, next.timetable())
    unstalled.change_timetable(edit tx, next.timetable())
  } else {
    relay.tick(edit tx, 3)
    unstalled.tick(edit tx, 3)
  }

  for n, stage in stages {
    would_be_kept = unstalled.ledger.transfers.get(route("t{n}"))?.standing == :promised
    if would_be_kept and stage is :granted | :confirmed {
      expect relay.standing("t{n}") == :promised
    }
  }
}

// Hangs up a transfer's ends, and dials in again. Returns whether either of them was cut.
fn Relay.redial(edit self, it: Route) -> Bool {
  var tx = Tx.for_test(), was_cut = false
  for id in @ends.keys_where((_, end) => end.request.route == it) {
    if @leave(edit tx, id) { was_cut = true }
  }

  transfer = copy @ledger.transfers.at(it)
  for role in [protocol.Role.sender, :receiver(transfer.confirmed)] {
    _ = @join(edit tx, Request { route: it, terms: transfer.terms(), role }, transfer.job.scanner)
  }

  was_cut
}

// Grants a second. Expects that while anyone is short of their turn, those `on_trial` get no more
// than a hundredth each, and what their promises can't do without.
fn Relay.expect_fair_second(edit self, now: Second, on_trial: Set<Route>) {
  var tx = Tx.for_test()
  ready = @lines.keys_where((_, line) => line.pipe.is_on_time(now))
  before = copy self
  @tick(edit tx, now)

  timetable = @ledger.schedule.plan.timetable
  hundredth = (rate_at(timetable, now) + 99) / 100
  var promises = List<(Job, Size)>(), held_back = List<Job>(), excess = 0, is_anyone_short = false
  for it in @ledger.transfers.keys() {
    Transfer { job, standing, .. } = copy @ledger.transfers.at(it)
    grant = if ready.has(it) {
      @lines.at(it).pipe.granted - before.lines.at(it).pipe.granted
    } else {
      0
    }

    need: Size = @ledger.schedule.needs.of(job) + grant
    if standing is :promised { promises.push((job, need)) }
    if on_trial.has(it) or not ready.has(it) { held_back.push(job) }
    if on_trial.has(it) { excess += max(grant - hundredth, 0) }

    turn = if on_trial.has(it) { min(need, hundredth) } else { need }
    is_free = ready.has(it) and can_move(timetable, Job { ..job, deadline: 100 }, now)
    if is_free and grant < turn { is_anyone_short = true }
  }

  if is_anyone_short {
    expect excess <= shortfall(timetable, now, promises, held_back)
  }
}

// In one second, a pair's bytes get as far as a stage. It dials in again if it has been cut.
data Conduct { stage: Stage, hangs_up: Bool }

test "however a pair was cut, it takes no more than it must from others until it has kept up" (
  world: World,
  requests: [(FewScanners, Bytes, Time, Start?); 4],
  conducts: [[Conduct; 4]; 10],
) {
  var relay = relay_on(world.timetable()), on_trial = Set<Route>()
  for n, (scanner, size, slack, start) in requests {
    relay.ask_for_earliest("t{n}", scanner, 2 * size, slack, start)
  }

  for now, pairs in conducts {
    relay.expect_fair_second(now, on_trial)
    for n, Conduct { stage, hangs_up } in pairs {
      it = route("t{n}")
      has_grant = relay.lines.get(it) is some(line) and not line.pipe.grants.is_empty()
      relay.push_if_paired(now, "t{n}", stage)
      if has_grant and stage is :confirmed { on_trial.swap_remove(it) }
      if relay.is_open(it) and (hangs_up or not relay.lines.has(it)) and relay.redial(it) {
        on_trial.add(it)
      }
    }

    expect relay.ledger.on_trial == Set.of(on_trial.keys().map(it => relay.ledger.job_of(it)))
  }
}

test "a clock that's set back costs no promise" {
  var relay = quiet_relay(100)
  expect relay.ask("a", 50, 106) == :promised(106)
  expect relay.run_second(100, ["a"]) == [10] and relay.run_second(50, ["a"]) == [10]
  expect relay.standing("a") == :promised
}

test "an end that gets ahead of the relay is sent away" {
  var relay = quiet_relay(), tx = Tx.for_test()
  expect relay.ask("a", 25, 4) == :promised(4)
  Line { sender, receiver, .. } = copy relay.lines.at(route("a"))
  expect relay.accept(edit tx, sender, "early", 0) == 0
  relay.confirm(edit tx, receiver, 25)
  expect relay.take_notices(sender) == [:error(:unasked)]
  expect relay.take_notices(receiver) == [:error(:receipt)]
}

// ## Bookings

fn Relay.book_for(
  edit self,
  name: Str,
  size: Offset,
  start: Second,
  deadline: Second,
  party: Name = "ann",
) -> Notice {
  @book(Booking { route: route(name), terms: Terms { size, deadline }, start, party }, 0)
}

// ## Moves

// Asks in the second before the plan's first, unless `now` says otherwise.
fn Relay.move_to(
  edit self,
  name: Str,
  start: Second,
  deadline: Second,
  now: Second? = none,
) -> Notice {
  var tx = Tx.for_test()
  second: Second = now else max(@ledger.schedule.plan.start() - 1, 0)
  @move(edit tx, Move { route: route(name), start, deadline }, second)
}

// ## Ending a transfer

test "an end that missed the finish is told at once, unless it wants the bytes again" {
  var relay = quiet_relay()
  expect relay.ask("a", 5, 9) == :promised(9) and relay.run_second(0, ["a"]) == [5]
  again = relay.dial("a", 5, 9, each(protocol.Role.sender, protocol.Role.receiver(5)))
  expect relay.take_notices(again) == [:done]

  receiver = relay.dial("a", 5, 9, :receiver(0))
  _ = relay.dial("a", 5, 9, :sender)
  expect relay.take_notices(receiver) == [:waiting, :promised(9)]
}

test "a sender that missed the finish of a transfer with nothing to move is told at once" {
  var relay = quiet_relay()
  size = each(0, 5)
  expect relay.ask("a", size, 9, has: size) == :done
  relay.drop_ends()
  if each(false, true) { relay = relay.restarted() }
  again = relay.dial("a", size, 9, :sender)
  expect relay.take_notices(again) == [:done]
}

test "a name can be used again with other terms, once its transfer is done" {
  var relay = quiet_relay()
  expect relay.ask("a", 5, 9) == :promised(9) and relay.run_second(0, ["a"]) == [5]
  expect relay.ask("a", 5, 10) == :promised(10)
}

fn Relay.has_arrived(self, name: Str, size: Offset, deadline: Second) -> Bool {
  @ledger.has_arrived(route(name), Terms { size, deadline })
}

test "a receiver that wants an arrival again is turned away while its name is in other use" {
  var relay = quiet_relay()
  expect relay.ask("a", 5, 9, has: 5) == :done
  if each(false, true) {
    _ = relay.book_for("a", 5, 20, 30)
  } else {
    _ = relay.dial("a", 5, 30, :sender)
  }

  again = relay.dial("a", 5, 9, :receiver(4))
  expect relay.take_notices(again) == [:error(:mismatch(Terms { size: 5, deadline: 30 }))]
  expect relay.has_arrived("a", 5, 9)
}

test "only the latest arrivals are remembered" {
  var relay = quiet_relay()
  for n in 0..=max_remembered_arrivals {
    expect relay.ask("t{n}", 1, 5000) == :promised(5000) and relay.run_second(n, ["t{n}"]) == [1]
    relay.drop_ends()
  }

  expect relay.ledger.arrived.size() == max_remembered_arrivals
    and not relay.has_arrived("t0", 1, 5000)
}

test "an arrival is remembered by when it finished, and not by when it was accepted" {
  var relay = quiet_relay()
  expect relay.ask("long", 1, 5000) == :promised(5000)
  relay.drop_ends()
  for n in 0..max_remembered_arrivals {
    expect relay.ask("t{n}", 1, 5000) == :promised(5000) and relay.run_second(n, ["t{n}"]) == [1]
    relay.drop_ends()
  }

  now = max_remembered_arrivals
  expect relay.ask("long", 1, 5000) == :promised(5000) and relay.run_second(now, ["long"]) == [1]
  if each(false, true) { relay = relay.restarted() }
  expect relay.ask("next", 1, 5000) == :promised(5000)
    and relay.run_second(now + 1, ["next"]) == [1]

  again = relay.dial("long", 1, 5000, :sender)
  expect relay.take_notices(again) == [:done]
  expect not relay.has_arrived("t1", 1, 5000) and relay.has_arrived("t2", 1, 5000)
}

// ## Restarts

fn restored(snapshot: Snapshot, start: Second) -> Relay {
  roster = Roster { scanners: ["ct"], engineers: ["ann"] }
  Relay.restore(snapshot, roster, steady([]), start)
}

fn Relay.restarted(edit self) -> Relay { restored(@snapshot(), @ledger.schedule.plan.start()) }

test "an arrival that was saved among the open transfers is still remembered, in its order" {
  terms = Terms { size: 5, deadline: 9 }
  record = Record { serial: 7, terms, confirmed: 5, standing: :promised }
  saved = Snapshot {
    number: 1,
    records: Map.of_pairs([(route("a"), record)]),
    cancels: Frozen.of(Map()),
  }

  var relay = restored(saved, 0)
  expect relay.ask("a", 0, 9) == :done
  expect relay.snapshot().arrivals
    == Map.of_pairs([((route("a"), terms), 7), ((route("a"), Terms { ..terms, size: 0 }), 8)])
  expect relay.snapshot().records.is_empty()
}

// ## Drawn actions

// The transfers that a test's actions can be about. There are few, so that the actions collide.
data Scope { names: List<Text> = ["a"], sizes: List<Offset> = [30], deadlines: List<Second> = [50] }

type Choice = Int where 0 <= it <= 1

// One of a scope's transfers.
data Pick { name: Choice, size: Choice, deadline: Choice }

// How much of it a receiver has.
type Thirds = Int where 0 <= it <= 3

type Action =
  | send(Pick)
  | receive(Pick, Thirds)
  | pair(Pick, Thirds, sender_first: Bool)
  | deliver(Pick)  // a pair whose receiver has it all
  | book(Pick)
  | move(Pick)
  | cancel(Pick)
  | grant  // a second in which no end answers
  | run    // a second in which every pair keeps up
  | drop_ends
  | restart

fn Scope.name(self, pick: Pick) -> Text { @names[pick.name % @names.size] }

fn Scope.terms(self, pick: Pick) -> Terms {
  Terms {
    size: @sizes[pick.size % @sizes.size],
    deadline: @deadlines[pick.deadline % @deadlines.size],
  }
}

fn Scope.sender(self, pick: Pick) -> Request {
  Request { route: route(@name(pick)), terms: @terms(pick), role: :sender }
}

fn Scope.receiver(self, pick: Pick, thirds: Thirds) -> Request {
  Request { ..@sender(pick), role: :receiver(@terms(pick).size * thirds / 3) }
}

// As each end dials in, `on_dial` is given the relay before and after that, and the end.
fn Relay.play(edit self, action: Action, scope: Scope, on_dial: fn(Relay, edit Relay, EndId)) {
  var tx = Tx.for_test(), requests = List<Request>()
  now = @ledger.schedule.plan.start()
  match action {
    :send(pick) => requests = [scope.sender(pick)]
    :receive(pick, thirds) => requests = [scope.receiver(pick, thirds)]
    :pair(pick, thirds, sender_first) => {
      requests = [scope.receiver(pick, thirds), scope.sender(pick)]
      if sender_first { requests.reverse() }
    }
    :deliver(pick) => requests = [scope.sender(pick), scope.receiver(pick, 3)]
    :book(pick) => {
      Terms { size, deadline } = scope.terms(pick)
      _ = @book_for(scope.name(pick), size, now + 2, deadline)
    }
    :move(pick) => _ = @move_to(scope.name(pick), now + 2, scope.terms(pick).deadline)
    :cancel(pick) => _ = @cancel(edit tx, route(scope.name(pick)))
    :grant => @tick(edit tx, now)
    :run => _ = @run_second(now, @lines.keys().map(it => it.name))
    :drop_ends => @drop_ends()
    :restart => self = @restarted()
  }

  for request in requests {
    before = copy self
    id = @join(edit tx, request, 0)
    on_dial(before, edit self, id)
  }
}

test "whatever has happened, a restart keeps open transfers open and finished ones finished" (
  actions: [Action; 24],
) {
  var relay = quiet_relay()
  for action in actions {
    relay.play(action, Scope {}, (_, _, _) => {})
    again = relay.restarted()
    expect again.ledger.transfers.keys() == relay.ledger.transfers.keys()
    expect again.ledger.arrived.keys() == relay.ledger.arrived.keys()
  }
}

test "a promise isn't lost to an older one that the same restart ends" {
  var relay = quiet_relay(10)
  expect relay.ask("a", 30, 15) == :promised(15) and relay.ask("b", 10, 15) == :promised(15)
  _ = relay.run_up_to(10, "a", :asked)
  relay = restored(relay.snapshot(is_last: true), 12)
  expect relay.standing("a") == :lost(:outage) and relay.standing("b") == :promised
}

test "after a crash, the time that's left goes to a pair that kept up before one that stalled" {
  var relay = quiet_relay(10)
  expect relay.ask("stalled", 10, 14) == :promised(14) and relay.ask("b", 10, 14) == :promised(14)
  _ = relay.run_up_to(10, "stalled", :asked)
  relay = restored(relay.snapshot(), 12)
  expect relay.standing("stalled") == :lost(:outage) and relay.standing("b") == :promised
}

// The last snapshot is from the second of the crash or the one before, and may miss that second's
// receipts. A second that isn't saved is taken back from those that it was planned for, and
// so are the grants that ran out as it began.
test "if a crash misses no second, a promise that it takes no bytes back from is kept" (
  world: World,
  requests: [(Bytes, Slack, Start?); 4],
  turns: [([Stage; 4], Bool); 5],
) {
  timetable: Timetable = copy world.timetable().value
  roster = Roster { scanners: ["ct"], engineers: ["ann"] }
  var relay = relay_on(timetable), tx = Tx.for_test()
  for n, (size, slack, start) in requests { relay.ask_for_earliest("t{n}", 0, size, slack, start) }

  jobs = Map.of(relay.ledger.transfers.keys(), it => (it, relay.ledger.job_of(it)))
  var latest = relay.snapshot()
  for now, (stages, saves_receipts) in turns {
    earlier = copy latest
    planned = earlier.records.keys().filter(it => earlier.records[it].next_grant > 0)
    late = relay.lines.keys_where((_, line) => not line.pipe.is_on_time(now))
    expect planned.sum(it => earlier.records[it].next_grant) <= rate_at(timetable, now)
    expect planned.all(it => can_move(timetable, jobs[it], now))

    relay.tick(edit tx, now)
    latest = relay.snapshot()
    for n, stage in stages { relay.push_if_paired(now, "t{n}", stage) }
    if saves_receipts { latest = relay.snapshot() }

    for (saved, excused) in [(latest, List<Route>()), (earlier, planned + late)] {
      restarted = Relay.restore(saved, roster, timetable, now + 1)
      for it in relay.ledger.transfers.keys() {
        Transfer { job, size, standing, .. } = copy relay.ledger.transfers.at(it)
        taken_back = size - relay.ledger.schedule.needs.of(job) - saved.records[it].confirmed
        if standing is :promised and taken_back == 0 and not excused.has(it) {
          expect restarted.ledger.transfers.at(it).standing == :promised
        }
      }
    }
  }
}

// Notes each transfer that an end has heard is done, and forgets one that's been asked for again.
fn Relay.listen_for_arrivals(edit self, edit done: Set<Terms>) {
  for id in @ends.keys() {
    Request { terms, role, .. } = copy @ends.at(id).request
    notices = @take_notices(id)
    if notices.has(:done) { done.add(terms) }
    if role is :receiver(has) and has < terms.size and notices == [:waiting] {
      done.swap_remove(terms)
    }
  }
}

// Expects each way of asking after a transfer to hear DONE, and to disturb nobody.
fn Relay.expect_arrival(self, terms: Terms) {
  var relay = copy self
  for role in [protocol.Role.sender, :receiver(terms.size)] {
    id = relay.dial("a", terms.size, terms.deadline, role)
    expect relay.take_notices(id) == [:done]
  }

  expect relay.book_for("a", terms.size, 0, terms.deadline) == :done
  expect relay.list("ann") == @list("ann")
  for id in @ends.keys() { expect relay.ends.at(id) == @ends.at(id) }
}

test "however its name is used, a transfer stays done until its receiver asks for it again" (
  actions: [Action; 24],
) {
  scope = Scope { sizes: [5, 6], deadlines: [50, 51] }
  var relay = quiet_relay(), done = Set<Terms>()
  for action in actions {
    relay.play(action, scope, (_, after, _) => after.listen_for_arrivals(edit done))
    relay.listen_for_arrivals(edit done)
    for terms in done {
      relay.expect_arrival(terms)
      expect relay.ledger.transfers.get(route("a"))?.terms() != terms
    }
  }
}
