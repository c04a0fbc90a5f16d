import ./worlds { all_fit, Bytes, can_move, FewScanners, rate_at, shortfall, Start, Time, World }

test "a transfer moves at the link's rate, and both ends hear when it's done" {
  var relay = quiet_relay()
  expect relay.ask("a", 25, 4) == :promised(4)
  for now, bytes in [10, 10, 5] { expect relay.run_second(now, ["a"]) == [bytes] }
  for id in relay.ends.keys() { expect relay.take_notices(id) == [:done] }
  expect relay.ledger.schedule.promised.is_empty()
}

test "a second is granted only once" {
  var relay = quiet_relay()
  expect relay.ask("a", 25, 4) == :promised(4)
  expect relay.run_second(0, ["a"]) == [10] and relay.run_second(0, ["a"]) == [0]
}

test "an end that gets ahead of the relay is sent away" {
  var relay = quiet_relay(), tx = Tx.for_test()
  expect relay.ask("a", 25, 4) == :promised(4)
  Line { sender, receiver, .. } = copy relay.lines.at(route("a"))
  expect relay.accept(edit tx, sender, "early", 0) == 0
  relay.confirm(edit tx, receiver, 25)
  expect relay.take_notices(sender) == [:error(:unasked)]
  expect relay.take_notices(receiver) == [:error(:receipt)]
}

test "a silent sender's time is lent after two seconds, and it loses only its own promise" {
  var relay = quiet_relay()
  expect relay.ask("stuck", 50, 6) == :promised(6) and relay.ask("b", 50, 11) == :promised(11)
  stuck = relay.lines.at(route("stuck")).sender
  for now, bytes in [0, 0, 10, 10, 10, 10] {
    expect relay.run_second(now, ["b"]) == [bytes]
    _ = relay.next_ask(stuck, now)
  }

  expect relay.is_cut(stuck) and relay.ask("stuck", 50, 6) == :lost(:stalled)
  expect relay.standing("b") == :promised
}

test "ends are cut exactly when bytes that were asked for are taken back" {
  var relay = quiet_relay(10)
  expect relay.ask("a", 100, 50) == :promised(50)
  stage = each(Stage.all)
  ends = relay.run_up_to(10, "a", stage)
  relay.interrupt(each(Interruption.all))
  for id in ends { expect relay.is_cut(id) == (stage is :asked | :forwarded) }
  expect relay.standing("a") == :promised
}

// ## Whose promise is lost

test "bytes that a session takes back from a stalled receiver cost only its own promise" {
  var relay = quiet_relay(10)
  expect relay.ask("a", 20, 15) == :promised(15) and relay.ask("b", 10, 15) == :promised(15)
  _ = relay.run_up_to(10, "a", :forwarded)
  relay.interrupt(:session)
  expect relay.standing("a") == :lost(:timetable) and relay.standing("b") == :promised
}

test "bytes that a session takes back from a stalled sender cost only its own promise" {
  var relay = quiet_relay(10)
  expect relay.ask("a", 20, 15) == :promised(15) and relay.ask("b", 10, 15) == :promised(15)
  _ = relay.run_up_to(10, "a", :asked)
  relay.interrupt(:session)
  expect relay.standing("a") == :lost(:timetable) and relay.standing("b") == :promised
}

test "a promise isn't lost to an older one that the same session ends" {
  var relay = quiet_relay(10)
  expect relay.ask("a", 30, 15) == :promised(15) and relay.ask("b", 10, 15) == :promised(15)
  _ = relay.run_up_to(10, "a", :forwarded)
  relay.interrupt(:session)
  expect relay.standing("a") == :lost(:timetable) and relay.standing("b") == :promised
}

test "a promise isn't lost to an older one that the same outage ends" {
  var relay = quiet_relay(10)
  expect relay.ask("a", 20, 15) == :promised(15) and relay.ask("b", 20, 15) == :promised(15)
  _ = relay.run_up_to(10, "a", :asked)
  expect relay.run_second(12, ["b"]) == [10]
  expect relay.standing("a") == :lost(:outage) and relay.standing("b") == :promised
}

test "when two transfers stall and there's time to save one, they aren't both lost" {
  var relay = quiet_relay()
  expect relay.ask("a", 5, 3) == :promised(3) and relay.ask("b", 15, 3) == :promised(3)
  relay.drop_ends()
  _ = relay.run_second(0, [])
  expect relay.standing("a") == :promised and relay.standing("b") == :lost(:stalled)
}

test "when the relay loses time, the oldest promises are kept" {
  var relay = quiet_relay()
  expect relay.ask("a", 50, 11) == :promised(11) and relay.ask("b", 50, 11) == :promised(11)
  expect relay.run_second(3, ["a", "b"]) == [10, 0]
  expect relay.standing("a") == :promised and relay.standing("b") == :lost(:outage)
}

test "a clock that's set back costs no promise" {
  var relay = quiet_relay(100)
  expect relay.ask("a", 50, 106) == :promised(106)
  expect relay.run_second(100, ["a"]) == [10] and relay.run_second(50, ["a"]) == [10]
  expect relay.standing("a") == :promised
}

// Expects that none of the promises that were lost since `before` would fit beside those that are
// left. It looks at the time from `start` on, whose first second the `absent` can't use.
fn Relay.expect_no_needless_loss(self, before: Relay, start: Second, absent: [Route]) {
  var kept = List<(Job, Size)>(), lost = List<(Job, Size)>()
  for route in @ledger.transfers.keys() {
    Transfer { job, size, confirmed, standing, .. } = copy @ledger.transfers.at(route)
    earlier = @lines.get(route)?.pipe.grants.last_where(it => it.second < start)?.end
    need: Size = size - (earlier else confirmed)
    if standing is :promised {
      expect before.ledger.transfers.at(route).standing == :promised
      kept.push((job, need))
    } else if before.ledger.transfers.at(route).standing is :promised {
      lost.push((job, need))
    }
  }

  timetable = @ledger.schedule.plan.timetable
  absent_jobs = absent.map(route => @ledger.job_of(route))
  for promise in lost {
    expect not all_fit(timetable, start, kept + [promise], absent_jobs)
  }
}

// After the relay has lost so many seconds, each pair's bytes get as far as its stage.
data Turn { seconds_lost: Slack, stages: [Stage; 4], new_world: World? }

test "whatever takes a promise away, it doesn't fit beside those that are kept" (
  world: World,
  requests: [(FewScanners, Bytes, Slack, Start?); 4],
  turns: [Turn; 6],
) {
  var relay = relay_on(world.timetable()), tx = Tx.for_test()
  for n, (scanner, size, slack, start) in requests {
    relay.ask_for_earliest("t{n}", scanner, size, slack, start)
  }

  for turn in turns {
    var before = copy relay
    now: Second = relay.ledger.schedule.plan.start() + turn.seconds_lost
    relay.tick(edit tx, now)
    absent = relay.ledger.transfers.keys().filter(route => {
      not relay.lines.has(route)
        or (turn.seconds_lost == 0 and not before.lines.at(route).pipe.is_on_time(now))
    })

    relay.expect_no_needless_loss(before, now, absent)
    for n, stage in turn.stages { relay.push_if_paired(now, "t{n}", stage) }

    if turn.new_world is some(next) {
      before = relay
      relay.change_timetable(edit tx, next.timetable())
      relay.expect_no_needless_loss(before, now + 1, [])
    }
  }
}

test "a promise that would outlast a change if the others kept up, outlasts it if they stall" (
  world: World,
  requests: [(FewScanners, Bytes, Slack, Start?); 4],
  stages: [Stage; 4],
  new_world: World?,
) {
  var relay = relay_on(world.timetable()), tx = Tx.for_test()
  for n, (scanner, size, slack, start) in requests {
    relay.ask_for_earliest("t{n}", scanner, size, slack, start)
  }

  for now in 0..2 {
    relay.tick(edit tx, now)
    for n, stage in stages { relay.push_if_paired(now, "t{n}", stage) }
  }

  var unstalled = copy relay
  for n, stage in stages {
    if stage is :asked | :forwarded { unstalled.push_if_paired(1, "t{n}", :confirmed) }
  }

  if new_world is some(next) {
    relay.change_timetable(edit tx, next.timetable())
    unstalled.change_timetable(edit tx, next.timetable())
  } else {
    relay.tick(edit tx, 3)
    unstalled.tick(edit tx, 3)
  }

  for n, stage in stages {
    would_be_kept = unstalled.ledger.transfers.get(route("t{n}"))?.standing == :promised
    if would_be_kept and stage is :granted | :confirmed {
      expect relay.standing("t{n}") == :promised
    }
  }
}

// ## Trials

test "a transfer goes on trial just if an end is cut, even after their line has ended" {
  var relay = quiet_relay(10), tx = Tx.for_test()
  expect relay.ask("a", 100, 50) == :promised(50)
  ends = relay.run_up_to(10, "a", each(Stage.all))
  if each(false, true) { _ = relay.dial("a", 100, 50, :sender) }
  expect not relay.is_on_trial("a")
  relay.interrupt(each(Interruption.all))
  expect relay.is_on_trial("a") == ends.any(id => relay.is_cut(id))

  expect not relay.restarted().is_on_trial("a")
  expect relay.cancel(edit tx, route("a")) and relay.ledger.on_trial.is_empty()
}

test "a trial ends only with a whole grant, and the ends that were cut can't begin it again" {
  var relay = quiet_relay(10), tx = Tx.for_test()
  expect relay.ask("a", 100, 50) == :promised(50)
  cut_ends = relay.run_up_to(10, "a", :forwarded)
  relay.interrupt(:expiry)
  expect relay.ask("a", 100, 50, has: 10) == :promised(50)

  receiver = relay.run_up_to(13, "a", :forwarded)[1]
  for total in [19, 21] { relay.confirm(edit tx, receiver, total) }
  expect relay.is_on_trial("a")
  relay.confirm(edit tx, receiver, 20)
  relay.tick(edit tx, 14)
  for id in cut_ends { relay.leave(edit tx, id) }
  expect not relay.is_on_trial("a")
}

test "a canceled transfer's cut doesn't put the next one of its name on trial" {
  var relay = quiet_relay(10), tx = Tx.for_test()
  expect relay.ask("a", 100, 50) == :promised(50)
  sender = relay.run_up_to(10, "a", :asked)[0]
  expect relay.cancel(edit tx, route("a")) and relay.ask("a", 100, 51) == :promised(51)
  expect relay.leave(edit tx, sender) and not relay.is_on_trial("a")
}

// Hangs up a transfer's ends, and dials in again. Returns whether either of them was cut.
fn Relay.redial(edit self, it: Route) -> Bool {
  var tx = Tx.for_test(), was_cut = false
  for id in @ends.keys_where((_, end) => end.request.route == it) {
    if @leave(edit tx, id) { was_cut = true }
  }

  transfer = copy @ledger.transfers.at(it)
  for role in [protocol.Role.sender, :receiver(transfer.confirmed)] {
    _ = @join(edit tx, Request { route: it, terms: transfer.terms(), role }, transfer.job.scanner)
  }

  was_cut
}

// Grants a second. Expects that while anyone is short of their turn, those `on_trial` get no more
// than a hundredth each, and what their promises can't do without.
fn Relay.expect_fair_second(edit self, now: Second, on_trial: Set<Route>) {
  var tx = Tx.for_test()
  ready = @lines.keys_where((_, line) => line.pipe.is_on_time(now))
  before = copy self
  @tick(edit tx, now)

  timetable = @ledger.schedule.plan.timetable
  hundredth = (rate_at(timetable, now) + 99) / 100
  var promises = List<(Job, Size)>(), held_back = List<Job>(), excess = 0, is_anyone_short = false
  for it in @ledger.transfers.keys() {
    Transfer { job, standing, .. } = copy @ledger.transfers.at(it)
    grant = if ready.has(it) {
      @lines.at(it).pipe.granted - before.lines.at(it).pipe.granted
    } else {
      0
    }

    need: Size = @ledger.schedule.needs.of(job) + grant
    if standing is :promised { promises.push((job, need)) }
    if on_trial.has(it) or not ready.has(it) { held_back.push(job) }
    if on_trial.has(it) { excess += max(grant - hundredth, 0) }

    turn = if on_trial.has(it) { min(need, hundredth) } else { need }
    is_free = ready.has(it) and can_move(timetable, Job { ..job, deadline: 100 }, now)
    if is_free and grant < turn { is_anyone_short = true }
  }

  if is_anyone_short {
    expect excess <= shortfall(timetable, now, promises, held_back)
  }
}

// In one second, a pair's bytes get as far as a stage. It dials in again if it has been cut.
data Conduct { stage: Stage, hangs_up: Bool }

test "however a pair was cut, it takes no more than it must from others until it has kept up" (
  world: World,
  requests: [(FewScanners, Bytes, Time, Start?); 4],
  conducts: [[Conduct; 4]; 10],
) {
  var relay = relay_on(world.timetable()), on_trial = Set<Route>()
  for n, (scanner, size, slack, start) in requests {
    relay.ask_for_earliest("t{n}", scanner, 2 * size, slack, start)
  }

  for now, pairs in conducts {
    relay.expect_fair_second(now, on_trial)
    for n, Conduct { stage, hangs_up } in pairs {
      it = route("t{n}")
      has_grant = relay.lines.get(it) is some(line) and not line.pipe.grants.is_empty()
      relay.push_if_paired(now, "t{n}", stage)
      if has_grant and stage is :confirmed { on_trial.swap_remove(it) }
      if relay.is_open(it) and (hangs_up or not relay.lines.has(it)) and relay.redial(it) {
        on_trial.add(it)
      }
    }

    expect relay.ledger.on_trial == Set.of(on_trial.keys().map(it => relay.ledger.job_of(it)))
  }
}
