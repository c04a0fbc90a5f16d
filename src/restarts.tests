import ./worlds { Bytes, can_move, rate_at, Start, World }

test "an arrival that was saved among the open transfers is still remembered, in its order" {
  terms = Terms { size: 5, deadline: 9 }
  record = Record { serial: 7, terms, confirmed: 5, standing: :promised }
  saved = Snapshot {
    number: 1,
    records: Map.of_pairs([(route("a"), record)]),
    cancels: Frozen.of(Map()),
  }

  var relay = restored(saved, 0)
  expect relay.ask("a", 0, 9) == :done
  expect relay.snapshot().arrivals
    == Map.of_pairs([((route("a"), terms), 7), ((route("a"), Terms { ..terms, size: 0 }), 8)])
  expect relay.snapshot().records.is_empty()
}

test "whatever has happened, a restart keeps open transfers open and finished ones finished" (
  actions: [Action; 24],
) {
  var relay = quiet_relay()
  for action in actions {
    relay.play(action, Scope {}, (_, _, _) => {})
    again = relay.restarted()
    expect again.ledger.transfers.keys() == relay.ledger.transfers.keys()
    expect again.ledger.arrived.keys() == relay.ledger.arrived.keys()
  }
}

test "a promise isn't lost to an older one that the same restart ends" {
  var relay = quiet_relay(10)
  expect relay.ask("a", 30, 15) == :promised(15) and relay.ask("b", 10, 15) == :promised(15)
  _ = relay.run_up_to(10, "a", :asked)
  relay = restored(relay.snapshot(is_last: true), 12)
  expect relay.standing("a") == :lost(:outage) and relay.standing("b") == :promised
}

test "after a crash, the time that's left goes to a pair that kept up before one that stalled" {
  var relay = quiet_relay(10)
  expect relay.ask("stalled", 10, 14) == :promised(14) and relay.ask("b", 10, 14) == :promised(14)
  _ = relay.run_up_to(10, "stalled", :asked)
  relay = restored(relay.snapshot(), 12)
  expect relay.standing("stalled") == :lost(:outage) and relay.standing("b") == :promised
}

// The last snapshot is from the second of the crash or the one before, and may miss that second's
// receipts. A second that isn't saved is taken back from those that it was planned for, and
// so are the grants that ran out as it began.
test "if a crash misses no second, a promise that it takes no bytes back from is kept" (
  world: World,
  requests: [(Bytes, Slack, Start?); 4],
  turns: [([Stage; 4], Bool); 5],
) {
  timetable: Timetable = copy world.timetable().value
  roster = Roster { scanners: ["ct"], engineers: ["ann"] }
  var relay = relay_on(timetable), tx = Tx.for_test()
  for n, (size, slack, start) in requests { relay.ask_for_earliest("t{n}", 0, size, slack, start) }

  jobs = Map.of(relay.ledger.transfers.keys(), it => (it, relay.ledger.job_of(it)))
  var latest = relay.snapshot()
  for now, (stages, saves_receipts) in turns {
    earlier = copy latest
    planned = earlier.records.keys().filter(it => earlier.records[it].next_grant > 0)
    late = relay.lines.keys_where((_, line) => not line.pipe.is_on_time(now))
    expect planned.sum(it => earlier.records[it].next_grant) <= rate_at(timetable, now)
    expect planned.all(it => can_move(timetable, jobs[it], now))

    relay.tick(edit tx, now)
    latest = relay.snapshot()
    for n, stage in stages { relay.push_if_paired(now, "t{n}", stage) }
    if saves_receipts { latest = relay.snapshot() }

    for (saved, excused) in [(latest, List<Route>()), (earlier, planned + late)] {
      restarted = Relay.restore(saved, roster, timetable, now + 1)
      for it in relay.ledger.transfers.keys() {
        Transfer { job, size, standing, .. } = copy relay.ledger.transfers.at(it)
        taken_back = size - relay.ledger.schedule.needs.of(job) - saved.records[it].confirmed
        if standing is :promised and taken_back == 0 and not excused.has(it) {
          expect restarted.ledger.transfers.at(it).standing == :promised
        }
      }
    }
  }
}
