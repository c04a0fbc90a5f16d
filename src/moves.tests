import ./ledgers { max_open_transfers }
import ./worlds { all_fit, Bytes, FewScanners, Start, steady, Time, World }

// Takes away the promise of any booking that has to move between the seconds 10 and 20.
fn Relay.lose_promises(edit self) {
  var tx = Tx.for_test()
  @change_timetable(edit tx, steady([timetable.Session { scanner: 0, start: 10, end: 20 }]))
  @change_timetable(edit tx, steady([]))
}

test "a move can use its own old time, and frees what it leaves" {
  var relay = quiet_relay()
  expect relay.book_for("a", 50, 10, 16) == :promised(16)
  expect relay.move_to("a", 12, 17) == :refused(18)
    and relay.book_for("b", 20, 10, 13) == :refused(18)
  expect relay.move_to("a", 12, 18) == :promised(18)
    and relay.book_for("b", 20, 10, 13) == :promised(13)
  expect relay.move_to("a", 10, 16) == :refused(18)
}

test "a move keeps the booker and the progress, and needs time only for the rest" {
  var relay = quiet_relay()
  expect relay.book_for("a", 50, 10, 16, "ct") == :promised(16)
  expect relay.ask("a", 50, 16, has: 30) == :promised(16)
  expect relay.move_to("a", 20, 22) == :refused(23) and relay.move_to("a", 20, 23) == :promised(23)
  if each(false, true) { relay = relay.restarted() }
  expect relay.ledger.count_bookings("ct") == 1 and relay.list("ann")[0].confirmed == 30
}

test "a move that's refused or repeated changes nothing, and disturbs no end" {
  var relay = quiet_relay()
  expect relay.book_for("a", 50, 10, 16) == :promised(16)
    and relay.ask("a", 50, 16) == :promised(16)
  is_lost = each(false, true)
  if is_lost { relay.lose_promises() }

  before = copy relay
  expect relay.move_to("a", 11, 16) == :refused(17) and relay.move_to("a", 30, 20) == :refused(36)
  expect relay.move_to("a", seconds.end_of_time, 16) == :refused(none)
  if not is_lost { expect relay.move_to("a", 10, 16) == :promised(16) }
  expect relay.ledger.transfers.at(route("a")) == before.ledger.transfers.at(route("a"))
  expect relay.lines.keys() == before.lines.keys()
  for id in before.ends.keys() { expect relay.ends.at(id) == before.ends.at(id) }
}

test "a new deadline sends the ends away, and otherwise only a pair that was lost hears of a move" {
  var relay = quiet_relay()
  expect relay.book_for("a", 50, 10, 16) == :promised(16)
  roles = [protocol.Role.sender, :receiver(0)][each(0, 1)..each(1, 2)]
  ends = roles.map(role => relay.dial("a", 50, 16, role))
  is_lost = each(false, true)
  if is_lost { relay.lose_promises() }
  for id in ends { _ = relay.take_notices(id) }
  dialed = relay.list("ann")[0].dialed

  (start, deadline) = each((10, 16), (5, 16), (10, 17))
  expect relay.move_to("a", start, deadline) == :promised(deadline)
  heard: List<Notice> = if deadline != 16 {
    [:error(:mismatch(Terms { size: 50, deadline }))]
  } else if is_lost and ends.size == 2 {
    [:promised(16)]
  } else {
    []
  }

  for id in ends {
    expect relay.take_notices(id) == heard and not relay.is_cut(id)
  }

  expect relay.list("ann")[0].dialed == if deadline == 16 { dialed } else { :neither }
  expect relay.standing("a") == :promised
}

test "a booking can't be moved once its start has begun, by the clock or by the plan" {
  var relay = quiet_relay(9)
  expect relay.book_for("a", 50, 10, 100) == :promised(100)
  _ = relay.run_second(9, [])
  start = each(10, 50)
  expect relay.move_to("a", start, 100, now: 10) == :error(:started)
  var in_time = copy relay
  expect in_time.move_to("a", start, 100, now: 9) == :promised(100)

  _ = relay.run_second(10, [])
  expect relay.move_to("a", start, 100, now: each(9, 10, 11)) == :error(:started)
}

test "only an open transfer that was booked can be moved" {
  var relay = quiet_relay(), tx = Tx.for_test()
  expect relay.ask("unbooked", 5, 20) == :promised(20)
    and relay.book_for("done", 0, 10, 20) == :done
  expect relay.book_for("canceled", 5, 10, 20) == :promised(20)
  expect relay.cancel(edit tx, route("canceled"))
  _ = relay.dial("waiting", 5, 20, :sender)
  name = each("unbooked", "done", "canceled", "waiting", "other")
  expect relay.move_to(name, 10, 20) == :error(:unknown)
}

test "a booking can't be moved to the terms of a canceled transfer" {
  var relay = quiet_relay(), tx = Tx.for_test()
  expect relay.book_for("a", 50, 10, 20) == :promised(20) and relay.cancel(edit tx, route("a"))
  expect relay.book_for("a", 50, 10, 30) == :promised(30)
  expect relay.move_to("a", 12, 20) == :error(:canceled)
    and relay.book_for("a", 50, 10, 30) == :promised(30)
  expect relay.move_to("a", 12, 21) == :promised(21)
}

test "a move needs no free place among the open transfers" {
  var relay = quiet_relay()
  expect relay.book_for("a", 1, 50, 100) == :promised(100)
  for n in 1..max_open_transfers { expect relay.ask("t{n}", 1, 100) == :promised(100) }
  expect relay.move_to("a", 60, 110) == :promised(110)
}

test "a booking that the clock has gone back on can be moved, and stays on trial" {
  var relay = quiet_relay(10)
  expect relay.book_for("a", 50, 10, 50) == :promised(50)
    and relay.ask("a", 50, 50) == :promised(50)
  _ = relay.run_up_to(10, "a", :asked)
  relay.interrupt(:clock_set_back)
  expect relay.move_to("a", 20, 60) == :promised(60)
  expect relay.is_on_trial("a") and relay.ledger.on_trial.size == 1
}

// ## Against a model

// The model keeps the bookings in the order of their latest promises.
data Booked { name: Text, job: Job, size: Size, is_promised: Bool = true }

fn Booked.route(self) -> Route {
  Route { sender: "ct{@job.scanner}", receiver: "ann", name: @name }
}

fn promises_among(bookings: [Booked]) -> List<(Job, Size)> {
  bookings.filter(it => it.is_promised).map(it => (it.job, it.size))
}

// Returns what the model answers to a move before any second has begun.
fn move_in_model(edit bookings: List<Booked>, timetable: Timetable, at: Size, job: Job) -> Notice {
  was = copy bookings[at]
  if was.is_promised and job == was.job { return :promised(job.deadline) }

  others = promises_among(bookings.filter(it => it.name != was.name))
  if all_fit(timetable, 1, others + [(job, was.size)]) {
    _ = bookings.remove(at)
    bookings.push(Booked { ..was, job, is_promised: true })
    return :promised(job.deadline)
  }

  for deadline in 0..100 {
    if all_fit(timetable, 1, others + [(Job { ..job, deadline }, was.size)]) {
      return :refused(deadline)
    }
  }

  :refused(none)
}

type Revision = move(u8, Start, Time) | new_timetable(World) | restart

test "a move is answered as the model says, and the promises are then kept in its order" (
  world: World,
  requests: [(FewScanners, Start, Bytes); 4],
  revisions: [Revision; 10],
) {
  roster = Roster { scanners: ["ct0", "ct1", "ct2"], engineers: ["ann"] }
  var timetable = world.timetable(), tx = Tx.for_test(), model = List<Booked>()
  var relay = relay_on(timetable, 1)
  for n, (scanner, start, size) in requests {
    job = Job { serial: 0, scanner, start: start + 1, deadline: 16 }
    booked = Booked { name: "t{n}", job, size }
    terms = Terms { size, deadline: job.deadline }
    booking = Booking { route: booked.route(), terms, start: job.start, party: "ann" }
    if relay.book(booking, scanner) is :promised(_) { model.push(booked) }
  }

  for revision in revisions {
    match revision {
      :move(choice, start, deadline) => if model.size > 0 {
        at = choice % model.size
        job = Job { ..model[at].job, start: start + 1, deadline: deadline + 2 }
        request = Move { route: model[at].route(), start: job.start, deadline: job.deadline }
        expect relay.move(edit tx, request, 0) == move_in_model(edit model, timetable, at, job)
      }
      :new_timetable(next) => {
        timetable = next.timetable()
        relay.change_timetable(edit tx, timetable)
        for at in 0..model.size {
          if not all_fit(timetable, 1, promises_among(model[..at + 1])) {
            model[at].is_promised = false
          }
        }
      }
      :restart => relay = Relay.restore(relay.snapshot(), roster, timetable, 1)
    }

    for booked in model {
      transfer = relay.ledger.transfers.at(booked.route())
      expect Job { ..transfer.job, serial: 0 } == booked.job
      expect (transfer.standing is :promised) == booked.is_promised
    }
  }
}
