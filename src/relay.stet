// The state that all connections share: who is dialed in, and which transfers have been accepted.
// Nothing here waits. A change runs on a draft, so if it fails, the state stays as it was.
//
// This file has the state and its claims, and each part has one kind of change or question.
part dialing, bookings, moves, cancels, leaving, notices, listings, pacing
part snapshots, restarts, proofs/relay

import shared_state { SharedState, Table, Tx, Visitor }
import tasks
import ./ledgers { ArrivalNumber, Cancels, Ledger, SnapshotNumber, Transfer }
import ./parties { Name, Roster, Scanner }
import ./pipes { Ask, Chunk, Debt, Pipe }
import ./protocol {
  Booking, Cause, Dialed, Entry, Move, Notice, Offset, Request, Route, Standing, Terms, TransferKey,
}
import ./schedules
import ./seconds { Second, turnaround }
import ./spans { Job, Shares }
import ./tables
import ./timetable { Timetable }

const abandoned_after = 24 * 60 * 60  // seconds after its deadline

pub shared port Shared = SharedState<Relay>

// An end is a connection that has made a request. Only its own task writes to its socket, so what
// it has to be told waits in `notices`.
pub type EndId = Int

type End {
  request: Request,
  scanner: Scanner,
  notices: List<Notice> = [],
  debt: Debt = pipes.no_debt(),  // what it had in flight when its line ended
  is_cut: Bool = false,
}

const end_changed = tasks.Notify.new()
const end_was_cut = tasks.Notify.new()

// This is woken whenever there may be something new for the end's task to do.
pub fn news_for(id: EndId) -> tasks.Notify { end_changed.derive(id) }

pub fn cut_of(id: EndId) -> tasks.Notify { end_was_cut.derive(id) }

// Both ends of a transfer, while they're connected. If either leaves, the other is sent away too.
type Line { sender: EndId, receiver: EndId, pipe: Pipe }

fn Line.ends(self) -> [EndId; 2] { [@sender, @receiver] }

// Whether this is one of its ends, and has yet to send or confirm some bytes.
spec fn Line.has_in_flight(self, id: EndId) -> Bool {
  (id == @sender and @pipe.taken_in() < @pipe.requested)
    or (id == @receiver and @pipe.confirmed < @pipe.forwarded)
}

// Whether it has the same ends, has handed on as much, and has been sent nothing new.
spec fn Line.carries_on_from(self, was: Line) -> Bool {
  @sender == was.sender
    and @receiver == was.receiver
    and @pipe.forwarded == was.pipe.forwarded
    and (@pipe.sent.is_empty() or (@pipe.origin == was.pipe.origin and @pipe.sent == was.pipe.sent))
}

pub type Relay {
  ledger: Ledger,
  ends: Table<EndId, End> = Table(),
  waiting: Table<Route, EndId> = Table(),  // an end whose partner hasn't dialed in
  lines: Table<Route, Line> = Table(),
  last_end: EndId = 0,
}
  // **Parties.** A line joins a sender and a receiver who both asked for its route, on its terms.
  claim are_matched(@lines, @waiting, @ends)
  claim every route: Route {
    if @lines.get(route) is some(line) {
      @ledger.transfers.get(route) is some(transfer)
        and @ends.get(line.sender)?.request.terms == transfer.terms()
    }
  }
  // **Needs.** The schedule counts just the bytes of a transfer that its own pipe hasn't been
  // granted.
  claim every route: Route { is_in_step(@ledger, @lines, route) }
  // **Sessions and starts.** A pipe's latest grant is for a second that has begun, isn't before its
  // transfer's start, and is clear of the sessions.
  claim every route: Route {
    if @lines.get(route) is some(line) and @ledger.transfers.get(route) is some(transfer) {
      is_clear(
        line.pipe,
        transfer.job,
        @ledger.schedule.plan.timetable,
        @ledger.schedule.plan.start(),
      )
    }
  }
  claim every id: EndId {
    if @ends.has(id) { id <= @last_end }
  }
  // **Contents.** No other change adds to a line's bytes, or makes its receiver skip or repeat any.
  claim every pub method except [accept, next_chunk] {
    every route: Route {
      if (old @lines).get(route) is some(was) and @lines.get(route) is some(line) {
        line.carries_on_from(was)
      }
    }
  }
  // **Cuts.** However a line ends, its ends owe what they had in flight, unless they're cut or
  // gone.
  claim every pub method except [confirm] {
    every route: Route {
      if (old @lines).get(route) is some(was) and not @lines.has(route) {
        has_left_its_debts(@ends, was)
      }
    }
  }
  // **Losses.** A promise that was lost before a change began isn't given back by it. Only a
  // move makes a new one.
  claim every pub method except [move] { @ledger.keeps_the_losses_of(old @ledger) }
  // **Bookings.** Nothing else changes an open transfer's times, past or present, or whose booking
  // it is.
  claim every pub method except [move] { @ledger.keeps_the_bookings_of(old @ledger) }
  // **Arrivals.** Only later arrivals can make the relay forget one, apart from what `join` says.
  claim every pub method except [join] { @ledger.keeps_the_arrivals_of(old @ledger) }
  // **Cancels.** Only later cancels can make the relay forget one.
  claim every pub method except [cancel] { identical(@ledger.cancels, old @ledger.cancels) }

// **Deadlines.** A pipe whose transfer still has its promise has been granted it all in good time.
pub proof fn a_promised_pipe_is_granted_in_time(relay: Relay, route: Route) {
  claim if relay.lines.get(route) is some(line)
      and relay.ledger.transfers.get(route) is some(transfer) {
    if transfer.standing is :promised
        and relay.ledger.schedule.plan.start() + turnaround > transfer.job.deadline {
      line.pipe.granted == transfer.size
    }
  }

  if relay.ledger.transfers.get(route) is some(transfer)
      and transfer.standing is :promised
      and relay.ledger.schedule.plan.start() + turnaround > transfer.job.deadline {
    schedules.nothing_is_left_near_a_deadline(relay.ledger.schedule, transfer.job)
  }
}

spec fn is_in_step(ledger: Ledger, lines: Table<Route, Line>, route: Route) -> Bool {
  transfer = ledger.transfers.get(route) else return true
  if lines.get(route) is some(line) {
    line.pipe.confirmed == transfer.confirmed
      and ledger.need_of(route) == transfer.size - line.pipe.granted
  } else {
    ledger.need_of(route) == transfer.size - transfer.confirmed
  }
}

spec fn is_clear(pipe: Pipe, job: Job, timetable: Timetable, start: Second) -> Bool {
  grant = pipe.grants.last() else return true
  job.start <= grant.second < start and not timetable.is_closed(job.scanner, grant.second)
}

spec fn are_matched(
  lines: Table<Route, Line>,
  waiting: Table<Route, EndId>,
  ends: Table<EndId, End>,
) -> Bool {
  (every route: Route {
    if lines.get(route) is some(line) {
      is_seated(ends, line.sender, route)
        and is_seated(ends, line.receiver, route)
        and ends.get(line.sender) is some(sender)
        and ends.get(line.receiver) is some(receiver)
        and sender.request.role is :sender
        and receiver.request.role is :receiver(_)
        and sender.request.terms == receiver.request.terms
    }
  })
    and every route: Route {
      if waiting.get(route) is some(id) { is_seated(ends, id, route) and not lines.has(route) }
    }
}

spec fn has_left_its_debts(ends: Table<EndId, End>, line: Line) -> Bool {
  owes(ends, line.sender, line.pipe, line.pipe.taken_in(), line.pipe.requested)
    and owes(ends, line.receiver, line.pipe, line.pipe.confirmed, line.pipe.forwarded)
}

spec fn owes(ends: Table<EndId, End>, id: EndId, pipe: Pipe, from: Int, to: Int) -> Bool {
  end = ends.get(id) else return true
  end.is_cut or end.debt.is_for(pipe, from, to)
}

// Whether this end has asked for the route, and hasn't been cut or left with a debt.
spec fn is_seated(ends: Table<EndId, End>, id: EndId, route: Route) -> Bool {
  ends.get(id) is some(end) and end.request.route == route and not end.is_cut and end.debt.is_paid()
}

// Whether every other transfer has the promise, the progress and the line that it had.
spec fn Relay.leaves_others_as_in(self, before: Relay, route: Route) -> Bool {
  @ledger.leaves_others_as_in(before.ledger, route) and every other: Route {
    other == route or identical(@lines.get(other), before.lines.get(other))
  }
}

// Whether the transfer on this route is as it was, if nothing could yet have been granted to it.
spec fn Relay.spares_unstarted(self, before: Relay, route: Route) -> Bool {
  was = before.ledger.transfers.get(route) else return true
  was.job.start < before.ledger.schedule.plan.start() or @ledger.transfers.get(route) == was
}

pub fn share(take relay: Relay) -> SharedState<Relay> {
  shared_state.new(relay, Relay.visit_tables)
}

fn Relay.visit_tables(edit self, edit visitor: Visitor) {
  @ledger.visit_tables(edit visitor)
  @ends.visit(edit visitor)
  @waiting.visit(edit visitor)
  @lines.visit(edit visitor)
}

pub fn Relay.is_open(self, route: Route) -> Bool { @ledger.transfers.has(route) }
