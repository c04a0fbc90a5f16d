// The state that all connections share: who is dialed in, and which transfers have been accepted.
// Nothing here waits. A change runs on a draft, so if it fails, the state stays as it was.
part listings, pacing, snapshots, proofs/relay

import shared_state { SharedState, Table, Tx, Visitor }
import tasks
import ./ledgers { ArrivalNumber, Cancels, Ledger, Transfer }
import ./parties { Name, Roster, Scanner }
import ./pipes { Ask, Chunk, Debt, Pipe }
import ./protocol {
  Booking, Cause, Dialed, Entry, Move, Notice, Offset, Request, Route, Standing, Terms,
}
import ./schedules
import ./seconds { Second, turnaround }
import ./spans { Job, Shares }
import ./tables
import ./timetable { Timetable }

const abandoned_after = 24 * 60 * 60  // seconds after its deadline

pub shared port Shared = SharedState<Relay>

// An end is a connection that has made a request. Only its own task writes to its socket, so what
// it has to be told waits in `notices`.
pub type EndId = Int

type End {
  request: Request,
  scanner: Scanner,
  notices: List<Notice> = [],
  debt: Debt = pipes.no_debt(),  // what it had in flight when its line ended
  is_cut: Bool = false,
}

const end_changed = tasks.Notify.new()
const end_was_cut = tasks.Notify.new()

// This is woken whenever there may be something new for the end's task to do.
pub fn news_for(id: EndId) -> tasks.Notify { end_changed.derive(id) }

pub fn cut_of(id: EndId) -> tasks.Notify { end_was_cut.derive(id) }

// Both ends of a transfer, while they're connected. If either leaves, the other is sent away too.
type Line { sender: EndId, receiver: EndId, pipe: Pipe }

fn Line.ends(self) -> [EndId; 2] { [@sender, @receiver] }

// Whether this is one of its ends, and has yet to send or confirm some bytes.
spec fn Line.has_in_flight(self, id: EndId) -> Bool {
  (id == @sender and @pipe.taken_in() < @pipe.requested)
    or (id == @receiver and @pipe.confirmed < @pipe.forwarded)
}

// Whether it has the same ends, has handed on as much, and has been sent nothing new.
spec fn Line.carries_on_from(self, was: Line) -> Bool {
  @sender == was.sender
    and @receiver == was.receiver
    and @pipe.forwarded == was.pipe.forwarded
    and (@pipe.sent.is_empty() or (@pipe.origin == was.pipe.origin and @pipe.sent == was.pipe.sent))
}

pub type Relay {
  ledger: Ledger,
  ends: Table<EndId, End> = Table(),
  waiting: Table<Route, EndId> = Table(),  // an end whose partner hasn't dialed in
  lines: Table<Route, Line> = Table(),
  last_end: EndId = 0,
  last_snapshot: Int = 0,
}
  // **Parties.** A line joins a sender and a receiver who both asked for its route, on its terms.
  claim are_matched(@lines, @waiting, @ends)
  claim every route: Route {
    if @lines.get(route) is some(line) {
      @ledger.transfers.get(route) is some(transfer)
        and @ends.get(line.sender)?.request.terms == transfer.terms()
    }
  }
  // **Needs.** The schedule counts just the bytes of a transfer that its own pipe hasn't been
  // granted.
  claim every route: Route { is_in_step(@ledger, @lines, route) }
  // **Sessions and starts.** A pipe's latest grant is for a second that has begun, isn't before its
  // transfer's start, and is clear of the sessions.
  claim every route: Route {
    if @lines.get(route) is some(line) and @ledger.transfers.get(route) is some(transfer) {
      is_clear(
        line.pipe,
        transfer.job,
        @ledger.schedule.plan.timetable,
        @ledger.schedule.plan.start(),
      )
    }
  }
  claim every id: EndId {
    if @ends.has(id) { id <= @last_end }
  }
  // **Contents.** No other change adds to a line's bytes, or makes its receiver skip or repeat any.
  claim every pub method except [accept, next_chunk] {
    every route: Route {
      if (old @lines).get(route) is some(was) and @lines.get(route) is some(line) {
        line.carries_on_from(was)
      }
    }
  }
  // **Cuts.** However a line ends, its ends owe what they had in flight, unless they're cut or
  // gone.
  claim every pub method except [confirm] {
    every route: Route {
      if (old @lines).get(route) is some(was) and not @lines.has(route) {
        has_left_its_debts(@ends, was)
      }
    }
  }
  // **Losses.** A promise that was lost before a change began isn't given back by it. Only a
  // move makes a new one.
  claim every pub method except [move] { @ledger.keeps_the_losses_of(old @ledger) }
  // **Bookings.** Nothing else changes an open transfer's times, past or present, or whose booking
  // it is.
  claim every pub method except [move] { @ledger.keeps_the_bookings_of(old @ledger) }
  // **Arrivals.** Only later arrivals can make the relay forget one, apart from what `join` says.
  claim every pub method except [join] { @ledger.keeps_the_arrivals_of(old @ledger) }
  // **Cancels.** Only later cancels can make the relay forget one.
  claim every pub method except [cancel] { identical(@ledger.cancels, old @ledger.cancels) }

// **Deadlines.** A pipe whose transfer still has its promise has been granted it all in good time.
pub proof fn a_promised_pipe_is_granted_in_time(relay: Relay, route: Route) {
  claim if relay.lines.get(route) is some(line)
      and relay.ledger.transfers.get(route) is some(transfer) {
    if transfer.standing is :promised
        and relay.ledger.schedule.plan.start() + turnaround > transfer.job.deadline {
      line.pipe.granted == transfer.size
    }
  }

  if relay.ledger.transfers.get(route) is some(transfer)
      and transfer.standing is :promised
      and relay.ledger.schedule.plan.start() + turnaround > transfer.job.deadline {
    schedules.nothing_is_left_near_a_deadline(relay.ledger.schedule, transfer.job)
  }
}

spec fn is_in_step(ledger: Ledger, lines: Table<Route, Line>, route: Route) -> Bool {
  transfer = ledger.transfers.get(route) else return true
  if lines.get(route) is some(line) {
    line.pipe.confirmed == transfer.confirmed
      and ledger.need_of(route) == transfer.size - line.pipe.granted
  } else {
    ledger.need_of(route) == transfer.size - transfer.confirmed
  }
}

spec fn is_clear(pipe: Pipe, job: Job, timetable: Timetable, start: Second) -> Bool {
  grant = pipe.grants.last() else return true
  job.start <= grant.second < start and not timetable.is_closed(job.scanner, grant.second)
}

spec fn are_matched(
  lines: Table<Route, Line>,
  waiting: Table<Route, EndId>,
  ends: Table<EndId, End>,
) -> Bool {
  (every route: Route {
    if lines.get(route) is some(line) {
      is_seated(ends, line.sender, route)
        and is_seated(ends, line.receiver, route)
        and ends.get(line.sender) is some(sender)
        and ends.get(line.receiver) is some(receiver)
        and sender.request.role is :sender
        and receiver.request.role is :receiver(_)
        and sender.request.terms == receiver.request.terms
    }
  })
    and every route: Route {
      if waiting.get(route) is some(id) { is_seated(ends, id, route) and not lines.has(route) }
    }
}

spec fn has_left_its_debts(ends: Table<EndId, End>, line: Line) -> Bool {
  owes(ends, line.sender, line.pipe, line.pipe.taken_in(), line.pipe.requested)
    and owes(ends, line.receiver, line.pipe, line.pipe.confirmed, line.pipe.forwarded)
}

spec fn owes(ends: Table<EndId, End>, id: EndId, pipe: Pipe, from: Int, to: Int) -> Bool {
  end = ends.get(id) else return true
  end.is_cut or end.debt.is_for(pipe, from, to)
}

// Whether this end has asked for the route, and hasn't been cut or left with a debt.
spec fn is_seated(ends: Table<EndId, End>, id: EndId, route: Route) -> Bool {
  ends.get(id) is some(end) and end.request.route == route and not end.is_cut and end.debt.is_paid()
}

// Whether every other transfer has the promise, the progress and the line that it had.
spec fn Relay.leaves_others_as_in(self, before: Relay, route: Route) -> Bool {
  @ledger.leaves_others_as_in(before.ledger, route) and every other: Route {
    other == route or identical(@lines.get(other), before.lines.get(other))
  }
}

// Whether the transfer on this route is as it was, if nothing could yet have been granted to it.
spec fn Relay.spares_unstarted(self, before: Relay, route: Route) -> Bool {
  was = before.ledger.transfers.get(route) else return true
  was.job.start < before.ledger.schedule.plan.start() or @ledger.transfers.get(route) == was
}

pub fn share(take relay: Relay) -> SharedState<Relay> {
  shared_state.new(relay, Relay.visit_tables)
}

fn Relay.visit_tables(edit self, edit visitor: Visitor) {
  @ledger.visit_tables(edit visitor)
  @ends.visit(edit visitor)
  @waiting.visit(edit visitor)
  @lines.visit(edit visitor)
}

// ## Notices

fn Relay.tell(edit self, edit tx: Tx, ids: [EndId], notice: Notice) {
  // Nobody is told of a promise that the ledger doesn't hold.
  proved require if notice is :promised(deadline) {
    every id in ids {
      @ends.get(id) is some(end)
        and @ledger.transfers.get(end.request.route) is some(transfer)
        and transfer.standing is :promised
        and transfer.terms() == end.request.terms
        and deadline == end.request.terms.deadline
    }
  }

  // Nobody is told that a transfer is done unless that's remembered, for an end that misses it.
  proved require if notice is :done {
    every id in ids {
      @ends.get(id) is some(end) and @ledger.has_arrived(end.request.route, end.request.terms)
    }
  }

  claim identical(self, Relay { ..old self, ends: @ends }) and only_notices_differ(@ends, old @ends)
  claim if ids is [id] and (old @ends).get(id) is some(was) {
    @ends.get(id)?.notices == was.notices + [notice]
  }

  for at, id in ids {
    invariant only_notices_differ(@ends, old @ends)
    invariant if ids is [only] and (old @ends).get(only) is some(was) {
      @ends.get(only)?.notices == if at == 0 { was.notices } else { was.notices + [notice] }
    }

    @ends.at_to_edit(id).notices.push(notice)
    tx.wake_all(news_for(id))
  }
}

// Call this last, with the promises that were `held` before the change. Until then, one that has
// been withdrawn may be given back.
fn Relay.report_lost_promises(edit self, edit tx: Tx, held: Set<Job>) {
  claim identical(self, Relay { ..old self, ends: @ends }) and only_notices_differ(@ends, old @ends)

  for route in @ledger.transfers.keys() {
    Transfer { job, standing, .. } = copy @ledger.transfers.at(route)
    if standing is :lost(cause) and held.has(job) {
      log_loss(edit tx, route, cause)
      if @lines.get(route) is some(line) { @tell(edit tx, line.ends(), :lost(cause)) }
    }
  }
}

fn log_loss(edit tx: Tx, route: Route, cause: Cause) {
  tx.log_after_commit("{route} lost its promise: {cause}")
}

pub fn Relay.has_notices(self, id: EndId) -> Bool { not @ends.at(id).notices.is_empty() }

pub fn Relay.take_notices(edit self, id: EndId) -> List<Notice> {
  replace(edit @ends.at_to_edit(id).notices, [])
}

// Has these ends' connections reset at once, with no last line, and puts their transfer on trial.
fn cut(edit ends: Table<EndId, End>, edit ledger: Ledger, edit tx: Tx, ids: [EndId]) {
  claim has_cut(ends, old ends, ids) and ledger.differs_only_in_trials(old ledger)

  for at, id in ids {
    invariant has_cut(ends, old ends, ids[..at]) and ledger.differs_only_in_trials(old ledger)

    edit end = ends.at_to_edit(id)
    if not end.is_cut { ledger.begin_trial(end.request.route, end.request.terms) }
    end.is_cut = true
    tx.wake_all(cut_of(id))
  }
}

pub fn Relay.is_cut(self, id: EndId) -> Bool { @ends.at(id).is_cut }

// ## Dialing in

pub fn Relay.is_open(self, route: Route) -> Bool { @ledger.transfers.has(route) }

// Adds an end. `scanner` is whichever party of the route is one.
pub fn Relay.join(edit self, edit tx: Tx, request: Request, scanner: Scanner) -> EndId {
  // **Earlier promises.** Whatever becomes of a request, it changes no other transfer.
  claim @leaves_others_as_in(old self, request.route)
  claim not (old @ends).has(result) and @ends.get(result)?.request == request

  // **Bookings.** Dialing in before the start costs nothing, unless the receiver's `has` is new.
  claim if (old @ledger).transfers.get(request.route) is some(was) {
    (old self).brings_new_offset(request, was.confirmed)
      or @spares_unstarted(old self, request.route)
  }

  // **Cancels.** A request for a canceled transfer is told just that, and disturbs nobody.
  claim if (old @ledger).is_canceled(request.route, request.terms) {
    @ends.get(result) is some(end)
      and end.notices == [:error(:canceled)]
      and identical(self, Relay { ..old self, ends: @ends, last_end: result })
  }

  // **Arrivals.** An end that asks after one is told DONE, unless it wants the bytes again. That's
  // the only request that makes the relay forget an arrival before its time.
  spec wants_it_again = request.role is :receiver(offset) and offset < request.terms.size
  spec asked = (request.route, request.terms)
  claim every key: (Route, Terms) {
    (key == asked and wants_it_again)
      or ledgers.keeps_arrival(@ledger.arrived, old @ledger.arrived, key)
  }

  claim if (old @ledger).arrived.has(asked)
      and not wants_it_again
      and not (old @ledger).cancels.has(asked) {
    @ends.get(result)?.notices.last() == :done
      and identical(@ledger, old @ledger)
      and identical(@lines, old @lines)
  }

  @last_end += 1
  id = @last_end
  @ends.put(id, End { request, scanner })

  route = request.route
  if @ledger.is_canceled(route, request.terms) {
    @tell(edit tx, [id], :error(:canceled))
    return id
  }

  wants_bytes = request.role is :receiver(has) and has < request.terms.size
  if @ledger.has_arrived(route, request.terms) and not wants_bytes {
    // Its partner may have been waiting since before a booking that had nothing to move.
    if @waiting.get(route) is some(other) and @ends.at(other).request.terms == request.terms {
      @waiting.remove(route)
      @tell(edit tx, [other], :done)
    }

    @tell(edit tx, [id], :done)
    return id
  }

  if @terms_in_the_way_of(request) is some(theirs) {
    @tell(edit tx, [id], :error(:mismatch(theirs)))
    return id
  }

  if wants_bytes { @ledger.forget_arrival(route, request.terms) }

  // An end's old connection may be dead without anyone knowing, so the new one takes over.
  is_sender = request.role is :sender
  if @lines.get(route) is some(line) {
    @tell(edit tx, [if is_sender { line.sender } else { line.receiver }], :error(:replaced))
    @hang_up(edit tx, route)
  }

  if @waiting.get(route) is some(other) {
    if (@ends.at(other).request.role is :sender) == is_sender {
      @tell(edit tx, [other], :error(:replaced))
    } else {
      @waiting.remove(route)
      (sender, receiver) = if is_sender { (id, other) } else { (other, id) }
      prove wants_bytes or identical(@ledger.arrived, old @ledger.arrived)
      @connect(edit tx, sender, receiver, scanner)
      return id
    }
  }

  @waiting.put(route, id)
  @tell(edit tx, [id], :waiting)
  id
}

// Returns the terms of that name's open transfer, or of a waiting partner, if they're different.
fn Relay.terms_in_the_way_of(self, request: Request) -> Terms? {
  if @ledger.transfers.get(request.route) is some(transfer) and transfer.terms() != request.terms {
    return transfer.terms()
  }

  theirs = @ends.at(try @waiting.get(request.route)).request
  is_partner = (theirs.role is :sender) != (request.role is :sender)
  if is_partner and theirs.terms != request.terms { theirs.terms } else { none }
}

// Whether this end, or one that's waiting for it, is a receiver whose `has` isn't `confirmed`.
spec fn Relay.brings_new_offset(self, request: Request, confirmed: Offset) -> Bool {
  (request.role is :receiver(has) and has != confirmed)
    or (@waiting.get(request.route) is some(id)
      and @ends.get(id)?.request.role is some(:receiver(theirs))
      and theirs != confirmed)
}

// Starts or resumes the transfer that two ends agree on, or tells them why not.
fn Relay.connect(edit self, edit tx: Tx, sender: EndId, receiver: EndId, scanner: Scanner) {
  proved require @ends.get(receiver) is some(theirs)
    and @ends.get(sender) is some(mine)
    and is_seated(@ends, sender, theirs.request.route)
    and is_seated(@ends, receiver, theirs.request.route)
    and mine.request.role is :sender
    and mine.request.terms == theirs.request.terms
    and not @lines.has(theirs.request.route)
    and not @waiting.has(theirs.request.route)
    and not @ledger.is_canceled(theirs.request.route, theirs.request.terms)
    and not @ledger.has_arrived(theirs.request.route, theirs.request.terms)
    and if @ledger.transfers.get(theirs.request.route) is some(transfer) {
      transfer.terms() == theirs.request.terms
    }

  spec asked = (old @ends).at(receiver).request
  claim @leaves_others_as_in(old self, asked.route) and only_notices_differ(@ends, old @ends)
  claim @ledger.keeps_the_losses_of(old @ledger) and @ledger.keeps_the_bookings_of(old @ledger)
  claim if asked.role == :receiver(asked.terms.size) {
    @ledger.keeps_the_arrivals_of(old @ledger)
  } else {
    identical(@ledger.arrived, old @ledger.arrived)
  }

  claim if (old @ledger).transfers.get(asked.route) is some(was)
      and asked.role == :receiver(was.confirmed) {
    @ledger.transfers.get(asked.route) == was
  }

  // The bytes resume from what the receiver says that it has.
  claim if @lines.get(asked.route) is some(line) {
    asked.role is :receiver(offset) and line.pipe.origin == offset and line.pipe.granted == offset
  }

  both = [sender, receiver]
  Request { route, terms, role } = copy @ends.at(receiver).request
  :receiver(has) = role else panic("the two ends have different roles")
  if has == terms.size {
    @ledger.finish(route, terms, @last_snapshot + 1)
    return @tell(edit tx, both, :done)
  }

  needs_more_time = has < (@ledger.transfers.get(route)?.confirmed else terms.size)
  if @ledger.transfers.has(route) {
    @ledger.confirm(route, has)
    if @ledger.rewind(route, :stalled) { log_loss(edit tx, route, :stalled) }
  } else if @ledger.admit(route, terms, has, scanner) is some(refusal) {
    return @tell(edit tx, both, refusal)
  }

  if needs_more_time { @ledger.set_first_snapshot(route, @last_snapshot + 1) }
  @lines.put(route, Line { sender, receiver, pipe: Pipe(has) })
  @tell(edit tx, both, @ledger.transfers.at(route).notice())
}

// ## Booking ahead

// Opens a transfer without its ends, or says how it stands or why not. The caller has to save a
// promise or an arrival before it passes that on.
pub fn Relay.book(edit self, booking: Booking, scanner: Scanner) -> Notice {
  // **Earlier promises.** It changes no other transfer, and disturbs no end.
  claim @leaves_others_as_in(old self, booking.route)
  claim identical(self, Relay { ..old self, ledger: @ledger })

  // **Repeats.** If a transfer of that name is open, or this one has ended, nothing changes.
  claim if (old self).is_open(booking.route) { identical(self, old self) }
  claim if (old @ledger).is_canceled(booking.route, booking.terms) {
    result == :error(:canceled) and identical(self, old self)
  } else if (old @ledger).has_arrived(booking.route, booking.terms) {
    result == :done and identical(self, old self)
  }

  // **Answers.** Each one is true of the transfer that was asked for.
  claim match result {
    :promised(deadline) => deadline == booking.terms.deadline and @holds(booking, :promised)
    :lost(cause) => @holds(booking, :lost(cause))
    :done => @ledger.has_arrived(booking.route, booking.terms)
      and (booking.terms.size == 0 or identical(self, old self))
    :refused(_) => not @is_open(booking.route) and any serial: Int {
      @ledger.schedule.has_no_time_for(
        Job { serial, scanner, start: booking.start, deadline: booking.terms.deadline },
        booking.terms.size,
      )
    }
    :error(_) => @is_open(booking.route) == (old self).is_open(booking.route)
    :waiting => false
  }

  Booking { route, terms, start, party } = booking
  if @ledger.is_canceled(route, terms) { return :error(:canceled) }
  if @ledger.has_arrived(route, terms) { return :done }
  if @ledger.transfers.get(route) is some(transfer) {
    is_repeat = transfer.terms() == terms and transfer.booked_start() == start
    return if is_repeat { transfer.notice() } else { :error(:mismatch(transfer.terms())) }
  }

  if @waiting.get(route) is some(id) {
    theirs = @ends.at(id).request.terms
    if theirs != terms { return :error(:mismatch(theirs)) }
  }

  if terms.size == 0 {
    @ledger.finish(route, terms, @last_snapshot + 1)
    return :done
  }

  if @ledger.count_bookings(party) >= ledgers.max_bookings { return :error(:full) }
  if @ledger.admit(route, terms, 0, scanner, start, party) is some(refusal) { return refusal }
  @ledger.set_first_snapshot(route, @last_snapshot + 1)
  :promised(terms.deadline)
}

spec fn Relay.holds(self, booking: Booking, standing: Standing) -> Bool {
  @ledger.transfers.get(booking.route) is some(transfer)
    and transfer.terms() == booking.terms
    and transfer.job.start == booking.start
    and transfer.standing == standing
}

// Gives a booking new times, or says why not. The caller has to save a promise before it passes
// that on.
pub fn Relay.move(edit self, edit tx: Tx, request: Move, now: Second) -> Notice {
  spec its_route = request.route

  // **Earlier promises.** It changes no other transfer, and cuts nobody.
  claim @leaves_others_as_in(old self, its_route) and every id: EndId {
    if (old @ends).get(id) is some(before) { @ends.get(id)?.is_cut == before.is_cut }
  }

  // **Refusals.** Unless it's promised, nothing changes at all.
  claim result is :promised(_) or identical(self, old self)

  // **Answers.** Each is given just when it's true of the booking.
  claim if (old @ledger).transfers.get(its_route) is some(before) and before.booked_by is not none {
    new_terms = Terms { size: before.size, deadline: request.deadline }
    new_job = Job { ..before.job, start: request.start, deadline: request.deadline }
    if before.job.start <= now or before.job.start < old @ledger.schedule.plan.start() {
      result == :error(:started)
    } else if (old @ledger).is_canceled(its_route, new_terms) {
      result == :error(:canceled)
    } else if (old @ledger).has_arrived(its_route, new_terms) {
      result == :error(:mismatch(before.terms()))
    } else if result is :refused(_) {
      any serial: Int {
        @ledger.schedule.has_no_time_to_move(before.job, Job { ..new_job, serial })
      }
    } else {
      result == :promised(request.deadline) and @has_moved(before, request)
    }
  } else {
    result == :error(:unknown)
  }

  // **Repeats.** Nor does anything change if it's already promised with those times.
  claim if (old self).stands_promised_as(request) { identical(self, old self) }

  // **Ends.** They stay dialed in just if the deadline is the same.
  claim if @ledger.transfers.get(its_route)?.terms()
      == (old @ledger).transfers.get(its_route)?.terms() {
    identical(@lines, old @lines) and identical(@waiting, old @waiting)
  } else {
    not @lines.has(its_route) and not @waiting.has(its_route)
  }

  Move { route, start, deadline } = request
  was = copy (@ledger.transfers.get(route) else return :error(:unknown))
  old_start = was.booked_start() else return :error(:unknown)

  // The plan is ahead of the clock if that has just been set back.
  if old_start <= now or old_start < @ledger.schedule.plan.start() { return :error(:started) }

  has_same_deadline = deadline == was.job.deadline
  if was.standing is :promised and start == old_start and has_same_deadline { return was.notice() }

  terms = Terms { size: was.size, deadline }
  if @ledger.is_canceled(route, terms) { return :error(:canceled) }
  if @ledger.has_arrived(route, terms) { return :error(:mismatch(was.terms())) }

  dialed_in = @ends_on(route)
  if @ledger.move(route, start, deadline) is some(refusal) { return refusal }
  @ledger.set_first_snapshot(route, @last_snapshot + 1)

  if not has_same_deadline {
    @waiting.remove(route)
    remove_line(edit @lines, edit @ends, route)
    @tell(edit tx, dialed_in, :error(:mismatch(terms)))
  } else if was.standing is :lost(_) and @lines.has(route) {
    @tell(edit tx, dialed_in, :promised(deadline))
  }

  :promised(deadline)
}

spec fn Relay.stands_promised_as(self, request: Move) -> Bool {
  @ledger.transfers.get(request.route) is some(transfer)
    and transfer.standing is :promised
    and transfer.job.start == request.start
    and transfer.job.deadline == request.deadline
}

// Whether it's promised with the new times, and is otherwise the transfer that it was.
spec fn Relay.has_moved(self, was: Transfer, request: Move) -> Bool {
  @stands_promised_as(request)
    and @ledger.transfers.get(request.route) is some(transfer)
    and transfer.job.scanner == was.job.scanner
    and transfer.size == was.size
    and transfer.confirmed == was.confirmed
    and transfer.booked_by == was.booked_by
}

fn Relay.ends_on(self, route: Route) -> List<EndId> {
  if @lines.get(route) is some(line) { return [line.sender, line.receiver] }
  if @waiting.get(route) is some(id) { [id] } else { [] }
}

// Whether this request is for a booked transfer, and leaves it needing just what's planned for it.
pub fn Relay.takes_up_booking_as_planned(self, request: Request) -> Bool {
  Transfer { job, size, confirmed, booked_by, .. } =
    @ledger.transfers.get(request.route) else return false
  if booked_by is none or @ledger.schedule.needs.of(job) != size - confirmed { return false }
  if request.role is :receiver(has) { return has == confirmed }

  other = @waiting.get(request.route) else return true
  if @ends.at(other).request.role is :receiver(has) { has == confirmed } else { true }
}

// ## Leaving

// Takes an end out of its transfer, though it's still connected.
pub fn Relay.step_out(edit self, edit tx: Tx, id: EndId) {
  spec its_route = (old @ends).at(id).request.route
  claim @leaves_others_as_in(old self, its_route) and has_the_ends_of(@ends, old @ends)
  claim @waiting.get(its_route) != id and @spares_unstarted(old self, its_route)
  claim if @lines.get(its_route) is some(line) { line.sender != id and line.receiver != id }

  claim if (old @lines).get(its_route) is some(line) and line.ends().has(id) {
    @ends.get(id) is some(end) and not end.is_cut and end.debt.is_paid() != line.has_in_flight(id)
  } else {
    identical(@ends, old @ends)
  }

  route = @ends.at(id).request.route
  if @waiting.get(route) == id { @waiting.remove(route) }
  if @route_of(id) is not none { @hang_up(edit tx, route) }
}

// Forgets an end, and returns whether its connection has to be reset. It's safe to repeat.
pub fn Relay.leave(edit self, edit tx: Tx, id: EndId) -> ignorable Bool {
  claim not @ends.has(id)
  claim if (old @ends).get(id) is some(end) {
    @leaves_others_as_in(old self, end.request.route)
      and @spares_unstarted(old self, end.request.route)
  } else {
    identical(self, old self)
  }

  // **Cuts.** An end that was cut, or that leaves with bytes in flight, is reset.
  claim if (old @ends).get(id) is some(end) {
    result
      == (end.is_cut
        or not end.debt.is_paid()
        or ((old @lines).get(end.request.route) is some(line) and line.has_in_flight(id)))
  }

  if not @ends.has(id) { return false }
  @step_out(edit tx, id)
  if @is_in_debt(id) { cut(edit @ends, edit @ledger, edit tx, [id]) }
  needs_reset = @is_cut(id)
  @ends.remove(id)
  needs_reset
}

// Ends a line, and plans again for whatever it had been granted but hadn't confirmed.
fn Relay.hang_up(edit self, edit tx: Tx, route: Route) {
  claim @leaves_others_as_in(old self, route) and has_the_ends_of(@ends, old @ends)
  claim not @lines.has(route) and identical(@waiting, old @waiting) and @last_end == old @last_end
  claim @ledger.transfers.get(route)?.terms() == (old @ledger).transfers.get(route)?.terms()
  claim @ledger.keeps_the_losses_of(old @ledger) and @ledger.keeps_the_bookings_of(old @ledger)
  claim @spares_unstarted(old self, route)
  claim every id: EndId {
    if is_seated(old @ends, id, route) and not (old @lines).at(route).ends().has(id) {
      is_seated(@ends, id, route)
    }
  }

  claim if (old @lines).get(route) is some(line) {
    has_left_its_debts(@ends, line) and every id in line.ends() {
      @ends.get(id) is some(end) and not end.is_cut and end.debt.is_paid() != line.has_in_flight(id)
    }
  }

  both = @lines.at(route).ends()
  remove_line(edit @lines, edit @ends, route)
  prove every id: EndId {
    if (old @ends).get(id) is some(end) and end.request.route != route {
      identical(@ends.get(id), some(end))
    }
  }

  prove are_matched(@lines, @waiting, @ends)
  if @ledger.rewind(route, :stalled) {
    log_loss(edit tx, route, :stalled)
    @tell(edit tx, both, :lost(:stalled))
  }

  @tell(edit tx, both, :error(:peer_left))
}

fn remove_line(edit lines: Table<Route, Line>, edit ends: Table<EndId, End>, route: Route) {
  claim not lines.has(route) and every other: Route {
    other == route or identical(lines.get(other), (old lines).get(other))
  }

  claim every id: EndId {
    if (old lines).get(route) is some(line) and (id == line.sender or id == line.receiver) {
      (old ends).get(id) is some(was)
        and ends.get(id) is some(end)
        and identical(end, End { ..was, debt: end.debt })
    } else {
      identical(ends.get(id), (old ends).get(id))
    }
  }

  claim if (old lines).get(route) is some(line) and line.sender != line.receiver {
    ends.get(line.sender) is some(sender)
      and sender.debt.is_for(line.pipe, line.pipe.taken_in(), line.pipe.requested)
      and ends.get(line.receiver) is some(receiver)
      and receiver.debt.is_for(line.pipe, line.pipe.confirmed, line.pipe.forwarded)
  }

  line = lines.get(route) else return
  ends.at_to_edit(line.sender).debt = line.pipe.senders_debt()
  ends.at_to_edit(line.receiver).debt = line.pipe.receivers_debt()
  lines.remove(route)
}

pub fn Relay.is_in_debt(self, id: EndId) -> Bool { not @ends.at(id).debt.seconds().is_empty() }

// ## Ending a transfer

// Returns false if there's no such transfer.
pub fn Relay.cancel(edit self, edit tx: Tx, route: Route) -> Bool {
  claim @leaves_others_as_in(old self, route) and has_the_ends_of(@ends, old @ends)
  claim result == (old @ledger).transfers.has(route)
    and not @ledger.transfers.has(route)
    and not @lines.has(route)
  claim if (old @ledger).transfers.get(route) is some(transfer) {
    ledgers.adds_cancel(@ledger.cancels, old @ledger.cancels, route, transfer)
  } else {
    identical(self, old self)
  }

  canceled = copy (@ledger.transfers.get(route) else return false)
  @drop_transfer(edit tx, route)
  @ledger.remember_cancel(route, canceled)
  true
}

// Forgets an open transfer, and sends its ends away.
fn Relay.drop_transfer(edit self, edit tx: Tx, route: Route) {
  claim @leaves_others_as_in(old self, route) and has_the_ends_of(@ends, old @ends)
  claim not @ledger.transfers.has(route) and not @lines.has(route)
  claim if (old @lines).get(route) is some(line) { has_left_its_debts(@ends, line) }

  if @waiting.get(route) is some(id) { @tell(edit tx, [id], :error(:canceled)) }
  if @lines.get(route) is some(line) { @tell(edit tx, line.ends(), :error(:canceled)) }

  @waiting.remove(route)
  remove_line(edit @lines, edit @ends, route)
  @ledger.forget(route)
}

// Without this, transfers whose ends never come back would use up all the places.
fn Relay.drop_abandoned(edit self, edit tx: Tx, now: Second) {
  claim @ledger.has_the_time_of(old @ledger) and has_the_ends_of(@ends, old @ends)
  claim every route: Route {
    identical(@lines.get(route), (old @lines).get(route))
      and (@ledger.transfers.get(route) == (old @ledger).transfers.get(route)
        or ((old self).is_abandoned(route, now) and not @ledger.transfers.has(route)))
  }

  abandoned = tables.keys_where(@ledger.transfers, (route, transfer) => {
    now >= transfer.job.deadline + abandoned_after and not @lines.has(route)
  })

  for route in abandoned {
    invariant @ledger.has_the_time_of(old @ledger) and has_the_ends_of(@ends, old @ends)
    invariant every it: Route {
      identical(@lines.get(it), (old @lines).get(it))
        and (@ledger.transfers.get(it) == (old @ledger).transfers.get(it)
          or (abandoned.has(it) and not @ledger.transfers.has(it)))
    }

    tx.log_after_commit("{route} was abandoned")
    @drop_transfer(edit tx, route)
  }
}
