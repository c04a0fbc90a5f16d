// The state that all connections share: who is dialed in, and which transfers have been accepted.
// Nothing here waits. A change runs on a draft, so if it fails, the state stays as it was.
part pacing, snapshots

import shared_state { SharedState, Table, Tx, Visitor }
import tasks
import ./parties { Roster, Scanner }
import ./pipes { Ask, Chunk, Debt, Pipe }
import ./protocol { Cause, Notice, Offset, Request, Route, Terms }
import ./schedules { Schedule }
import ./seconds { Second, turnaround }
import ./spans { Job, Shares }
import ./timetable { Timetable }

const max_open_transfers = 200
const max_remembered_arrivals = 1_000
const abandoned_after = 24 * 60 * 60  // seconds after its deadline

pub shared port Shared = SharedState<Relay>

// An end is a connection that has made a request. Only its own task writes to its socket, so what
// it has to be told waits in `notices`.
pub type EndId = Int

type End {
  request: Request,
  scanner: Scanner,
  notices: List<Notice> = [],
  debt: Debt = pipes.no_debt(),  // what it had in flight when its line ended
  is_cut: Bool = false,
}

const end_changed = tasks.Notify.new()
const end_was_cut = tasks.Notify.new()

// This is woken whenever there may be something new for the end's task to do.
pub fn news_for(id: EndId) -> tasks.Notify { end_changed.derive(id) }

pub fn cut_of(id: EndId) -> tasks.Notify { end_was_cut.derive(id) }

pub type Standing = promised | lost(Cause)

// A transfer outlives its connections, so that its ends can dial in again and resume.
data Transfer { job: Job, size: Offset, confirmed: Offset, standing: Standing = :promised }

fn Transfer.terms(self) -> Terms { Terms { size: @size, deadline: @job.deadline } }

// Both ends of a transfer, while they're connected. If either leaves, the other is sent away too.
type Line { sender: EndId, receiver: EndId, pipe: Pipe }

pub type Relay {
  schedule: Frozen<Schedule>,  // This is large, and most changes leave it alone.
  transfers: Table<Route, Transfer> = Table(),
  arrived: Table<Route, Transfer> = Table(),  // for an end that didn't hear that it was done
  ends: Table<EndId, End> = Table(),
  waiting: Table<Route, EndId> = Table(),  // an end whose partner hasn't dialed in
  lines: Table<Route, Line> = Table(),
  last_end: EndId = 0,
  last_serial: Int = 0,
  last_snapshot: Int = 0,
}

fn Relay.new(take timetable: Timetable, start: Second) -> Relay {
  Relay { schedule: Frozen.of(Schedule(Frozen.of(timetable), start)) }
}

pub fn share(take relay: Relay) -> SharedState<Relay> {
  shared_state.new(relay, Relay.visit_tables)
}

fn Relay.visit_tables(edit self, edit visitor: Visitor) {
  @transfers.visit(edit visitor)
  @arrived.visit(edit visitor)
  @ends.visit(edit visitor)
  @waiting.visit(edit visitor)
  @lines.visit(edit visitor)
}

// ## Notices

fn Relay.tell(edit self, edit tx: Tx, ids: [EndId], notice: Notice) {
  for id in ids {
    @ends.at_to_edit(id).notices.push(notice)
    tx.wake_all(news_for(id))
  }
}

pub fn Relay.has_notices(self, id: EndId) -> Bool { not @ends.at(id).notices.is_empty() }

pub fn Relay.take_notices(edit self, id: EndId) -> List<Notice> {
  replace(edit @ends.at_to_edit(id).notices, [])
}

// Has these ends' connections reset at once, with no last line.
fn Relay.cut(edit self, edit tx: Tx, ids: [EndId]) {
  for id in ids {
    @ends.at_to_edit(id).is_cut = true
    tx.wake_all(cut_of(id))
  }
}

pub fn Relay.is_cut(self, id: EndId) -> Bool { @ends.at(id).is_cut }

// ## Dialing in

// Adds an end. `scanner` is whichever party of the route is one.
pub fn Relay.join(edit self, edit tx: Tx, request: Request, scanner: Scanner) -> EndId {
  @last_end += 1
  id = @last_end
  @ends.put(id, End { request, scanner })

  route = request.route
  if @transfers.get(route) is some(transfer) and transfer.terms() != request.terms {
    @tell(edit tx, [id], :error(:mismatch(transfer.terms())))
    return id
  }

  if @arrived.get(route)?.terms() == request.terms {
    wants_it_again = request.role is :receiver(has) and has < request.terms.size
    if not wants_it_again {
      @tell(edit tx, [id], :done)
      return id
    }

    @arrived.remove(route)
  }

  // An end's old connection may be dead without anyone knowing, so the new one takes over.
  is_sender = request.role is :sender
  if @lines.get(route) is some(line) {
    @tell(edit tx, [if is_sender { line.sender } else { line.receiver }], :error(:replaced))
    @hang_up(edit tx, route)
  }

  if @waiting.get(route) is some(other) {
    theirs = @ends.at(other).request
    if (theirs.role is :sender) == is_sender {
      @tell(edit tx, [other], :error(:replaced))
    } else if theirs.terms != request.terms {
      @tell(edit tx, [id], :error(:mismatch(theirs.terms)))
      return id
    } else {
      @waiting.remove(route)
      (sender, receiver) = if is_sender { (id, other) } else { (other, id) }
      @connect(edit tx, sender, receiver, scanner)
      return id
    }
  }

  @waiting.put(route, id)
  @tell(edit tx, [id], :waiting)
  id
}

// Starts or resumes the transfer that two ends agree on, or tells them why not.
fn Relay.connect(edit self, edit tx: Tx, sender: EndId, receiver: EndId, scanner: Scanner) {
  both = [sender, receiver]
  Request { route, terms, role } = copy @ends.at(receiver).request
  :receiver(has) = role else panic("the two ends have different roles")
  if has == terms.size {
    if @transfers.has(route) { @finish(route) }
    return @tell(edit tx, both, :done)
  }

  if @transfers.has(route) {
    @transfers.at_to_edit(route).confirmed = has
    @resume_from(edit tx, route, has, :stalled)
  } else if @admit(route, terms, has, scanner) is some(refusal) {
    return @tell(edit tx, both, refusal)
  }

  @lines.put(route, Line { sender, receiver, pipe: Pipe(has) })
  @tell(edit tx, both, match @transfers.at(route).standing {
    :promised => :promised(terms.deadline)
    :lost(cause) => :lost(cause)
  })
}

// Accepts a new transfer, or returns what to tell its ends instead.
fn Relay.admit(edit self, route: Route, terms: Terms, has: Offset, scanner: Scanner) -> Notice? {
  if @transfers.size() >= max_open_transfers { return :error(:full) }

  job = Job { serial: @last_serial + 1, scanner, deadline: terms.deadline }
  need: Size = terms.size - has
  if not @schedule.edit_value(schedule => schedule.admit(job, need)) {
    return :refused(@schedule.plan.earliest_deadline(job, need))
  }

  @last_serial = job.serial
  @arrived.remove(route)
  @transfers.put(route, Transfer { job, size: terms.size, confirmed: has })
  none
}

// ## Leaving

// Takes an end out of its transfer, though it's still connected.
pub fn Relay.step_out(edit self, edit tx: Tx, id: EndId) {
  route = @ends.at(id).request.route
  if @waiting.get(route) == id { @waiting.remove(route) }
  if @route_of(id) is not none { @hang_up(edit tx, route) }
}

// Forgets an end, and returns whether its connection has to be reset. It's safe to repeat.
pub fn Relay.leave(edit self, edit tx: Tx, id: EndId) -> ignorable Bool {
  if not @ends.has(id) { return false }
  @step_out(edit tx, id)
  needs_reset = @is_cut(id) or @is_in_debt(id)
  @ends.remove(id)
  needs_reset
}

// Ends a line, and plans again for whatever it had been granted but hadn't confirmed.
fn Relay.hang_up(edit self, edit tx: Tx, route: Route, cause: Cause = :stalled) {
  line = copy @lines.at(route)
  @resume_from(edit tx, route, line.pipe.confirmed, cause)
  @tell(edit tx, [line.sender, line.receiver], :error(:peer_left))
  @remove_line(route)
}

fn Relay.remove_line(edit self, route: Route) {
  line = copy (@lines.get(route) else return)
  @ends.at_to_edit(line.sender).debt = line.pipe.senders_debt()
  @ends.at_to_edit(line.receiver).debt = line.pipe.receivers_debt()
  @lines.remove(route)
}

pub fn Relay.is_in_debt(self, id: EndId) -> Bool { not @ends.at(id).debt.seconds().is_empty() }

// Tells the schedule that a transfer still needs grants for all of its bytes from `offset` on.
fn Relay.resume_from(edit self, edit tx: Tx, route: Route, offset: Offset, cause: Cause) {
  transfer = @transfers.at(route)
  need: Size = transfer.size - offset
  if @schedule.needs.of(transfer.job) == need { return }
  @schedule.edit_value(schedule => schedule.set_need(transfer.job, need))
  @report_lost_promises(edit tx, cause)
}

// Call this after any change that may have made the schedule withdraw a promise.
fn Relay.report_lost_promises(edit self, edit tx: Tx, cause: Cause) {
  lost = @transfers.keys_where((_, transfer) => {
    transfer.standing is :promised and not @schedule.promised.has(transfer.job)
  })

  for route in lost {
    @transfers.at_to_edit(route).standing = :lost(cause)
    tx.log_after_commit("{route} lost its promise: {cause}")
    if @lines.get(route) is some(line) {
      @tell(edit tx, [line.sender, line.receiver], :lost(cause))
    }
  }
}

// ## Ending a transfer

// The receiver has every byte.
fn Relay.finish(edit self, route: Route) {
  if @arrived.size() >= max_remembered_arrivals {
    routes = @arrived.keys()
    oldest = routes.min_by(it => @arrived.at(it).job.serial) else panic("the limit isn't zero")
    @arrived.remove(oldest)
  }

  // A new serial puts it after those that finished before it, whenever they were accepted.
  transfer = @transfers.at(route)
  @last_serial += 1
  job = Job { ..transfer.job, serial: @last_serial }
  @arrived.put(route, Transfer { ..transfer, job, confirmed: transfer.size })
  @forget(route)
}

// Returns false if there's no such transfer.
pub fn Relay.cancel(edit self, edit tx: Tx, route: Route) -> Bool {
  if not @transfers.has(route) { return false }
  if @waiting.get(route) is some(id) { @tell(edit tx, [id], :error(:canceled)) }
  if @lines.get(route) is some(line) {
    @tell(edit tx, [line.sender, line.receiver], :error(:canceled))
  }

  @waiting.remove(route)
  @forget(route)
  true
}

// Without this, transfers whose ends never come back would use up all the places.
fn Relay.drop_abandoned(edit self, edit tx: Tx, now: Second) {
  abandoned = @transfers.keys_where((route, transfer) => {
    now >= transfer.job.deadline + abandoned_after and not @lines.has(route)
  })

  for route in abandoned {
    tx.log_after_commit("{route} was abandoned")
    _ = @cancel(edit tx, route)
  }
}

fn Relay.forget(edit self, route: Route) {
  job = @transfers.at(route).job
  @schedule.edit_value(schedule => schedule.remove(job))
  @remove_line(route)
  @transfers.remove(route)
}
