// MOVE gives a booking new times, until its start.
part of relay

// Gives a booking new times, or says why not. The caller has to save a promise before it passes
// that on.
pub fn Relay.move(edit self, edit tx: Tx, request: Move, now: Second) -> Notice {
  spec its_route = request.route

  // **Earlier promises.** It changes no other transfer, and cuts nobody.
  claim @leaves_others_as_in(old self, its_route) and every id: EndId {
    if (old @ends).get(id) is some(before) { @ends.get(id)?.is_cut == before.is_cut }
  }

  // **Refusals.** Unless it's promised, nothing changes at all.
  claim result is :promised(_) or identical(self, old self)

  // **Answers.** Each is given just when it's true of the booking.
  claim if (old @ledger).transfers.get(its_route) is some(before) and before.booked_by is not none {
    new_terms = Terms { size: before.size, deadline: request.deadline }
    new_job = Job { ..before.job, start: request.start, deadline: request.deadline }
    if before.job.start <= now or before.job.start < old @ledger.schedule.plan.start() {
      result == :error(:started)
    } else if (old @ledger).is_canceled(its_route, new_terms) {
      result == :error(:canceled)
    } else if (old @ledger).has_arrived(its_route, new_terms) {
      result == :error(:mismatch(before.terms()))
    } else if result is :refused(_) {
      any serial: Int {
        @ledger.schedule.has_no_time_to_move(before.job, Job { ..new_job, serial })
      }
    } else {
      result == :promised(request.deadline) and @has_moved(before, request)
    }
  } else {
    result == :error(:unknown)
  }

  // **Repeats.** Nor does anything change if it's already promised with those times.
  claim if (old self).stands_promised_as(request) { identical(self, old self) }

  // **Ends.** They stay dialed in just if the deadline is the same.
  claim if @ledger.transfers.get(its_route)?.terms()
      == (old @ledger).transfers.get(its_route)?.terms() {
    identical(@lines, old @lines) and identical(@waiting, old @waiting)
  } else {
    not @lines.has(its_route) and not @waiting.has(its_route)
  }

  Move { route, start, deadline } = request
  was = copy (@ledger.transfers.get(route) else return :error(:unknown))
  old_start = was.booked_start() else return :error(:unknown)

  // The plan is ahead of the clock if that has just been set back.
  if old_start <= now or old_start < @ledger.schedule.plan.start() { return :error(:started) }

  has_same_deadline = deadline == was.job.deadline
  if was.standing is :promised and start == old_start and has_same_deadline { return was.notice() }

  terms = Terms { size: was.size, deadline }
  if @ledger.is_canceled(route, terms) { return :error(:canceled) }
  if @ledger.has_arrived(route, terms) { return :error(:mismatch(was.terms())) }

  // Nothing has been granted before the start, so its line can go without any bytes taken back.
  prove @ledger.need_of(route) == was.size - was.confirmed
  if @ledger.move(route, start, deadline) is some(refusal) { return refusal }

  if not has_same_deadline {
    dialed_in = take_out_ends(edit @waiting, edit @lines, edit @ends, route)
    @tell(edit tx, dialed_in, :error(:mismatch(terms)))
  } else if was.standing is :lost(_) and @lines.get(route) is some(line) {
    @tell(edit tx, line.ends(), :promised(deadline))
  }

  :promised(deadline)
}

spec fn Relay.stands_promised_as(self, request: Move) -> Bool {
  @ledger.transfers.get(request.route) is some(transfer)
    and transfer.standing is :promised
    and transfer.job.start == request.start
    and transfer.job.deadline == request.deadline
}

// Whether it's promised with the new times, and is otherwise the transfer that it was.
spec fn Relay.has_moved(self, was: Transfer, request: Move) -> Bool {
  @stands_promised_as(request)
    and @ledger.transfers.get(request.route) is some(transfer)
    and transfer.job.scanner == was.job.scanner
    and transfer.size == was.size
    and transfer.confirmed == was.confirmed
    and transfer.booked_by == was.booked_by
}
