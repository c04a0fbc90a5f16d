// An end dials in with SEND or RECEIVE, and is answered at once or paired with its partner.
part of relay

// Adds an end. `scanner` is whichever party of the route is one.
pub fn Relay.join(edit self, edit tx: Tx, request: Request, scanner: Scanner) -> EndId {
  // **Earlier promises.** Whatever becomes of a request, it changes no other transfer.
  claim @leaves_others_as_in(old self, request.route)
  claim not (old @ends).has(result) and @ends.get(result)?.request == request

  // **Bookings.** Dialing in before the start costs nothing, unless the receiver's `has` is new.
  claim if (old @ledger).transfers.get(request.route) is some(was) {
    (old self).brings_new_offset(request, was.confirmed)
      or @spares_unstarted(old self, request.route)
  }

  // **Cancels.** A request for a canceled transfer is told just that, and disturbs nobody.
  claim if (old @ledger).is_canceled(request.route, request.terms) {
    @ends.get(result) is some(end)
      and end.notices == [:error(:canceled)]
      and identical(self, Relay { ..old self, ends: @ends, last_end: result })
  }

  // **Arrivals.** An end that asks after one is told DONE, unless it wants the bytes again. That's
  // the only request that makes the relay forget an arrival before its time.
  spec wants_it_again = request.role is :receiver(offset) and offset < request.terms.size
  spec asked = (request.route, request.terms)
  claim every key: TransferKey {
    (key == asked and wants_it_again)
      or ledgers.keeps_arrival(@ledger.arrived, old @ledger.arrived, key)
  }

  claim if (old @ledger).arrived.has(asked)
      and not wants_it_again
      and not (old @ledger).cancels.has(asked) {
    @ends.get(result)?.notices.last() == :done
      and identical(@ledger, old @ledger)
      and identical(@lines, old @lines)
  }

  @last_end += 1
  id = @last_end
  @ends.put(id, End { request, scanner })

  if @answer_without_partner(request) is some(answer) {
    if answer is :done { @release_waiting_end(edit tx, request.route, request.terms) }
    @tell(edit tx, [id], answer)
    return id
  }

  if wants_bytes(request) { @ledger.forget_arrival(request.route, request.terms) }
  @replace_old_connection(edit tx, request)
  @pair_or_wait(edit tx, id, scanner)
  id
}

fn wants_bytes(request: Request) -> Bool {
  request.role is :receiver(has) and has < request.terms.size
}

fn have_same_role(first: Request, second: Request) -> Bool {
  (first.role is :sender) == (second.role is :sender)
}

// Returns what an end is told at once, if a cancel, an arrival or other terms settle its request.
fn Relay.answer_without_partner(self, request: Request) -> Notice? {
  if @ledger.is_canceled(request.route, request.terms) { return :error(:canceled) }
  if @ledger.has_arrived(request.route, request.terms) and not wants_bytes(request) { return :done }
  :error(:mismatch(try @terms_in_the_way_of(request)))
}

// Returns the terms of that name's open transfer, or of a waiting partner, if they're different.
fn Relay.terms_in_the_way_of(self, request: Request) -> Terms? {
  if @ledger.transfers.get(request.route) is some(transfer) and transfer.terms() != request.terms {
    return transfer.terms()
  }

  theirs = @ends.at(try @waiting.get(request.route)).request
  is_partner = not have_same_role(theirs, request)
  if is_partner and theirs.terms != request.terms { theirs.terms } else { none }
}

// An end can be waiting for a transfer that has arrived, if it has been waiting since before a
// booking that had nothing to move.
fn Relay.release_waiting_end(edit self, edit tx: Tx, route: Route, terms: Terms) {
  proved require @ledger.has_arrived(route, terms)
  claim identical(self, Relay { ..old self, ends: @ends, waiting: @waiting })
  claim only_notices_differ(@ends, old @ends)

  if @waiting.get(route) is some(id) and @ends.at(id).request.terms == terms {
    @waiting.remove(route)
    @tell(edit tx, [id], :done)
  }
}

// An end's old connection may be dead without anyone knowing, so the new one takes over.
fn Relay.replace_old_connection(edit self, edit tx: Tx, request: Request) {
  spec its_route = request.route
  claim @leaves_others_as_in(old self, its_route) and @spares_unstarted(old self, its_route)
  claim @ledger.keeps_the_losses_of(old @ledger) and @ledger.keeps_the_bookings_of(old @ledger)
  claim @ledger.transfers.get(its_route)?.terms() == (old @ledger).transfers.get(its_route)?.terms()
  claim if (old @lines).get(its_route) is some(line) { has_left_its_debts(@ends, line) }
  claim identical(@ledger.arrived, old @ledger.arrived) and has_the_ends_of(@ends, old @ends)
  claim not @lines.has(its_route)
    and if @waiting.get(its_route) is some(id) {
      (old @waiting).get(its_route) == id and are_opposite_ends(@ends.at(id).request, request)
    }

  claim every id: EndId {
    was_paired = (old @lines).get(its_route) is some(line) and line.ends().has(id)
    if is_seated(old @ends, id, its_route) and not was_paired { is_seated(@ends, id, its_route) }
  }

  route = request.route
  if @lines.get(route) is some(line) {
    replaced = if request.role is :sender { line.sender } else { line.receiver }
    @tell(edit tx, [replaced], :error(:replaced))
    @hang_up(edit tx, route)
  } else if @waiting.get(route) is some(id) and have_same_role(@ends.at(id).request, request) {
    @waiting.remove(route)
    @tell(edit tx, [id], :error(:replaced))
  }
}

// Call this once the end's old connection is gone, so that any end that's waiting is its partner.
fn Relay.pair_or_wait(edit self, edit tx: Tx, id: EndId, scanner: Scanner) {
  proved require @ends.get(id) is some(end)
    and is_seated(@ends, id, end.request.route)
    and @is_ready_for_a_line(end.request)
    and if @waiting.get(end.request.route) is some(other) {
      @ends.get(other) is some(theirs)
        and are_opposite_ends(theirs.request, end.request)
        and theirs.request.terms == end.request.terms
    }

  spec asked = (old @ends).at(id).request
  claim @leaves_others_as_in(old self, asked.route) and only_notices_differ(@ends, old @ends)
  claim @ledger.keeps_the_losses_of(old @ledger) and @ledger.keeps_the_bookings_of(old @ledger)
  claim (old @waiting).has(asked.route) or not @lines.has(asked.route)
  claim if asked.role is :receiver(has) and has < asked.terms.size {
    identical(@ledger.arrived, old @ledger.arrived)
  } else {
    @ledger.keeps_the_arrivals_of(old @ledger)
  }

  claim if (old @ledger).transfers.get(asked.route) is some(was) {
    (old self).brings_new_offset(asked, was.confirmed) or @ledger.transfers.get(asked.route) == was
  }

  Request { route, role, .. } = copy @ends.at(id).request
  partner = @waiting.get(route) else {
    @waiting.put(route, id)
    return @tell(edit tx, [id], :waiting)
  }

  @waiting.remove(route)
  (sender, receiver) = if role is :sender { (id, partner) } else { (partner, id) }
  @connect(edit tx, sender, receiver, scanner)
}

// Whether this end, or one that's waiting for it, is a receiver whose `has` isn't `confirmed`.
spec fn Relay.brings_new_offset(self, request: Request, confirmed: Offset) -> Bool {
  (request.role is :receiver(has) and has != confirmed)
    or (@waiting.get(request.route) is some(id)
      and @ends.get(id)?.request.role is some(:receiver(theirs))
      and theirs != confirmed)
}

// Starts or resumes the transfer that two ends agree on, or tells them why not.
fn Relay.connect(edit self, edit tx: Tx, sender: EndId, receiver: EndId, scanner: Scanner) {
  proved require @ends.get(receiver) is some(theirs)
    and @ends.get(sender) is some(mine)
    and is_seated(@ends, sender, theirs.request.route)
    and is_seated(@ends, receiver, theirs.request.route)
    and mine.request.role is :sender
    and mine.request.terms == theirs.request.terms
    and not @waiting.has(theirs.request.route)
    and @is_ready_for_a_line(theirs.request)

  spec asked = (old @ends).at(receiver).request
  claim @leaves_others_as_in(old self, asked.route) and only_notices_differ(@ends, old @ends)
  claim @ledger.keeps_the_losses_of(old @ledger) and @ledger.keeps_the_bookings_of(old @ledger)
  claim if asked.role == :receiver(asked.terms.size) {
    @ledger.keeps_the_arrivals_of(old @ledger)
  } else {
    identical(@ledger.arrived, old @ledger.arrived)
  }

  claim if (old @ledger).transfers.get(asked.route) is some(was)
      and asked.role == :receiver(was.confirmed) {
    @ledger.transfers.get(asked.route) == was
  }

  // The bytes resume from what the receiver says that it has.
  claim if @lines.get(asked.route) is some(line) {
    asked.role is :receiver(offset) and line.pipe.origin == offset and line.pipe.granted == offset
  }

  both = [sender, receiver]
  Request { route, terms, role } = copy @ends.at(receiver).request
  :receiver(has) = role else panic("the two ends have different roles")
  if has == terms.size {
    @ledger.finish(route, terms)
    return @tell(edit tx, both, :done)
  }

  if @ledger.transfers.has(route) {
    @ledger.confirm(route, has)
    if @ledger.rewind(route, :stalled) { log_loss(edit tx, route, :stalled) }
  } else if @ledger.admit(route, terms, has, scanner) is some(refusal) {
    return @tell(edit tx, both, refusal)
  }

  @lines.put(route, Line { sender, receiver, pipe: Pipe(has) })
  @tell(edit tx, both, @ledger.transfers.at(route).notice())
}
