// An end dials in with SEND or RECEIVE, and is answered at once or paired with its partner.
part of relay

// Adds an end. `scanner` is whichever party of the route is one.
pub fn Relay.join(edit self, edit tx: Tx, request: Request, scanner: Scanner) -> EndId {
  // **Earlier promises.** Whatever becomes of a request, it changes no other transfer.
  claim @leaves_others_as_in(old self, request.route)
  claim not (old @ends).has(result) and @ends.get(result)?.request == request

  // **Bookings.** Dialing in before the start costs nothing, unless the receiver's `has` is new.
  claim if (old @ledger).transfers.get(request.route) is some(was) {
    (old self).brings_new_offset(request, was.confirmed)
      or @spares_unstarted(old self, request.route)
  }

  // **Cancels.** A request for a canceled transfer is told just that, and disturbs nobody.
  claim if (old @ledger).is_canceled(request.route, request.terms) {
    @ends.get(result) is some(end)
      and end.notices == [:error(:canceled)]
      and identical(self, Relay { ..old self, ends: @ends, last_end: result })
  }

  // **Arrivals.** An end that asks after one is told DONE, unless it wants the bytes again. That's
  // the only request that makes the relay forget an arrival before its time.
  spec wants_it_again = request.role is :receiver(offset) and offset < request.terms.size
  spec asked = (request.route, request.terms)
  claim every key: (Route, Terms) {
    (key == asked and wants_it_again)
      or ledgers.keeps_arrival(@ledger.arrived, old @ledger.arrived, key)
  }

  claim if (old @ledger).arrived.has(asked)
      and not wants_it_again
      and not (old @ledger).cancels.has(asked) {
    @ends.get(result)?.notices.last() == :done
      and identical(@ledger, old @ledger)
      and identical(@lines, old @lines)
  }

  @last_end += 1
  id = @last_end
  @ends.put(id, End { request, scanner })

  route = request.route
  if @ledger.is_canceled(route, request.terms) {
    @tell(edit tx, [id], :error(:canceled))
    return id
  }

  wants_bytes = request.role is :receiver(has) and has < request.terms.size
  if @ledger.has_arrived(route, request.terms) and not wants_bytes {
    // Its partner may have been waiting since before a booking that had nothing to move.
    if @waiting.get(route) is some(other) and @ends.at(other).request.terms == request.terms {
      @waiting.remove(route)
      @tell(edit tx, [other], :done)
    }

    @tell(edit tx, [id], :done)
    return id
  }

  if @terms_in_the_way_of(request) is some(theirs) {
    @tell(edit tx, [id], :error(:mismatch(theirs)))
    return id
  }

  if wants_bytes { @ledger.forget_arrival(route, request.terms) }

  // An end's old connection may be dead without anyone knowing, so the new one takes over.
  is_sender = request.role is :sender
  if @lines.get(route) is some(line) {
    @tell(edit tx, [if is_sender { line.sender } else { line.receiver }], :error(:replaced))
    @hang_up(edit tx, route)
  }

  if @waiting.get(route) is some(other) {
    if (@ends.at(other).request.role is :sender) == is_sender {
      @tell(edit tx, [other], :error(:replaced))
    } else {
      @waiting.remove(route)
      (sender, receiver) = if is_sender { (id, other) } else { (other, id) }
      prove wants_bytes or identical(@ledger.arrived, old @ledger.arrived)
      @connect(edit tx, sender, receiver, scanner)
      return id
    }
  }

  @waiting.put(route, id)
  @tell(edit tx, [id], :waiting)
  id
}

// Returns the terms of that name's open transfer, or of a waiting partner, if they're different.
fn Relay.terms_in_the_way_of(self, request: Request) -> Terms? {
  if @ledger.transfers.get(request.route) is some(transfer) and transfer.terms() != request.terms {
    return transfer.terms()
  }

  theirs = @ends.at(try @waiting.get(request.route)).request
  is_partner = (theirs.role is :sender) != (request.role is :sender)
  if is_partner and theirs.terms != request.terms { theirs.terms } else { none }
}

// Whether this end, or one that's waiting for it, is a receiver whose `has` isn't `confirmed`.
spec fn Relay.brings_new_offset(self, request: Request, confirmed: Offset) -> Bool {
  (request.role is :receiver(has) and has != confirmed)
    or (@waiting.get(request.route) is some(id)
      and @ends.get(id)?.request.role is some(:receiver(theirs))
      and theirs != confirmed)
}

// Starts or resumes the transfer that two ends agree on, or tells them why not.
fn Relay.connect(edit self, edit tx: Tx, sender: EndId, receiver: EndId, scanner: Scanner) {
  proved require @ends.get(receiver) is some(theirs)
    and @ends.get(sender) is some(mine)
    and is_seated(@ends, sender, theirs.request.route)
    and is_seated(@ends, receiver, theirs.request.route)
    and mine.request.role is :sender
    and mine.request.terms == theirs.request.terms
    and not @lines.has(theirs.request.route)
    and not @waiting.has(theirs.request.route)
    and not @ledger.is_canceled(theirs.request.route, theirs.request.terms)
    and not @ledger.has_arrived(theirs.request.route, theirs.request.terms)
    and if @ledger.transfers.get(theirs.request.route) is some(transfer) {
      transfer.terms() == theirs.request.terms
    }

  spec asked = (old @ends).at(receiver).request
  claim @leaves_others_as_in(old self, asked.route) and only_notices_differ(@ends, old @ends)
  claim @ledger.keeps_the_losses_of(old @ledger) and @ledger.keeps_the_bookings_of(old @ledger)
  claim if asked.role == :receiver(asked.terms.size) {
    @ledger.keeps_the_arrivals_of(old @ledger)
  } else {
    identical(@ledger.arrived, old @ledger.arrived)
  }

  claim if (old @ledger).transfers.get(asked.route) is some(was)
      and asked.role == :receiver(was.confirmed) {
    @ledger.transfers.get(asked.route) == was
  }

  // The bytes resume from what the receiver says that it has.
  claim if @lines.get(asked.route) is some(line) {
    asked.role is :receiver(offset) and line.pipe.origin == offset and line.pipe.granted == offset
  }

  both = [sender, receiver]
  Request { route, terms, role } = copy @ends.at(receiver).request
  :receiver(has) = role else panic("the two ends have different roles")
  if has == terms.size {
    @ledger.finish(route, terms, @last_snapshot + 1)
    return @tell(edit tx, both, :done)
  }

  needs_more_time = has < (@ledger.transfers.get(route)?.confirmed else terms.size)
  if @ledger.transfers.has(route) {
    @ledger.confirm(route, has)
    if @ledger.rewind(route, :stalled) { log_loss(edit tx, route, :stalled) }
  } else if @ledger.admit(route, terms, has, scanner) is some(refusal) {
    return @tell(edit tx, both, refusal)
  }

  if needs_more_time { @ledger.set_first_snapshot(route, @last_snapshot + 1) }
  @lines.put(route, Line { sender, receiver, pipe: Pipe(has) })
  @tell(edit tx, both, @ledger.transfers.at(route).notice())
}
