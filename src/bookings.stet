// BOOK opens a transfer ahead of its ends.
part of relay

// Opens a transfer without its ends, or says how it stands or why not. The caller has to save a
// promise or an arrival before it passes that on.
pub fn Relay.book(edit self, booking: Booking, scanner: Scanner) -> Notice {
  // **Earlier promises.** It changes no other transfer, and disturbs no end.
  claim @leaves_others_as_in(old self, booking.route)
  claim identical(self, Relay { ..old self, ledger: @ledger })

  // **Repeats.** If a transfer of that name is open, or this one has ended, nothing changes.
  claim if (old self).is_open(booking.route) { identical(self, old self) }
  claim if (old @ledger).is_canceled(booking.route, booking.terms) {
    result == :error(:canceled) and identical(self, old self)
  } else if (old @ledger).has_arrived(booking.route, booking.terms) {
    result == :done and identical(self, old self)
  }

  // **Answers.** Each one is true of the transfer that was asked for.
  claim match result {
    :promised(deadline) => deadline == booking.terms.deadline and @holds(booking, :promised)
    :lost(cause) => @holds(booking, :lost(cause))
    :done => @ledger.has_arrived(booking.route, booking.terms)
      and (booking.terms.size == 0 or identical(self, old self))
    :refused(_) => not @is_open(booking.route) and any serial: Int {
      @ledger.schedule.has_no_time_for(
        Job { serial, scanner, start: booking.start, deadline: booking.terms.deadline },
        booking.terms.size,
      )
    }
    :error(_) => @is_open(booking.route) == (old self).is_open(booking.route)
    :waiting => false
  }

  Booking { route, terms, start, party } = booking
  if @ledger.is_canceled(route, terms) { return :error(:canceled) }
  if @ledger.has_arrived(route, terms) { return :done }
  if @ledger.transfers.get(route) is some(transfer) {
    is_repeat = transfer.terms() == terms and transfer.booked_start() == start
    return if is_repeat { transfer.notice() } else { :error(:mismatch(transfer.terms())) }
  }

  if @waiting.get(route) is some(id) {
    theirs = @ends.at(id).request.terms
    if theirs != terms { return :error(:mismatch(theirs)) }
  }

  if terms.size == 0 {
    @ledger.finish(route, terms)
    return :done
  }

  if @ledger.count_bookings(party) >= ledgers.max_bookings { return :error(:full) }
  if @ledger.admit(route, terms, 0, scanner, start, party) is some(refusal) { return refusal }
  :promised(terms.deadline)
}

spec fn Relay.holds(self, booking: Booking, standing: Standing) -> Bool {
  @ledger.transfers.get(booking.route) is some(transfer)
    and transfer.terms() == booking.terms
    and transfer.job.start == booking.start
    and transfer.standing == standing
}

// Whether this request is for a booked transfer, and leaves it needing just what's planned for it.
pub fn Relay.takes_up_booking_as_planned(self, request: Request) -> Bool {
  Transfer { job, size, confirmed, booked_by, .. } =
    @ledger.transfers.get(request.route) else return false
  if booked_by is none or @ledger.schedule.needs.of(job) != size - confirmed { return false }
  if request.role is :receiver(has) { return has == confirmed }

  other = @waiting.get(request.route) else return true
  if @ends.at(other).request.role is :receiver(has) { has == confirmed } else { true }
}
