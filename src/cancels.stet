// A transfer ends without arriving if a party cancels it, or if its ends never come back.
part of relay

// Returns false if there's no such transfer.
pub fn Relay.cancel(edit self, edit tx: Tx, route: Route) -> Bool {
  claim @leaves_others_as_in(old self, route) and has_the_ends_of(@ends, old @ends)
  claim result == (old @ledger).transfers.has(route)
    and not @ledger.transfers.has(route)
    and not @lines.has(route)
  claim if (old @ledger).transfers.get(route) is some(transfer) {
    ledgers.adds_cancel(@ledger.cancels, old @ledger.cancels, route, transfer)
  } else {
    identical(self, old self)
  }

  canceled = copy (@ledger.transfers.get(route) else return false)
  @drop_transfer(edit tx, route)
  @ledger.remember_cancel(route, canceled)
  true
}

// Forgets an open transfer, and sends its ends away.
fn Relay.drop_transfer(edit self, edit tx: Tx, route: Route) {
  claim @leaves_others_as_in(old self, route) and has_the_ends_of(@ends, old @ends)
  claim not @ledger.transfers.has(route) and not @lines.has(route)
  claim if (old @lines).get(route) is some(line) { has_left_its_debts(@ends, line) }

  dialed_in = take_out_ends(edit @waiting, edit @lines, edit @ends, route)
  @ledger.forget(route)
  @tell(edit tx, dialed_in, :error(:canceled))
}

// Without this, transfers whose ends never come back would use up all the places.
fn Relay.drop_abandoned(edit self, edit tx: Tx, now: Second) {
  claim @ledger.has_the_time_of(old @ledger) and has_the_ends_of(@ends, old @ends)
  claim every route: Route {
    identical(@lines.get(route), (old @lines).get(route))
      and (@ledger.transfers.get(route) == (old @ledger).transfers.get(route)
        or ((old self).is_abandoned(route, now) and not @ledger.transfers.has(route)))
  }

  abandoned = tables.keys_where(@ledger.transfers, (route, transfer) => {
    now >= transfer.job.deadline + abandoned_after and not @lines.has(route)
  })

  for route in abandoned {
    invariant @ledger.has_the_time_of(old @ledger) and has_the_ends_of(@ends, old @ends)
    invariant every it: Route {
      identical(@lines.get(it), (old @lines).get(it))
        and (@ledger.transfers.get(it) == (old @ledger).transfers.get(it)
          or (abandoned.has(it) and not @ledger.transfers.has(it)))
    }

    tx.log_after_commit("{route} was abandoned")
    @drop_transfer(edit tx, route)
  }
}
