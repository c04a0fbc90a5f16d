// What the relay has an end's own task do: pass on a notice, or reset its connection.
part of relay

fn Relay.tell(edit self, edit tx: Tx, ids: [EndId], notice: Notice) {
  // Nobody is told of a promise that the ledger doesn't hold.
  proved require if notice is :promised(deadline) {
    every id in ids {
      @ends.get(id) is some(end)
        and @ledger.transfers.get(end.request.route) is some(transfer)
        and transfer.standing is :promised
        and transfer.terms() == end.request.terms
        and deadline == end.request.terms.deadline
    }
  }

  // Nobody is told that a transfer is done unless that's remembered, for an end that misses it.
  proved require if notice is :done {
    every id in ids {
      @ends.get(id) is some(end) and @ledger.has_arrived(end.request.route, end.request.terms)
    }
  }

  claim identical(self, Relay { ..old self, ends: @ends }) and only_notices_differ(@ends, old @ends)
  claim if ids is [id] and (old @ends).get(id) is some(was) {
    @ends.get(id)?.notices == was.notices + [notice]
  }

  for at, id in ids {
    invariant only_notices_differ(@ends, old @ends)
    invariant if ids is [only] and (old @ends).get(only) is some(was) {
      @ends.get(only)?.notices == if at == 0 { was.notices } else { was.notices + [notice] }
    }

    @ends.at_to_edit(id).notices.push(notice)
    tx.wake_all(news_for(id))
  }
}

// Call this last, with the promises that were `held` before the change. Until then, one that has
// been withdrawn may be given back.
fn Relay.report_lost_promises(edit self, edit tx: Tx, held: Set<Job>) {
  claim identical(self, Relay { ..old self, ends: @ends }) and only_notices_differ(@ends, old @ends)

  for route in @ledger.transfers.keys() {
    if @ledger.loss_since(held, route) is some(cause) {
      log_loss(edit tx, route, cause)
      if @lines.get(route) is some(line) { @tell(edit tx, line.ends(), :lost(cause)) }
    }
  }
}

fn log_loss(edit tx: Tx, route: Route, cause: Cause) {
  tx.log_after_commit(loss_line(route, cause))
}

fn loss_line(route: Route, cause: Cause) -> LogLine { "{route} lost its promise: {cause}" }

pub fn Relay.has_notices(self, id: EndId) -> Bool { not @ends.at(id).notices.is_empty() }

pub fn Relay.take_notices(edit self, id: EndId) -> List<Notice> {
  replace(edit @ends.at_to_edit(id).notices, [])
}

// Has these ends' connections reset at once, with no last line, and puts their transfer on trial.
fn cut(edit ends: Table<EndId, End>, edit ledger: Ledger, edit tx: Tx, ids: [EndId]) {
  claim has_cut(ends, old ends, ids) and ledger.differs_only_in_trials(old ledger)

  for at, id in ids {
    invariant has_cut(ends, old ends, ids[..at]) and ledger.differs_only_in_trials(old ledger)

    edit end = ends.at_to_edit(id)
    if not end.is_cut { ledger.begin_trial(end.request.route, end.request.terms) }
    end.is_cut = true
    tx.wake_all(cut_of(id))
  }
}

pub fn Relay.is_cut(self, id: EndId) -> Bool { @ends.at(id).is_cut }
