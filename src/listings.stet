// What a party is shown of its own transfers, and of the requests that are waiting to become one.
part of relay

// No party's listing has more entries than this.
pub fn Relay.count_routes(self) -> Int { @ledger.transfers.size() + @waiting.size() }

// Returns the entries by deadline, and then by route.
pub fn Relay.list(self, party: Name) -> List<Entry> {
  // **Parties.** It has all of the party's own routes, and no others.
  claim every entry in result {
    (party == entry.route.sender or party == entry.route.receiver)
      and (@is_open(entry.route) or @waiting.has(entry.route))
  }

  claim every route: Route {
    if (party == route.sender or party == route.receiver)
        and (@is_open(route) or @waiting.has(route)) {
      any entry in result { entry.route == route }
    }
  }

  open = tables.keys_where(@ledger.transfers, (route, _) => route.has_party(party))
  unopened =
    tables.keys_where(@waiting, (route, _) => route.has_party(party) and not @is_open(route))
  var entries = (open + unopened).map(route => @entry_for(route))
  entries.sort_by(entry => (entry.terms.deadline, entry.route))
  entries
}

fn Relay.entry_for(self, route: Route) -> Entry {
  claim result.route == route

  waiter = @waiting.get(route).map(id => @ends.at(id).request)
  dialed: Dialed = match waiter?.role {
    some(:sender) => :sender
    some(:receiver(_)) => :receiver
    none => if @lines.has(route) { :both } else { :neither }
  }

  transfer = @ledger.transfers.get(route) else {
    terms = waiter?.terms else panic("a listed route is open or has a waiting end")
    return Entry { route, terms, start: none, confirmed: 0, dialed, standing: none }
  }

  Entry {
    route,
    terms: transfer.terms(),
    start: transfer.booked_start(),
    confirmed: transfer.confirmed,
    dialed,
    standing: transfer.standing,
  }
}
