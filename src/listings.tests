test "a listing goes by deadline, and then by sender, receiver and name in byte order" {
  var relay = quiet_relay(), tx = Tx.for_test()
  rows: List<(Second, Name, Name, Name)> = [
    (9, "pet", "ann", "z"),
    (10, "Z", "ann", "z"),
    (10, "ann", "ct", "z"),
    (10, "ann", "ct1", "B"),
    (10, "ann", "ct1", "a"),
    (10, "ann", "ct1", "a!"),
    (10, "ann", "ct1", "p10"),
    (10, "ann", "ct1", "p2"),
    (10, "ct", "ann", "a"),
  ]

  parity = each(0, 1)
  for n, (deadline, sender, receiver, name) in reverse rows {
    (it, terms) = (Route { sender, receiver, name }, Terms { size: 1, deadline })
    if n % 2 == parity {
      _ = relay.join(edit tx, Request { route: it, terms, role: :sender }, 0)
    } else {
      _ = relay.book(Booking { route: it, terms, start: 5, party: "ann" }, 0)
    }
  }

  expect relay.list("ann")
      .map(it => (it.terms.deadline, it.route.sender, it.route.receiver, it.route.name))
    == rows
}
