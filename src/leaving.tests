test "an end whose line has ended is cut only when bytes that it has in flight have to stop" {
  var relay = quiet_relay(10), tx = Tx.for_test()
  expect relay.ask("a", 100, 50) == :promised(50)
  stage = each(Stage.all)
  ends = relay.run_up_to(10, "a", stage)
  match each("cancel", "replace", "leave") {
    "cancel" => expect relay.cancel(edit tx, route("a"))
    "replace" => _ = relay.dial("a", 100, 50, :sender)
    else => relay.step_out(edit tx, ends[0])
  }

  var a_second_later = copy relay
  a_second_later.tick(edit tx, 11)
  for id in ends { expect not a_second_later.is_cut(id) }

  relay.interrupt(each(Interruption.all))
  expect relay.is_cut(ends[0]) == (stage is :asked)
  expect relay.is_cut(ends[1]) == (stage is :forwarded)
}

test "an end whose line has ended still has two seconds for each grant" {
  var relay = quiet_relay(10), tx = Tx.for_test()
  expect relay.ask("a", 100, 50) == :promised(50)
  (stage, debtor) = each((Stage.asked, 0), (Stage.forwarded, 1))
  _ = relay.run_up_to(10, "a", stage)
  id = relay.run_up_to(11, "a", stage)[debtor]
  expect relay.cancel(edit tx, route("a"))

  paid = each(9, 10, 19, 20)
  if stage is :asked {
    expect relay.accept(edit tx, id, List.filled(paid, u8(0)), 11) == paid
  } else {
    relay.confirm(edit tx, id, paid)
  }

  relay.tick(edit tx, 12)
  expect relay.is_cut(id) == (paid < 10)
  relay.tick(edit tx, 13)
  expect relay.is_cut(id) == (paid < 20) and relay.leave(edit tx, id) == (paid < 20)
}
