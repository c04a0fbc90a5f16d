const minute = "1970-01-01T00:01:00Z"

test "both ends name the same route and terms" {
  route = Route { sender: "ct", receiver: "ann", name: "fault.log" }
  terms = Terms { size: 500, deadline: 60 }
  expect parse_request("ct", "SEND ann fault.log 500 {minute}")
    == Request { route, terms, role: :sender }
  expect parse_request("ann", "RECEIVE ct fault.log 500 1970-01-01T01:01:00+01:00 20")
    == Request { route, terms, role: :receiver(20) }
}

test "a request with a bad part is refused" {
  line = each(
    "",
    "send ann log 5 {minute}",
    "SEND ann log 5",
    "SEND ann log -5 {minute}",
    "SEND ann log 1000000000001 {minute}",
    "SEND ann log 99999999999999999999 {minute}",
    "SEND ann log 5 soon",
    "SEND ann lög 5 {minute}",
    "SEND ann {"x".repeat(129)} 5 {minute}",
    "RECEIVE ann log 5 {minute}",
    "RECEIVE ann log 5 {minute} 6",
  )
  expect parse_request("ct", line) is none
}

expect parse_request("ct", "SEND ann {"x".repeat(128)} 1000000000000 {minute}") is not none

test "either party can book a transfer, but nobody else can" {
  line = "BOOK ann ct patch 500 1970-01-01T00:00:10Z {minute}"
  route = Route { sender: "ann", receiver: "ct", name: "patch" }
  party: Name = each("ann", "ct")
  expect parse_booking(party, line)
    == Booking { route, terms: Terms { size: 500, deadline: 60 }, start: 10, party }
  expect parse_booking(each("bo", "patch"), line) is none
}

test "a booking with a bad part is refused" {
  rest = each(
    "patch 5 {minute}",
    "patch 5 - {minute}",
    "patch 5 {minute} soon",
    "patch 5 {minute} {minute} 0",
    "patch 1000000000001 {minute} {minute}",
    "pätch 5 {minute} {minute}",
  )
  expect parse_booking("ann", "BOOK ann ct {rest}") is none
}

test "either party can move a booking, but nobody else can" {
  line = "MOVE ann ct patch 1970-01-01T00:00:10Z {minute}"
  route = Route { sender: "ann", receiver: "ct", name: "patch" }
  expect parse_move(each("ann", "ct"), line) == Move { route, start: 10, deadline: 60 }
  expect parse_move(each("bo", "patch"), line) is none
}

test "a move with a bad part is refused" {
  rest = each(
    "patch {minute}",
    "patch - {minute}",
    "patch {minute} soon",
    "patch 5 {minute} {minute}",
    "pätch {minute} {minute}",
  )
  expect parse_move("ann", "MOVE ann ct {rest}") is none
}

expect is_list_request("LIST") and not is_list_request("LIST ann") and not is_list_request("list")

expect Notice.refused(60).line() == "REFUSED {minute}\n"
expect Notice.refused(none).line() == "REFUSED never\n"
expect Notice.error(:peer_left).line() == "ERR peer_left\n"

expect Notice.error(:mismatch(Terms { size: 5, deadline: 60 })).line()
  == "ERR mismatch 5 {minute}\n"
