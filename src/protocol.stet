// The lines that clients and the relay send each other. README.md describes them.
import bytes { Bytes }
import ./parties { Name }
import ./seconds { Second }

const max_transfer_size = 1_000_000_000_000

// A size, or a position in a transfer, in bytes.
pub type Offset = Int where 0 <= it <= max_transfer_size

// Identifies a transfer.
pub data Route { sender: Name, receiver: Name, name: Name }

pub Route is Bytes, Ordered

pub fn Route.has_party(self, party: Name) -> Bool { party == @sender or party == @receiver }

pub Route is Shown {
  fn text(self) -> LogLine { "{@name} from {@sender} to {@receiver}" }
}

// What both ends have to agree on.
pub data Terms { size: Offset, deadline: Second }

pub Terms is Bytes, Ordered

// What an arrival or a cancel is remembered by, since a route can be used again with other terms.
// It's saved as a pair, so a record in its place would need the data folders converted.
pub type TransferKey = (Route, Terms)

// A receiver says how many bytes it already has.
pub type Role = sender | receiver(has: Offset)

pub data Request { route: Route, terms: Terms, role: Role }

// Opens a transfer ahead of its ends. `party` is the one that asks.
pub data Booking { route: Route, terms: Terms, start: Second, party: Name }

// Gives a booking new times.
pub data Move { route: Route, start: Second, deadline: Second }

// One end of the route is always `party`, so nobody can speak for someone else.
pub fn parse_request(party: Name, line: Str) -> Request? {
  claim if result is some(request) {
    party == (if request.role is :sender { request.route.sender } else { request.route.receiver })
  }

  match line.words().list() {
    ["SEND", peer, name, size, deadline] => Request {
      route: try parse_route(party, peer, name),
      terms: try parse_terms(size, deadline),
      role: :sender,
    }
    ["RECEIVE", peer, name, size, deadline, has] => {
      terms = try parse_terms(size, deadline)
      offset = try parse_offset(has)
      if offset > terms.size { return none }
      Request { route: try parse_route(peer, party, name), terms, role: :receiver(offset) }
    }
    else => none
  }
}

// Reads `CANCEL SENDER RECEIVER NAME`, where the party has to be one of the two.
pub fn parse_cancel(party: Name, line: Str) -> Route? {
  claim if result is some(route) { party == route.sender or party == route.receiver }

  ["CANCEL", sender, receiver, name] = line.words().list() else return none
  if party == sender or party == receiver { parse_route(sender, receiver, name) } else { none }
}

// Reads `BOOK SENDER RECEIVER NAME SIZE START DEADLINE`, where the party has to be one of the two.
pub fn parse_booking(party: Name, line: Str) -> Booking? {
  claim if result is some(booking) {
    booking.party == party and (party == booking.route.sender or party == booking.route.receiver)
  }

  ["BOOK", sender, receiver, name, size, start, deadline] = line.words().list() else return none
  if party != sender and party != receiver { return none }
  Booking {
    route: try parse_route(sender, receiver, name),
    terms: try parse_terms(size, deadline),
    start: try seconds.parse(start),
    party,
  }
}

// Reads `MOVE SENDER RECEIVER NAME START DEADLINE`, where the party has to be one of the two.
pub fn parse_move(party: Name, line: Str) -> Move? {
  claim if result is some(move) { party == move.route.sender or party == move.route.receiver }

  ["MOVE", sender, receiver, name, start, deadline] = line.words().list() else return none
  if party != sender and party != receiver { return none }
  Move {
    route: try parse_route(sender, receiver, name),
    start: try seconds.parse(start),
    deadline: try seconds.parse(deadline),
  }
}

pub fn is_list_request(line: Str) -> Bool { line.words().list() is ["LIST"] }

// Reads `GOT TOTAL`.
pub fn parse_receipt(line: Str) -> Offset? { parse_offset(try line.strip_prefix("GOT ")) }

fn parse_route(sender: Str, receiver: Str, name: Str) -> Route? {
  Route { sender: try Name.of(sender), receiver: try Name.of(receiver), name: try Name.of(name) }
}

fn parse_terms(size: Str, deadline: Str) -> Terms? {
  Terms { size: try parse_offset(size), deadline: try seconds.parse(deadline) }
}

fn parse_offset(word: Str) -> Offset? { Offset.of(try word.parse_digits(10)) }

// Why the relay closes a connection.
pub type Problem =
  | syntax
  | token
  | busy             // The relay or this party has too many connections, or sign-ins are throttled.
  | peer             // The two parties aren't a scanner and an engineer.
  | mismatch(Terms)  // The other end, or an open transfer of that name, has these terms.
  | full             // Too many transfers are open, or this party has booked too many of them.
  | replaced         // The same end has dialed in again.
  | peer_left
  | down  // A change couldn't be saved. It's in force for now, but may not survive a restart.
  | canceled
  | unknown  // There's no such transfer to cancel, or no such booking to move.
  | started  // It's too late to move the booking.
  | unasked  // A sender has sent bytes that it wasn't asked for.
  | receipt  // A receiver has confirmed bytes that it wasn't sent, or has gone back.

// Why a promise was lost.
pub type Cause = stalled | timetable | outage

// Whether an open transfer still has its promise.
pub type Standing = promised | lost(Cause)

pub type Notice =
  | waiting
  | promised(deadline: Second)
  | refused(earliest: Second?)
  | lost(Cause)
  | done
  | error(Problem)

pub fn Notice.line(self) -> Text {
  match self {
    :waiting => "WAITING\n"
    :promised(deadline) => "PROMISED {seconds.format(deadline)}\n"
    :refused(some(earliest)) => "REFUSED {seconds.format(earliest)}\n"
    :refused(none) => "REFUSED never\n"
    :lost(cause) => "LOST {cause}\n"
    :done => "DONE\n"
    :error(:mismatch(terms)) => "ERR mismatch {terms.size} {seconds.format(terms.deadline)}\n"
    :error(problem) => "ERR {problem}\n"
  }
}

// Which of a transfer's ends are dialed in.
pub table Dialed | word: Str {
  neither        | "none"
  sender         | "sender"
  receiver       | "receiver"
  both           | "both"
}

// One line of the answer to LIST.
pub data Entry {
  route: Route,
  terms: Terms,
  start: Second?,  // none unless it was booked
  confirmed: Offset,
  dialed: Dialed,
  standing: Standing?,  // none if it isn't open, and only has an end waiting
}

fn Entry.line(self) -> Text {
  Route { sender, receiver, name } = @route
  start: Text = if @start is some(second) { seconds.format(second) } else { "-" }
  terms = "{@terms.size} {start} {seconds.format(@terms.deadline)}"
  standing: Text = match @standing {
    some(:promised) => "promised"
    some(:lost(cause)) => "lost {cause}"
    none => "waiting"
  }

  "TRANSFER {sender} {receiver} {name} {terms} {@confirmed} {@dialed.word} {standing}\n"
}

pub fn listing(entries: [Entry]) -> Text { entries.map(entry => entry.line()).join("") + "END\n" }
