// Clients for the tests that run the real main. They count seconds from `start_of_test`.
import tasks
import server/scenarios { checkpoint, close, Reply, wait, write_bytes, write_bytes_until }
import ./seconds

const start_of_test = 1_800_000_000

pub fn at(second: Int) -> Text { seconds.format(start_of_test + second) }

fn elapsed() -> Duration { Duration.from_ms(checkpoint().at - start_of_test * 1000) }

pub fn now() -> Int { elapsed().ms().floor_div(1000) }

pub fn wait_until(second: Int, plus: Duration = 0s) { wait(1s * second + plus - elapsed()) }

pub fn set_clock(second: Int) { scenarios.move_clock(1s * second - elapsed()) }

// Sends text on the named connection, which stays open, and returns the first thing to arrive.
pub fn send(connection: Str, text: Str) -> Text {
  write_bytes(connection, text, 500ms).bytes().utf8_lossy()
}

// A signed-in connection, which is usually named for its party and its transfer.
pub type Client {
  pub readonly connection: Text,
  party: Text,
  request: Text,
  unread: List<u8> = [],
  pub readonly moved: List<(Int, Int)> = [],  // each GO or DATA, as its second and its size
  pub readonly received: List<u8> = [],
  pub readonly notices: List<Text> = [],
  pub readonly closed_in: Int? = none,  // the second in which it found its connection ended
}

pub fn token(party: Str) -> Text { "{party}-0123456789abcdef" }

fn opening(party: Str, request: Str) -> Text {
  "HELLO {token(party)}\n" + if request.is_empty() { "" } else { "{request}\n" }
}

// Signs in, and sends any first request along with that, such as `SEND ann log 50 …`.
pub fn dial(party: Str, request: Str = "", connection: Str? = none) -> Client {
  name: Text = connection else "{party} {request.words().get(2) else ""}"
  var client = Client { connection: name, party, request }
  client.write(opening(party, request))
  expect client.read_line(now() + 30) == "OK {party}"
  client
}

// For a test that looks at the answer to HELLO itself. Returns the first thing to arrive.
pub fn try_dial(party: Str, request: Str = "", connection: Str = "new") -> Reply {
  write_bytes(connection, opening(party, request), 500ms)
}

// Hangs up and sends the same request again. A receiver says how much it now `has`.
pub fn Client.redial(self, has: Int? = none) -> Client {
  close(@connection)
  dial(@party, if has is some(size) { "{@request.cut_last(' ').0} {size}" } else { @request })
}

// What every transfer in these tests holds.
pub fn contents(offset: Int, count: Int) -> List<u8> {
  List.filled_by(count, i => u8((offset + i) % 251))
}

pub fn Client.write(edit self, bytes: [u8]) {
  if @closed_in is none { @take_in(write_bytes(@connection, bytes, 0s)) }
}

fn Client.take_in(edit self, reply: Reply) {
  @unread.extend(reply.bytes())
  if reply.is_closed() { @closed_in = now() }
}

// Returns false if nothing arrives before the second `until`.
fn Client.read_more(edit self, until: Int) -> Bool {
  if @closed_in is not none { return false }
  limit = max(1s * until - elapsed(), 0s)
  more = write_bytes_until(@connection, [], limit, reply => not reply.bytes().is_empty())
  @take_in(more)
  not more.bytes().is_empty()
}

// Answers nothing, until the connection ends or the second `until` begins.
pub fn Client.freeze(edit self, until: Int) {
  while now() < until and @read_more(until) {}
}

pub fn Client.read_line(edit self, until: Int) -> Text? {
  while not @unread.has('\n') {
    if not @read_more(until) { return none }
  }

  line = @unread.cut('\n').0.utf8_lossy()
  @unread.remove_range(0, line.size + 1)
  line
}

// Sends another request on the same connection, and returns the first line of its answer.
pub fn Client.ask(edit self, request: Str) -> Text? {
  @write("{request}\n")
  @read_line(now() + 30)
}

// How a sender answers a GO: at once, that long into the GO's second, or at so many bytes a second.
pub type Pace = prompt | late(Duration) | trickle(Int)

// Does all that the relay asks, until the transfer ends or the second `until` begins.
pub fn Client.run(edit self, until: Int, pace: Pace = :prompt) {
  while now() < until and @read_line(until) is some(line) and @answer(line, pace) {}
}

// Answers a line if there's one, and otherwise lets a moment pass.
pub fn Client.step(edit self) {
  if @read_line(now()) is some(line) { _ = @answer(line, :prompt) } else { wait(20ms) }
}

// Returns false if the line ends the transfer.
fn Client.answer(edit self, line: Str, pace: Pace) -> Bool {
  match line.words().list() {
    ["GO", ..] if @closed_in is not none => {}  // Its bytes can't leave.
    ["GO", offset, count] => @send(contents(number(offset), number(count)), pace)
    ["DATA", offset, count] => @receive(number(offset), number(count))
    else => @notices.push(line)
  }

  line.words().first() is not some("DONE" | "REFUSED" | "ERR")
}

fn Client.send(edit self, bytes: [u8], pace: Pace) {
  @moved.push((now(), bytes.size))
  match pace {
    :prompt => @write(bytes)
    :late(delay) => {
      // A GO comes each second, even while the one before it is waiting for its answer.
      wait(1s * (@moved[0].0 + @moved.size - 1) + delay - elapsed())
      @write(bytes)
    }
    :trickle(rate) => for piece in bytes.chunks(rate / 4) {
      if @closed_in is not none { return }
      next = elapsed() + 250ms
      @write(piece)
      wait(next - elapsed())
    }
  }
}

fn Client.receive(edit self, offset: Int, count: Int) {
  @moved.push((now(), count))
  while @unread.size < count { expect @read_more(now() + 2) }
  expect @unread[..count] == contents(offset, count)
  @received.extend(@unread[..count])
  @unread.remove_range(0, count)
  @write("GOT {offset + count}\n")
}

fn number(word: Str) -> Int { word.to_int() else panic("{word} isn't a number") }

// ## Both ends of a transfer

// Dials in with both ends of a transfer.
pub fn pair(
  sender: Str,
  receiver: Str,
  name: Str,
  size: Int,
  deadline: Int,
  has: Int = 0,
) -> List<Client> {
  [
    dial(sender, "SEND {receiver} {name} {size} {at(deadline)}"),
    dial(receiver, "RECEIVE {sender} {name} {size} {at(deadline)} {has}"),
  ]
}

// Hangs up both ends of a transfer, and sends their requests again.
pub fn redial(ends: [Client], has: Int) -> List<Client> { [ends[0].redial(), ends[1].redial(has)] }

pub fn run(edit ends: [Client], until: Int, pace: Pace = :prompt) {
  tasks.each(edit ends, (_, end) => end.run(until, pace))
}

// Runs the ends until one of them has heard DONE.
pub fn run_until_done(edit ends: [Client], until: Int) {
  while not ends.any(end => end.notices.has("DONE")) {
    expect now() < until
    for edit end in ends { end.step() }
  }
}

// Returns the rivals' ends, which keep up while `scenario` runs.
pub fn beside_rivals(take rivals: List<Client>, until: Int, scenario: fn()) -> List<Client> {
  tasks.all(scenario, () => {
    var ends = rivals
    run(edit ends, until)
    ends
  }).1
}

// ## Other requests

pub fn booking(route: Str, size: Int, start: Int, deadline: Int) -> Text {
  "BOOK {route} {size} {at(start)} {at(deadline)}"
}

pub fn move(route: Str, start: Int, deadline: Int) -> Text {
  "MOVE {route} {at(start)} {at(deadline)}"
}

// Sends one request on a connection of its own, and returns the answer.
pub fn ask(party: Str, request: Str) -> Text? {
  var client = dial(party)
  answer = client.ask(request)
  close(client.connection)
  answer
}

pub fn cancel(party: Str, route: Str) {
  var canceler = dial(party, "CANCEL {route}")
  expect canceler.read_line(now() + 30) == "CANCELED"
  close(canceler.connection)
}

// Returns the lines before END.
pub fn list(party: Str) -> List<Text> {
  var client = dial(party), lines = List<Text>()
  client.write("LIST\n")
  loop {
    line = client.read_line(now() + 1) else panic("the answer comes at once")
    if line == "END" { break }
    lines.push(line)
  }

  close(client.connection)
  lines
}
