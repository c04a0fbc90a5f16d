// Clients for the tests that run the real main. They count seconds from `start_of_test`.
import server/scenarios { checkpoint, Reply, wait, write_bytes, write_bytes_until }
import ./seconds

const start_of_test = 1_800_000_000

pub fn at(second: Int) -> Text { seconds.format(start_of_test + second) }

fn elapsed() -> Duration { Duration.from_ms(checkpoint().at - start_of_test * 1000) }

pub fn now() -> Int { elapsed().ms().floor_div(1000) }

pub fn wait_until(second: Int) { wait(1s * second - elapsed()) }

pub fn set_clock(second: Int) { scenarios.move_clock(1s * second - elapsed()) }

// Sends text on the named connection, which stays open, and returns the first thing to arrive.
pub fn send(connection: Str, text: Str) -> Text {
  write_bytes(connection, text, 500ms).bytes().utf8_lossy()
}

// One end of a transfer, whose connection is named for its party and the transfer.
pub type Client {
  pub readonly connection: Text,
  unread: List<u8> = [],
  pub readonly moved: List<(Int, Int)> = [],  // each GO or DATA, as its second and its size
  pub readonly received: List<u8> = [],
  pub readonly notices: List<Text> = [],
  pub readonly closed_in: Int? = none,  // the second in which it found its connection ended
}

// Signs in and sends a request, such as `SEND ann log 50 …`.
pub fn dial(party: Str, request: Str) -> Client {
  var client = Client { connection: "{party} {request.words().get(2) else ""}" }
  client.write("HELLO {party}-0123456789abcdef\n{request}\n")
  expect client.read_line(now() + 5) == "OK {party}"
  client
}

// What every transfer in these tests holds.
pub fn contents(offset: Int, count: Int) -> List<u8> {
  List.filled_by(count, i => u8((offset + i) % 251))
}

pub fn Client.write(edit self, bytes: [u8]) {
  if @closed_in is none { @take_in(write_bytes(@connection, bytes, 0s)) }
}

fn Client.take_in(edit self, reply: Reply) {
  @unread.extend(reply.bytes())
  if reply.is_closed() { @closed_in = now() }
}

// Returns false if nothing arrives before the second `until`.
fn Client.read_more(edit self, until: Int) -> Bool {
  if @closed_in is not none { return false }
  limit = max(1s * until - elapsed(), 0s)
  more = write_bytes_until(@connection, [], limit, reply => not reply.bytes().is_empty())
  @take_in(more)
  not more.bytes().is_empty()
}

// Answers nothing, until the connection ends or the second `until` begins.
pub fn Client.freeze(edit self, until: Int) {
  while now() < until and @read_more(until) {}
}

pub fn Client.read_line(edit self, until: Int) -> Text? {
  while not @unread.has('\n') {
    if not @read_more(until) { return none }
  }

  line = @unread.cut('\n').0.utf8_lossy()
  @unread.remove_range(0, line.size + 1)
  line
}

// Does all that the relay asks, until the transfer ends or the second `until` begins.
pub fn Client.run(edit self, until: Int) {
  while now() < until and @read_line(until) is some(line) {
    match line.words().list() {
      ["GO", ..] if @closed_in is not none => {}  // Its bytes can't leave.
      ["GO", offset, count] => {
        @moved.push((now(), number(count)))
        @write(contents(number(offset), number(count)))
      }
      ["DATA", offset, count] => @receive(number(offset), number(count))
      ["DONE"] | ["REFUSED", _] | ["ERR", ..] => return @notices.push(line)
      else => @notices.push(line)
    }
  }
}

fn Client.receive(edit self, offset: Int, count: Int) {
  @moved.push((now(), count))
  while @unread.size < count { expect @read_more(now() + 2) }
  expect @unread[..count] == contents(offset, count)
  @received.extend(@unread[..count])
  @unread.remove_range(0, count)
  @write("GOT {offset + count}\n")
}

fn number(word: Str) -> Int { word.to_int() else panic("{word} isn't a number") }
