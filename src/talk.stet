// Handles one connection: it signs in, and then takes part in one transfer at a time.
import error
import net
import shared_state { Tx }
import tasks
import server/listener
import ./parties { Directory, Name, Scanner }
import ./pipes { Chunk }
import ./protocol { Booking, Move, Notice, Problem, Request, Role, Route, Terms }
import ./quotas { Places }
import ./relay { EndId, Relay, Shared }
import ./saving
import ./seconds { Second }
import ./turns { in_inquiry_turn, in_turn, in_turn_to_book, in_turn_to_join, in_turn_to_move }

const max_line_size = 1_024
const idle_timeout = 60s
const memory_per_entry = 2_048  // while a listing is built, with the longest names

pub const options: listener.Options = listener.Options {
  files_per_connection: 0,
  memory_per_connection: 4 * pipes.max_chunk_size,
  idle_timeout,
  read_timeout: 30s,
  close_wait: 250ms,  // After an ERR, a peer that goes on sending is read for four times this long.
  shutdown_timeout: 4s,
}

pub fn handle_connection(edit connection: listener.Connection, directory: Directory) {
  {
    party = sign_in(edit connection, directory)
    _place = Places.take_place(party) else fail Problem.busy
    connection.send("OK {party}\n")
    loop { run_command(edit connection, party, directory) }
  } catch e {
    match e {
      listener.EndReason(reason) => fail reason
      Problem(problem) => connection.send(Notice.error(problem).line())
      error.Error(failure) => {
        Log.line("can't save a change: {failure}")
        connection.send(Notice.error(:down).line())
      }
    }
  }
}

fn read_line(edit connection: listener.Connection) -> Text {
  connection.idle_timeout = idle_timeout
  connection.mark_idle()  // A shutdown doesn't wait for a connection that is between requests.
  connection.read_line(max_line_size).utf8_lossy()
}

fn sign_in(edit connection: listener.Connection, directory: Directory) -> Name {
  greeting = read_line(edit connection)
  token = greeting.strip_prefix("HELLO ") else fail Problem.syntax
  match directory.sign_in(connection.socket, token) {
    :valid(party) => party
    :invalid => fail Problem.token
    :try_later => fail Problem.busy
  }
}

fn run_command(edit connection: listener.Connection, party: Name, directory: Directory) {
  line = read_line(edit connection)
  if protocol.is_list_request(line) { return list(edit connection, party) }
  if protocol.parse_cancel(party, line) is some(route) { return cancel(edit connection, route) }
  if protocol.parse_move(party, line) is some(request) { return move(edit connection, request) }
  if protocol.parse_booking(party, line) is some(booking) {
    return book(edit connection, booking, scanner_on(booking.route, directory))
  }

  request = protocol.parse_request(party, line) else fail Problem.syntax
  take_part(edit connection, request, scanner_on(request.route, directory))
}

fn scanner_on(route: Route, directory: Directory) -> Scanner {
  directory.roster.scanner_between(route.sender, route.receiver) else fail Problem.peer
}

// Decides a request for a promise once the plan has caught up with the clock, since the request may
// have been read before the pacer woke. Catching up can itself take until another second.
fn judge<R: Owned>(decide: pure fn(edit Relay, edit Tx, Second) -> R) -> R {
  loop {
    outcome = shared_state.change(Shared, (state, tx) => {
      now = seconds.now()
      state.tick(edit tx, now)
      if seconds.now() == now { some(decide(edit state, edit tx, now)) } else { none }
    })

    if take outcome is some(answer) { return answer }
    _ = tasks.yield_now()
  }
}

fn book(edit connection: listener.Connection, booking: Booking, scanner: Scanner) {
  route = booking.route
  answer = in_turn_to_book(route, () => judge((state, _, _) => state.book(booking, scanner)))
  if answer is :done { wait_until_saved(edit connection, route, booking.terms) }
  send_answer(edit connection, route, answer)
}

fn move(edit connection: listener.Connection, request: Move) {
  answer = in_turn_to_move(() => judge((state, tx, now) => state.move(edit tx, request, now)))
  send_answer(edit connection, request.route, answer)
}

// A promise is saved first.
fn send_answer(edit connection: listener.Connection, route: Route, answer: Notice) {
  match answer {
    :promised(_) => saving.save_transfer(route)
    :error(problem) => fail problem
    :waiting | :refused(_) | :lost(_) | :done => {}
  }

  connection.send(answer.line())
  connection.flush()  // so that it doesn't wait for the next request's save
}

// The answer is sent after its turn, so that a caller that doesn't read it holds up nobody.
fn list(edit connection: listener.Connection, party: Name) {
  connection.reserve_memory(
    memory_per_entry * shared_state.read(Shared, state => state.count_routes())
  )
  answer =
    in_inquiry_turn(() => protocol.listing(shared_state.read(Shared, state => state.list(party))))
  connection.send(answer)
  connection.flush()  // so that it doesn't wait for the next request's save
}

fn cancel(edit connection: listener.Connection, route: Route) {
  was_open = in_turn(route, () => {
    shared_state.change(Shared, (state, tx) => state.cancel(edit tx, route))
  })

  if not was_open { fail Problem.unknown }
  saving.save()
  connection.send("CANCELED\n")
}

// However the connection ends, even in a panic, its Seat is dropped, and that runs the cleanup.
unique type Seat { id: EndId, socket: net.ConnId } cleanup leave(id, socket)

// After an ordinary close, the system would go on delivering bytes for as long as that takes.
fn leave(id: EndId, socket: net.ConnId) {
  if shared_state.change(Shared, (state, tx) => state.leave(edit tx, id)) { net.reset(socket) }
}

fn is_cut(id: EndId) -> Bool { shared_state.read(Shared, state => state.is_cut(id)) }

// Acts as one end of a transfer, until that's refused or done.
fn take_part(edit connection: listener.Connection, request: Request, scanner: Scanner) {
  Net.reset_on_close(connection.socket)  // so that a crash leaves no bytes on their way either
  seat = in_turn_to_join(request, () => Seat {
    id: judge((state, tx, _) => state.join(edit tx, request, scanner)),
    socket: connection.socket,
  })

  // A second task makes the cut, since this one may be held up by its peer or by the disk.
  tasks.cancel_when(
    () => serve(edit connection, seat.id, request) catch Problem(problem) {
      send_away(edit connection, seat.id, request.role, problem)
    },
    () => {
      if relay.cut_of(seat.id).wait_until(() => is_cut(seat.id)) { net.reset(seat.socket) }
    },
  )
}

// An end that has bytes in flight hears its last line at once. But it stays connected until it has
// sent or confirmed them, so that it can still be cut.
fn send_away(edit connection: listener.Connection, id: EndId, role: Role, problem: Problem) {
  shared_state.change(Shared, (state, tx) => state.step_out(edit tx, id))
  if not is_in_debt(id) { fail problem }

  connection.send(Notice.error(problem).line())
  connection.flush()
  Net.shutdown(connection.socket)
  Net.reset_on_close(connection.socket)  // The shutdown has undone this.
  while is_in_debt(id) {
    connection.mark_idle()
    match role {
      :sender => {
        if connection.buffered_size() == 0 { connection.fill_buffer() }
        take_bytes(edit connection, id)
      }
      :receiver(_) => take_receipt(id, connection.read_line(max_line_size))
    }
  }

  fail listener.EndReason.closed
}

fn is_in_debt(id: EndId) -> Bool { shared_state.read(Shared, state => state.is_in_debt(id)) }

fn serve(edit connection: listener.Connection, id: EndId, request: Request) {
  connection.idle_timeout = forever  // Its turn may be days away. TCP keepalive drops a dead end.
  loop {
    if is_cut(id) { fail listener.EndReason.aborted }
    for notice in shared_state.change(Shared, (state, _) => state.take_notices(id)) {
      match notice {
        :waiting | :lost(_) => connection.send(notice.line())
        :promised(_) => {
          saving.save_transfer(request.route)  // Nobody hears of a promise that a crash could undo.
          connection.send(notice.line())
        }
        :refused(_) => return connection.send(notice.line())
        :done => {
          wait_until_saved(edit connection, request.route, request.terms)
          return connection.send(notice.line())
        }
        :error(problem) => fail problem
      }
    }

    match request.role {
      :sender => serve_sender(edit connection, id)
      :receiver(_) => serve_receiver(edit connection, id)
    }
  }
}

// The bytes have arrived whether or not that can be saved, so a failure is only logged.
fn wait_until_saved(edit connection: listener.Connection, route: Route, terms: Terms) {
  connection.flush()  // so that a LOST doesn't wait for the disk too
  saving.save_arrival(route, terms) catch e {
    if tasks.is_canceled() { fail listener.EndReason.draining }  // The disk isn't at fault.
    Log.line("can't save the arrival of {route}: {e}")
  }
}

// Asks for any bytes that have been granted, and then waits for some of them or for other news.
fn serve_sender(edit connection: listener.Connection, id: EndId) {
  if shared_state.change(Shared, (state, _) => state.next_ask(id, seconds.now())) is some(ask) {
    connection.send("GO {ask.offset} {ask.count}\n")
  }

  connection.flush()
  connection.mark_idle()
  has_work = shared_state.read(Shared, state => state.has_work_for_sender(id, seconds.now()))
  if has_work { return }

  // While the receiver's task has yet to take a chunk, or the pacer has yet to cut a line that's
  // late, the sender's bytes wait in its socket.
  if shared_state.read(Shared, state => state.is_backed_up(id, seconds.now())) {
    if relay.news_for(id).wait() is :canceled { fail listener.EndReason.draining }
    return
  }

  outcome = connection.wait_for_input_or(relay.news_for(id), forever, () => {
    shared_state.read(Shared, state => state.has_work_for_sender(id, seconds.now()))
  })

  if outcome is :input { take_bytes(edit connection, id) }
}

fn take_bytes(edit connection: listener.Connection, id: EndId) {
  bytes = connection.buffered()
  count =
    shared_state.change(Shared, (state, tx) => state.accept(edit tx, id, bytes, seconds.now()))
  connection.skip(count)
}

// Passes on a chunk if there is one, and then waits for a receipt or for other news.
fn serve_receiver(edit connection: listener.Connection, id: EndId) {
  next = shared_state.change(Shared, (state, tx) => state.next_chunk(edit tx, id, seconds.now()))
  if next is some(chunk) { forward(edit connection, id, chunk) }

  connection.mark_idle()
  line = connection.read_line_or(max_line_size, relay.news_for(id), () => {
    shared_state.read(Shared, state => state.has_work_for_receiver(id, seconds.now()))
  }) else return

  take_receipt(id, line)
}

fn take_receipt(id: EndId, line: [u8]) {
  total = protocol.parse_receipt(line.utf8_lossy()) else fail Problem.syntax
  shared_state.change(Shared, (state, tx) => state.confirm(edit tx, id, total))
}

// Writes a chunk, and takes the receipts that come meanwhile. If those had to wait for the write, a
// receiver that has confirmed the second before would look late.
fn forward(edit connection: listener.Connection, id: EndId, chunk: Chunk) {
  connection.flush()
  socket = connection.socket
  frame = concat(["DATA {chunk.offset} {chunk.bytes.size}\n", chunk.bytes])
  var sent = 0
  loop {
    while connection.buffered_size() > 0 or Net.peek(socket) is not :quiet {
      take_receipt(id, connection.read_line(max_line_size)) catch Problem(problem) {
        if sent == 0 { fail problem }
        fail listener.EndReason.aborted  // An ERR line would be taken for the chunk's bytes.
      }
    }

    if seconds.now() >= chunk.expires { fail listener.EndReason.aborted }
    :sent(count) = Net.write_some(socket, frame[sent..]) else fail listener.EndReason.aborted
    sent += count
    if sent == frame.size { return }
    if Net.wait_for_any([socket], [socket]) is not :ready(_) { fail listener.EndReason.aborted }
  }
}

// The listener calls this whenever a connection ends, unless handle_connection returned normally.
pub fn send_goodbye(socket: net.Conn, reason: listener.EndReason) {
  match reason {
    :full => _ = Net.write(socket, Notice.error(:busy).line())
    :too_long => _ = Net.write(socket, Notice.error(:syntax).line())
    :draining | :idle | :stopped(_) | :closed | :aborted => {}
  }
}
