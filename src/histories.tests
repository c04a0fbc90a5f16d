// Plays three pairs of ends against the relay, a second at a time, and judges what they hear.
import shared_state { Tx }
import ./parties { Roster }
import ./protocol { Booking, Move, Notice, Request, Route, Terms }
import ./relay { EndId, Relay, Snapshot }
import ./seconds { Second }
import ./timetable { Timetable }
import ./worlds { Bytes, can_move, FewScanners, rate_at, Start, World }
import ./spans { Job }

// What a pair does in one second. Each dials in again first, if it has to.
type Conduct = prompt | slow_receipt | silent_receiver | silent_sender | hang_up | stay_away

type Pair {
  index: Int,
  scanner: u8,
  terms: Terms,
  start: Second? = none,  // if it's booked
  ends: (EndId, EndId)? = none,
  answer: Notice? = none,  // the last PROMISED, LOST, REFUSED or DONE
  owed: List<u8> = [],
  received: List<u8> = [],
  cuts: Int = 0,
}

// No two pairs have the same byte at any offset.
fn Pair.contents(self, offset: Int, count: Int) -> List<u8> {
  List.filled_by(count, at => u8(@index * 50 + offset + at))
}

fn Pair.is_over(self) -> Bool { @answer is some(:done | :refused(_)) }

fn Pair.route(self) -> Route { Route { sender: "ct", receiver: "ann", name: "t{@index}" } }

// Books the transfer, or repeats that, if it has a start.
fn Pair.book(edit self, edit relay: Relay) {
  start = @start else return
  answer = relay.book(Booking { route: @route(), terms: @terms, start, party: "ann" }, @scanner)
  expect answer is not :error(_) and not (answer is :promised(_) and @answer is some(:lost(_)))
  @answer = answer
}

// Tries to move its booking as the second `now` begins. Ends that are sent away hang up.
fn Pair.move(
  edit self,
  edit relay: Relay,
  edit tx: Tx,
  start: Second,
  deadline: Second,
  now: Second,
) {
  answer = relay.move(edit tx, Move { route: @route(), start, deadline }, now)
  old_start = @start else {
    expect answer == :error(:unknown)
    return
  }

  expect (answer == :error(:started)) == (old_start <= now)
  if answer is not :promised(_) { return }

  terms = Terms { ..@terms, deadline }
  if terms != @terms and @ends is some((sender, receiver)) {
    for id in [sender, receiver] { expect relay.take_notices(id) == [:error(:mismatch(terms))] }
    @hang_up(edit relay, edit tx)
  }

  @start = start
  @terms = terms
  @answer = answer
}

fn Pair.dial(edit self, edit relay: Relay, edit tx: Tx) {
  request = Request { route: @route(), terms: @terms, role: :sender }
  sender = relay.join(edit tx, request, @scanner)
  receiver = relay.join(edit tx, Request { ..request, role: :receiver(@received.size) }, @scanner)
  @ends = (sender, receiver)
  @listen(edit relay, edit tx)
}

fn Pair.hang_up(edit self, edit relay: Relay, edit tx: Tx) {
  (sender, receiver) = @ends.take() else return
  for id in [sender, receiver] { relay.leave(edit tx, id) }
  @owed.clear()
}

fn Pair.listen(edit self, edit relay: Relay, edit tx: Tx) {
  (sender, receiver) = @ends else return
  expect relay.is_cut(sender) == relay.is_cut(receiver)
  if relay.is_cut(sender) {
    @cuts += 1
    return @hang_up(edit relay, edit tx)
  }

  notices = relay.take_notices(receiver)
  expect relay.take_notices(sender).filter(it => it != :waiting) == notices
  for notice in notices {
    expect notice is not :error(_)
    expect not (notice is :promised(_) and @answer is some(:lost(_)))
    @answer = notice
  }

  if @is_over() { @hang_up(edit relay, edit tx) }
}

// Returns how many bytes its sender was asked for.
fn Pair.act(edit self, edit relay: Relay, edit tx: Tx, conduct: Conduct, now: Second) -> Int {
  (sender, receiver) = @ends else return 0
  ask = relay.next_ask(sender, now)
  if ask is some(it) { @owed += @contents(it.offset, it.count) }
  if conduct is :slow_receipt { relay.confirm(edit tx, receiver, @received.size) }
  @listen(edit relay, edit tx)
  if @is_over() { return 0 }

  if conduct is not :silent_sender {
    expect relay.accept(edit tx, sender, @owed, now) == @owed.size
    @owed.clear()
  }

  while relay.next_chunk(edit tx, receiver, now) is some(chunk) {
    expect chunk.offset == @received.size
    @received += chunk.bytes
  }

  if conduct is :prompt { relay.confirm(edit tx, receiver, @received.size) }
  @listen(edit relay, edit tx)
  if conduct is :hang_up | :stay_away { @hang_up(edit relay, edit tx) }
  ask?.count else 0
}

type Deadline = Int where 0 <= it <= 20

// The first pair always keeps up, though it may take both of its seconds to confirm a grant. If
// it's booked, it does as it likes until its start. Any pair may try a move in the first seconds,
// with a new deadline or its own.
test "whatever the other pairs do, one that keeps up has its bytes by its deadline" (
  world: World,
  requests: [(FewScanners, Start?, Deadline, Bytes); 3],
  before_start: [Conduct; 8],
  moves: [[(Start, Deadline?)?; 3]; 8],
  first_is_slow: Bool,
  dials_last: Bool,
  others: [[Conduct; 2]; 21],
) {
  timetable: Timetable = copy world.timetable().value
  roster = Roster { scanners: [], engineers: [] }
  nothing = Snapshot { number: 0, records: Map(), cancels: Frozen.of(Map()) }
  var relay = Relay.restore(nothing, roster, timetable, 0)
  var tx = Tx.for_test(), pairs = List<Pair>()
  for index, (scanner, start, deadline, size) in requests {
    pairs.push(Pair { index, scanner, terms: Terms { size, deadline }, start })
  }

  for now, [second, third] in others {
    for edit pair in pairs {
      if pair.answer is some(:promised(_) | :lost(_))
          and moves.get(now) is some(row)
          and row[pair.index] is some((start, deadline)) {
        pair.move(edit relay, edit tx, start, deadline else pair.terms.deadline, now)
      }
    }

    keeping_up: Conduct = if first_is_slow { :slow_receipt } else { :prompt }
    first = if now < (pairs[0].start else 0) { before_start[now] } else { keeping_up }
    conducts = [first, second, third]
    for index in if dials_last { [2, 1, 0] } else { [0, 1, 2] } {
      edit pair = pairs[index]
      if not pair.is_over() { pair.book(edit relay) }
      if pair.ends is none and not pair.is_over() and conducts[index] is not :stay_away {
        pair.dial(edit relay, edit tx)
      }
    }

    relay.tick(edit tx, now)
    var asked = 0
    for edit pair in pairs {
      pair.listen(edit relay, edit tx)

      // Nobody is left connected to a promise that has been broken.
      expect pair.ends is none or now < pair.terms.deadline or pair.answer is some(:lost(_))

      count = pair.act(edit relay, edit tx, conducts[pair.index], now)
      job = Job { serial: 0, scanner: pair.scanner, start: pair.start else 0, deadline: 100 }
      expect count == 0 or can_move(timetable, job, now)
      expect pair.received == pair.contents(0, pair.received.size)
      expect pair.answer != :done or pair.received.size == pair.terms.size
      asked += count
    }

    expect asked <= rate_at(timetable, now)
    expect pairs[0].cuts == 0 and pairs[0].answer is not some(:lost(_))
    expect now + 1 < pairs[0].terms.deadline or pairs[0].is_over()
  }
}
