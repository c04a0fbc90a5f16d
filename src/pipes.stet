// The flow of bytes between two connected ends. The sender is asked for bytes only once they're
// granted, and they're passed on only while the grant lasts. Nothing is stored for later, since it
// would then cross the link at a time that nobody planned.
import ./protocol { Offset }
import ./seconds { Second, turnaround }

pub const max_chunk_size = 64 << 10

// In `second`, the pipe was granted more bytes, up to the offset `end`.
pub data Grant { second: Second, end: Offset }

// The second in which the byte at `offset` was granted, if it's under one of these grants.
pub spec fn second_of(grants: [Grant], offset: Int) -> Second? {
  grants.first_where(grant => offset < grant.end)?.second
}

// Each offset is how far the transfer has got in one stage.
pub type Pipe {
  pub readonly granted: Offset,
  pub readonly requested: Offset,  // asked of the sender
  pub readonly forwarded: Offset,  // handed to the receiver
  pub readonly confirmed: Offset,

  chunk: List<u8> = [],                   // the bytes from `forwarded` on that the sender has sent
  pub readonly grants: List<Grant> = [],  // those that aren't confirmed in full, oldest first

  // Every byte that the sender has sent, from the offset at which the pipe was made.
  pub readonly origin: ProofOnly<Offset>,
  pub readonly sent: ProofOnly<List<u8>> = proof_only([]),
}
  // No byte is asked for or passed on unless it has been granted.
  claim @confirmed <= @forwarded and @forwarded + @chunk.size <= @requested <= @granted
  // **Contents.** The pipe holds exactly the bytes that were sent and haven't been handed on.
  claim @origin <= @confirmed and @origin + @sent.size == @taken_in()
  claim @chunk == @sent[@forwarded - @origin..]
  claim every method except [accept] { @sent == old @sent }
  claim every method except [next_chunk] { @forwarded == old @forwarded }
  claim every method except [confirm] { @confirmed == old @confirmed }
  claim every method except [grant] { @granted == old @granted }
  claim every method except [grant, confirm] { @grants == old @grants }
  claim every method { @origin == old @origin }
  // **Deadlines.** Every unconfirmed byte is under a grant, and every grant has such a byte.
  claim @granted == (@grants.last()?.end else @confirmed)
  claim every grant in @grants { @confirmed < grant.end }
  claim every later in 0..@grants.size {
    every earlier in 0..later {
      @grants[earlier].end < @grants[later].end and @grants[earlier].second <= @grants[later].second
    }
  }
  // Until it's confirmed, a byte stays under the second in which it was granted.
  claim every method {
    every offset in @confirmed..old @granted {
      second_of(@grants, offset) == second_of(old @grants, offset)
    }
  }

// Whether `now` is one of the two seconds of this byte's own grant.
pub spec fn Pipe.may_move(self, offset: Int, now: Second) -> Bool {
  second_of(@grants, offset) is some(second) and second <= now < second + turnaround
}

pub fn Pipe.new(at: Offset) -> Pipe {
  claim result.origin == at and result.granted == at and result.grants.is_empty()

  Pipe { granted: at, requested: at, forwarded: at, confirmed: at, origin: proof_only(at) }
}

// Whether this is the pipe `before` with `bytes` more granted in `second`, and no other change.
pub spec fn Pipe.extends(self, before: Pipe, bytes: Int, second: Second) -> Bool {
  if bytes == 0 { return identical(self, before) }
  @granted == before.granted + bytes
    and @grants == before.grants + [Grant { second, end: @granted }]
    and @requested == before.requested
    and @forwarded == before.forwarded
    and @confirmed == before.confirmed
    and @origin == before.origin
    and @sent == before.sent
}

// How many of its unconfirmed bytes were granted in this second.
pub spec fn Pipe.granted_in(self, second: Second) -> Int {
  range_list(@confirmed, @granted).count(offset => second_of(@grants, offset) == second)
}

pub proof fn a_grant_is_counted_in_its_second(
  pipe: Pipe,
  before: Pipe,
  bytes: Int,
  second: Second,
) {
  require bytes >= 0 and pipe.extends(before, bytes, second)
  require if before.grants.last() is some(last) { last.second < second }
  claim pipe.granted_in(second) == bytes

  spec earlier = range_list(pipe.confirmed, before.granted)
  spec added = range_list(before.granted, pipe.granted)
  prove range_list(pipe.confirmed, pipe.granted) == earlier + added
  prove every offset in earlier { second_of(pipe.grants, offset) != second }
  prove every offset in added { second_of(pipe.grants, offset) == second }
}

pub fn Pipe.grant(edit self, bytes: Size, now: Second) {
  proved require bytes > 0 and @has_no_expired_grant(now)
  claim @grants == old @grants + [Grant { second: now, end: old @granted + bytes }]
  claim @extends(old self, bytes, now)
  claim every offset in old @granted..@granted { second_of(@grants, offset) == now }

  @granted += bytes
  @grants.push(Grant { second: now, end: @granted })
}

// Whether the ends are keeping up, so that bytes may move. Looking at the clock, and not just at
// what's been granted, keeps a session safe even if the pacer is held up.
pub fn Pipe.is_on_time(self, now: Second) -> Bool {
  claim result == @has_no_expired_grant(now)
  claim if result {
    every offset in @confirmed..@granted { @may_move(offset, now) }
  } else {
    any grant in @grants {
      @confirmed <= grant.end - 1 and not @may_move(grant.end - 1, now)
    }
  }

  @grants.all(grant => grant.second <= now < grant.second + turnaround)
}

// Whether any bytes have been asked for and not confirmed. Only a reset can stop those.
pub fn Pipe.has_bytes_in_flight(self) -> Bool { @confirmed < @requested }

// The offset of the next byte that the sender will send.
pub spec fn Pipe.taken_in(self) -> Int { @forwarded + @chunk.size }

pub spec fn Pipe.has_no_expired_grant(self, now: Second) -> Bool {
  every grant in @grants { grant.second <= now < grant.second + turnaround }
}

// ## The sender's side

pub data Ask { offset: Offset, count: Size }
pub data Unasked {}

pub fn Pipe.has_ask(self, now: Second) -> Bool { @requested < @granted and @is_on_time(now) }

// Returns the bytes that the sender should be asked for next.
pub fn Pipe.next_ask(edit self, now: Second) -> Ask? {
  claim if result is not none { @has_no_expired_grant(now) }
  claim if result is some(ask) {
    ask.offset == old @requested and ask.offset + ask.count <= @granted
  }

  claim if result is some(ask) {
    every offset in ask.offset..ask.offset + ask.count { @may_move(offset, now) }
  }

  // Each granted byte is asked for once, in order, and as soon as it can be.
  claim (result is not none) == (old @requested < @granted and @has_no_expired_grant(now))
  claim @requested == old @requested + (result?.count else 0)

  if not @has_ask(now) { return none }
  ask = Ask { offset: @requested, count: @granted - @requested }
  @requested = @granted
  ask
}

pub fn Pipe.can_accept(self, now: Second) -> Bool {
  @chunk.size < max_chunk_size and @is_on_time(now)
}

// Takes in the first of these bytes from the sender, and returns how many.
pub fn Pipe.accept(edit self, bytes: [u8], now: Second) -> Size fails Unasked {
  claim if not @has_no_expired_grant(now) { identical(self, old self) }
  claim every offset in (old self).taken_in()..@taken_in() { @may_move(offset, now) }
  claim fails == ((old self).taken_in() + bytes.size > @requested)
  claim if succeeds {
    result <= bytes.size and @sent == old @sent + bytes[..result]
  } else {
    identical(self, old self)
  }

  claim if succeeds and (old self).can_accept(now) and bytes.size > 0 { result > 0 }

  if bytes.size > @requested - @forwarded - @chunk.size { fail Unasked {} }
  if not @can_accept(now) { return 0 }

  taken = bytes.first_items(max_chunk_size - @chunk.size)
  @chunk.extend(taken)
  @sent = proof_only(@sent + taken)
  taken.size
}

// ## The receiver's side

// These bytes have to be written before `expires`.
pub data Chunk { offset: Offset, bytes: List<u8>, expires: Int }
pub data BadReceipt {}

pub fn Pipe.has_chunk(self, now: Second) -> Bool { not @chunk.is_empty() and @is_on_time(now) }

// A chunk ends where its grant does, since the receiver can only confirm it whole.
pub fn Pipe.next_chunk(edit self, now: Second) -> Chunk? {
  claim if result is some(chunk) {
    @has_no_expired_grant(now) and any grant in @grants {
      chunk.offset < grant.end
        and @forwarded <= grant.end
        and chunk.expires == grant.second + turnaround
    }
  }

  claim if result is some(chunk) {
    chunk.offset == old @forwarded and chunk.offset + chunk.bytes.size == @forwarded <= @granted
  }

  claim if result is some(chunk) {
    every offset in chunk.offset..@forwarded {
      @may_move(offset, now) and second_of(@grants, offset) == chunk.expires - turnaround
    }
  }

  // **Contents.** The receiver is handed the very bytes that the sender sent for those offsets.
  claim if result is some(chunk) {
    chunk.bytes.size > 0 and chunk.bytes == @sent[chunk.offset - @origin..@forwarded - @origin]
  } else {
    identical(self, old self)
  }

  claim (result is not none) == (old @forwarded < @taken_in() and @has_no_expired_grant(now))
  claim never panics

  if not @has_chunk(now) { return none }
  offset = @forwarded
  grant = @grants.first_where(it => offset < it.end) else panic("each byte has a grant")
  rest = @chunk.split_off(min(@chunk.size, grant.end - offset))
  @forwarded += @chunk.size
  Chunk { offset, bytes: replace(edit @chunk, rest), expires: grant.second + turnaround }
}

// The receiver has the transfer's first `total` bytes.
pub fn Pipe.confirm(edit self, total: Offset) fails BadReceipt {
  claim every grant in old @grants { grant.end <= @confirmed or @grants.has(grant) }
  claim @grants.is_empty() or @grants.last() == (old @grants).last()
  claim succeeds == (old @confirmed <= total <= @forwarded)
  claim if succeeds { @confirmed == total } else { identical(self, old self) }

  if not (@confirmed <= total <= @forwarded) { fail BadReceipt {} }
  @confirmed = total
  @grants.retain(grant => total < grant.end)
}

// ## After a line has ended

// The bytes that one end still has to send or confirm. Each is due by the end of its own grant.
pub type Debt { paid: Int = 0, grants: List<Grant> = [] }
  claim every later in 0..@grants.size {
    every earlier in 0..later { @grants[earlier].second <= @grants[later].second }
  }

// The second in which the byte at `offset` was granted, if that byte is still owed.
pub spec fn Debt.second_owed(self, offset: Int) -> Second? {
  if offset < @paid { none } else { second_of(@grants, offset) }
}

pub spec fn Debt.first_second(self) -> Second? { @second_owed(@paid) }

pub spec fn Debt.is_paid(self) -> Bool {
  every offset: Int { @second_owed(offset) is none }
}

// Whether the debt is for just the pipe's bytes from `start` to `end`, each with its own deadline.
pub spec fn Debt.is_for(self, pipe: Pipe, start: Int, end: Int) -> Bool {
  @is_paid() == (start >= end) and every offset: Int {
    if start <= offset < end {
      @second_owed(offset) is some(second) and second == second_of(pipe.grants, offset)
    } else {
      @second_owed(offset) is none
    }
  }
}

pub fn no_debt() -> Debt {
  claim result.is_paid()

  Debt {}
}

// A sender owes the bytes that it was asked for and hasn't sent.
pub fn Pipe.senders_debt(self) -> Debt {
  claim result.is_for(self, @taken_in(), @requested)

  @debt(@forwarded + @chunk.size, @requested)
}

// A receiver owes a receipt for the bytes that it was handed.
pub fn Pipe.receivers_debt(self) -> Debt {
  claim result.is_for(self, @confirmed, @forwarded)

  @debt(@confirmed, @forwarded)
}

fn Pipe.debt(self, paid: Int, end: Offset) -> Debt {
  claim if end <= @granted and @confirmed <= paid { result.is_for(self, paid, end) }

  prove if @confirmed <= paid < end <= @granted { second_of(@grants, paid) is not none }
  Debt { paid, grants: @grants.map(grant => Grant { ..grant, end: min(grant.end, end) }) }
}

// Returns the seconds in which the bytes that are still owed were granted. While any are, it also
// has those of the line's later grants, since a session that overlaps the latest one cuts its ends.
pub fn Debt.seconds(self) -> List<Second> {
  claim result.is_empty() == @is_paid()
  claim every offset: Int {
    if @second_owed(offset) is some(second) { result.has(second) }
  }

  // None runs out before the first byte that's owed does, so an end that keeps up isn't cut.
  claim every second in result { @first_second() is some(first) and first <= second }

  prove (@second_owed(@paid) is not none) == any grant in @grants { @paid < grant.end }
  @grants.filter(grant => @paid < grant.end).map(grant => grant.second)
}

// The sender has sent the next `count` bytes.
pub fn Debt.accept(edit self, count: Size) {
  claim every offset: Int {
    @second_owed(offset)
      == (if offset < old @paid + count { none } else { (old self).second_owed(offset) })
  }

  @paid += count
}

// The receiver has the transfer's first `total` bytes.
pub fn Debt.confirm(edit self, total: Offset) {
  claim every offset: Int {
    @second_owed(offset) == (if offset < total { none } else { (old self).second_owed(offset) })
  }

  @paid = max(@paid, total)
}
