// The flow of bytes between two connected ends. The sender is asked for bytes only once they're
// granted, and they're passed on only while the grant lasts. Nothing is stored for later, since it
// would then cross the link at a time that nobody planned.
import ./protocol { Offset }
import ./seconds { Second, turnaround }

pub const max_chunk_size = 64 << 10

// Each offset is how far the transfer has got in one stage.
pub type Pipe {
  pub readonly granted: Offset,
  requested: Offset,  // asked of the sender
  forwarded: Offset,  // handed to the receiver
  pub readonly confirmed: Offset,

  chunk: List<u8> = [],  // the bytes from `forwarded` on that the sender has sent
  late_bytes: Size = 0,  // what the sender still owes for grants that ran out, which is thrown away
  due: Offset,           // how much has to be confirmed by the next second
  pub readonly last_grant: Second? = none,
}
  // No byte is asked for or passed on unless it has been granted.
  claim @confirmed <= @forwarded and @forwarded + @chunk.size <= @requested <= @granted
  claim @due <= @granted

pub fn Pipe.new(at: Offset) -> Pipe {
  Pipe { granted: at, requested: at, forwarded: at, confirmed: at, due: at }
}

// Call this as each second begins. It returns whether the ends are keeping up, and so are ready for
// a grant. If they're late, it takes back the grants that haven't been used.
pub fn Pipe.begin_second(edit self) -> Bool {
  is_late = @confirmed < @due
  if is_late { @take_back_grants() }
  @due = @granted
  not is_late and @late_bytes == 0
}

// Returns how many granted bytes hadn't been passed on.
pub fn Pipe.take_back_grants(edit self) -> ignorable Size {
  unused = @granted - @forwarded
  @late_bytes += @requested - @forwarded - @chunk.size
  @chunk.clear()
  @requested = @forwarded
  @granted = @forwarded
  @due = min(@due, @forwarded)
  unused
}

pub fn Pipe.grant(edit self, bytes: Size, now: Second) {
  @granted += bytes
  @last_grant = now
}

// Returns when the last grant runs out, or none if bytes may not move now. Looking at the clock,
// and not just at what's been granted, keeps a session safe even if the pacer is held up.
fn Pipe.open_until(self, now: Second) -> Int? {
  start = try @last_grant
  if start <= now < start + turnaround { start + turnaround } else { none }
}

// ## The sender's side

pub data Ask { offset: Offset, count: Size }
pub data Unasked {}

pub fn Pipe.has_ask(self, now: Second) -> Bool {
  @requested < @granted and @open_until(now) is not none
}

// Returns the bytes that the sender should be asked for next.
pub fn Pipe.next_ask(edit self, now: Second) -> Ask? {
  claim if result is not none {
    @last_grant is some(start) and start <= now < start + turnaround
  }

  claim if result is some(ask) {
    ask.offset == old @requested and ask.offset + ask.count <= @granted
  }

  if not @has_ask(now) { return none }
  ask = Ask { offset: @requested, count: @granted - @requested }
  @requested = @granted
  ask
}

pub fn Pipe.has_room(self) -> Bool { @chunk.size < max_chunk_size }

// Takes in the first of these bytes from the sender, and returns how many.
pub fn Pipe.accept(edit self, bytes: [u8]) -> Size fails Unasked {
  if bytes.size > @late_bytes + @requested - @forwarded - @chunk.size { fail Unasked {} }

  late = min(bytes.size, @late_bytes)
  @late_bytes -= late
  taken = bytes[late..].first_items(max_chunk_size - @chunk.size)
  @chunk.extend(taken)
  late + taken.size
}

// ## The receiver's side

// These bytes have to be written before `expires`.
pub data Chunk { offset: Offset, bytes: List<u8>, expires: Int }
pub data BadReceipt {}

pub fn Pipe.has_chunk(self, now: Second) -> Bool {
  not @chunk.is_empty() and @open_until(now) is not none
}

pub fn Pipe.next_chunk(edit self, now: Second) -> Chunk? {
  claim if result is some(chunk) {
    @last_grant is some(start) and start <= now < chunk.expires <= start + turnaround
  }

  claim if result is some(chunk) {
    chunk.offset == old @forwarded and chunk.offset + chunk.bytes.size == @forwarded <= @granted
  }

  if @chunk.is_empty() { return none }
  expires = try @open_until(now)
  offset = @forwarded
  @forwarded += @chunk.size
  Chunk { offset, bytes: replace(edit @chunk, []), expires }
}

// The receiver has the transfer's first `total` bytes.
pub fn Pipe.confirm(edit self, total: Offset) fails BadReceipt {
  if not (@confirmed <= total <= @forwarded) { fail BadReceipt {} }
  @confirmed = total
}
