// A pipe that has asked for four bytes in second 10.
fn asked() -> Pipe {
  var pipe = Pipe(0)
  expect pipe.begin_second()
  pipe.grant(4, 10)
  expect pipe.next_ask(10) == Ask { offset: 0, count: 4 }
  pipe
}

test "ends that confirm a grant within two seconds are keeping up" {
  var pipe = asked()
  expect pipe.begin_second() and pipe.accept("abcd") == 4
  expect pipe.next_chunk(11) == Chunk { offset: 0, bytes: copy "abcd".bytes, expires: 12 }
  pipe.confirm(4)
  expect pipe.begin_second()
}

test "late bytes are thrown away, and asked for again once the sender has caught up" {
  var pipe = asked()
  expect pipe.accept("a") == 1 and pipe.next_chunk(10) is not none
  pipe.confirm(1)
  expect pipe.begin_second() and not pipe.begin_second() and pipe.granted == 1
  expect pipe.accept("bc") == 2 and not pipe.begin_second()
  expect pipe.accept("d") == 1 and pipe.begin_second()

  pipe.grant(3, 14)
  expect pipe.next_chunk(14) is none and pipe.next_ask(14) == Ask { offset: 1, count: 3 }
}

test "a receiver that doesn't confirm gets no more grants" {
  var pipe = asked()
  expect pipe.accept("abcd") == 4 and pipe.next_chunk(10) is not none
  expect pipe.begin_second() and not pipe.begin_second() and not pipe.begin_second()
  pipe.confirm(4)
  expect pipe.begin_second()
}

test "nothing moves outside a grant's two seconds, even if nobody has taken it back" {
  var pipe = asked()
  pipe.grant(1, 10)
  expect pipe.accept("abcd") == 4
  now = each(9, 12)
  expect pipe.next_chunk(now) is none and pipe.next_ask(now) is none
}

test "an end can't get ahead of the relay" {
  var pipe = asked()
  expect pipe.accept("abcde") fails Unasked {}
  expect pipe.confirm(1) fails BadReceipt {}
}

test "only one chunk is held at a time" {
  var pipe = Pipe(0)
  pipe.grant(100_000, 10)
  expect pipe.next_ask(10) is not none
  expect pipe.accept(List.filled(100_000, u8(7))) == max_chunk_size and not pipe.has_room()
  expect pipe.next_chunk(10) is not none and pipe.has_room()
}

type Few = Int where 1 <= it <= 5
type Step = tick(Few) | take_back | ask | send(Few) | forward | confirm

test "whatever the timing, the receiver gets each byte once and in order" (steps: [Step; 60]) {
  // Each byte is the low bits of its own offset.
  var pipe = Pipe(3), now = 0, owed = List<u8>(), received = 3
  for step in steps {
    match step {
      :tick(bytes) => {
        now += 1
        if pipe.begin_second() { pipe.grant(bytes, now) }
      }
      :take_back => pipe.take_back_grants()
      :ask => if pipe.next_ask(now) is some(ask) {
        owed.extend(List.filled_by(ask.count, at => u8.wrap(ask.offset + at)))
      }
      :send(count) => owed.remove_range(0, pipe.accept(owed.first_items(count)))
      :forward => if pipe.next_chunk(now) is some(chunk) {
        expect chunk.offset == received
        expect chunk.bytes == List.filled_by(chunk.bytes.size, at => u8.wrap(received + at))
        received += chunk.bytes.size
      }
      :confirm => pipe.confirm(received)
    }
  }
}
