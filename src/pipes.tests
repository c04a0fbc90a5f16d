// A pipe that has asked for four bytes in second 10.
fn asked() -> Pipe {
  var pipe = Pipe(0)
  pipe.grant(4, 10)
  expect pipe.next_ask(10) == Ask { offset: 0, count: 4 }
  pipe
}

test "ends that confirm a grant within two seconds are keeping up" {
  var pipe = asked()
  expect pipe.is_on_time(11) and pipe.accept("abcd", 11) == 4
  expect pipe.next_chunk(11) == Chunk { offset: 0, bytes: copy "abcd".bytes, expires: 12 }
  pipe.confirm(4)
  expect pipe.is_on_time(12) and not pipe.has_bytes_in_flight()
}

test "ends that leave even one byte unconfirmed are late" {
  var pipe = asked()
  expect pipe.accept(each("abc", "abcd"), 10) > 0 and pipe.next_chunk(10) is not none
  pipe.confirm(3)
  expect pipe.is_on_time(11) and not pipe.is_on_time(12) and pipe.has_bytes_in_flight()
}

test "nothing moves outside a grant's two seconds, even if a later grant has time left" {
  var pipe = asked()
  pipe.grant(1, each(10, 11))
  expect pipe.accept("abc", 11) == 3
  now = each(9, 12)
  expect pipe.next_chunk(now) is none and pipe.next_ask(now) is none and pipe.accept("d", now) == 0
}

test "each grant's bytes are passed on apart, and have their own two seconds" {
  var pipe = asked()
  pipe.grant(2, 11)
  expect pipe.next_ask(11) is not none and pipe.accept("abcdef", 11) == 6
  expect pipe.next_chunk(11) == Chunk { offset: 0, bytes: copy "abcd".bytes, expires: 12 }
  pipe.confirm(4)
  expect pipe.next_chunk(12) == Chunk { offset: 4, bytes: copy "ef".bytes, expires: 13 }
}

test "an end can't get ahead of the relay" {
  var pipe = asked()
  expect pipe.accept("abcde", 10) fails Unasked {}
  expect pipe.confirm(1) fails BadReceipt {}
}

test "only one chunk is held at a time" {
  var pipe = Pipe(0)
  pipe.grant(100_000, 10)
  expect pipe.next_ask(10) is not none
  expect pipe.accept(List.filled(100_000, u8(7)), 10) == max_chunk_size and not pipe.can_accept(10)
  expect pipe.next_chunk(10) is not none and pipe.can_accept(10)
}

type Few = Int where 1 <= it <= 5
type Step = tick(Few) | cut | ask | send(Few) | forward | confirm

test "whatever the timing, the receiver gets each byte once, in order and in time" (
  steps: [Step; 60],
) {
  // Each byte is the low bits of its own offset.
  var pipe = Pipe(3), now = 0, owed = List<u8>(), received = 3
  var granted_in = List.filled(3, 0)  // for each byte
  for step in steps {
    match step {
      :tick(bytes) => {
        now += 1
        if not pipe.is_on_time(now) { continue }
        pipe.grant(bytes, now)
        granted_in.grow_by(bytes, now)
      }
      :cut => {
        pipe = Pipe(received)
        owed.clear()
        granted_in.truncate(received)
      }
      :ask => if pipe.next_ask(now) is some(ask) {
        expect now < granted_in[ask.offset] + 2
        owed.extend(List.filled_by(ask.count, at => u8.wrap(ask.offset + at)))
      }
      :send(count) => {
        taken = pipe.accept(owed.first_items(count), now)
        expect taken == 0 or now < granted_in[pipe.requested - owed.size] + 2
        owed.remove_range(0, taken)
      }
      :forward => if pipe.next_chunk(now) is some(chunk) {
        expect chunk.offset == received and now < chunk.expires
        expect chunk.bytes == List.filled_by(chunk.bytes.size, at => u8.wrap(received + at))
        expect granted_in[received..][..chunk.bytes.size].all(it => it + 2 == chunk.expires)
        received += chunk.bytes.size
      }
      :confirm => pipe.confirm(received)
    }
  }
}
