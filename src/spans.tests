import bitset { BitSet }

const soon = Job { serial: 2, scanner: 0, deadline: 20 }
const later = Job { serial: 1, scanner: 1, deadline: 30 }

fn span_with(soon_bytes: Size, later_bytes: Size) -> Span {
  var span = Span(Period { start: 10, end: 15, rate: 10, busy: BitSet() })
  span.add(later, later_bytes)
  span.add(soon, soon_bytes)
  span
}

test "a split keeps the most urgent bytes first, and leaves no gap before the rest" {
  (early, late) = span_with(15, 30).split_at(12)
  expect early.shares.by_job == Map.of_pairs([(soon, 15), (later, 5)]) and early.room() == 0
  expect late.shares.by_job == Map.of_pairs([(later, 25)]) and late.room() == 5
}

test "a split leaves the later part empty if it can" {
  (early, late) = span_with(3, 4).split_at(11)
  expect early.shares.total == 7 and late.shares.by_job.is_empty()
}

// A grant in second 18 is confirmed by second 20, and one in second 19 may not be.
expect soon.may_use(Period { start: 18, end: 19, rate: 1, busy: BitSet.of([1]) })
expect not soon.may_use(Period { start: 19, end: 20, rate: 1, busy: BitSet() })
expect not soon.may_use(Period { start: 10, end: 11, rate: 1, busy: BitSet.of([0]) })
