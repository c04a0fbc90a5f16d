type Time = Int where 0 <= it <= 12
type Length = Int where 1 <= it <= 6
type SmallRate = Int where 0 <= it <= 5
type FewScanners = u8 where it < 3

test "a period is exactly what the timetable says of each of its seconds" (
  changes: List<(SmallRate, Time, Length)>,
  sessions: List<(FewScanners, Time, Length)>,
  from: Time,
) {
  timetable = Timetable {
    usual_rate: 3,
    changes: changes.map(((rate, start, n)) => RateChange { rate, start, end: start + n }),
    sessions: sessions.map(((scanner, start, n)) => Session { scanner, start, end: start + n }),
  }

  period = timetable.period_from(from)
  for second in from..min(period.end, 20) {
    rates = timetable.changes.filter(it => it.start <= second < it.end).map(it => it.rate)
    expect period.rate == (rates.min() else 3)

    // A grant may be in use for this second and the next.
    overlapping = timetable.sessions.filter(it => it.start <= second + 1 and second < it.end)
    expect period.busy == BitSet.of(overlapping.map(it => Size(it.scanner)))
  }
}

test "an empty timetable is one period" {
  period = Timetable { usual_rate: 7, changes: [], sessions: [] }.period_from(5)
  expect period == Period { start: 5, end: end_of_time, rate: 7, busy: BitSet() }
}
