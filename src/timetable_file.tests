const roster = Roster { scanners: ["ct", "mri"], engineers: ["ann"] }
const range = "1970-01-01T00:01:00Z 1970-01-01T00:02:00Z"

test "lines may come in any order, among comments and blanks" {
  text = "# Monday\nsession mri {range}  # a knee\n\n  capacity 0 {range}\r\ncapacity 500"
  expect parse(text, roster) == Timetable {
    usual_rate: 500,
    changes: [RateChange { rate: 0, start: 60, end: 120 }],
    sessions: [Session { scanner: 1, start: 60, end: 120 }],
  }
}

test "a bad line is refused with its number" {
  (line, flaw) = each(
    ("book ct {range}", Flaw.unknown_line),
    ("session ct", Flaw.unknown_line),
    ("capacity -1 {range}", Flaw.bad_rate),
    ("capacity 125000001 {range}", Flaw.bad_rate),
    ("session ct 10:00 11:00", Flaw.bad_time),
    ("session ct 1970-01-01T00:01:00Z 1970-01-01T00:01:00Z", Flaw.empty_range),
    ("session ann {range}", Flaw.no_scanner),
    ("capacity 9", Flaw.not_one_usual),
  )
  expect parse("capacity 5\n{line}\n", roster) fails BadTimetable(bad)
    and bad == BadTimetable { line_number: 2, flaw }
}

expect parse("", roster) fails BadTimetable { flaw: :not_one_usual, .. }

test "the number of entries is limited" {
  full = "capacity 5\n" + "session ct {range}\n".repeat(max_entries)
  expect parse(full, roster).sessions.size == max_entries
  expect parse("{full}capacity 1 {range}", roster) fails BadTimetable { flaw: :too_many_lines, .. }
}
