// Reads the timetable's file, which has these lines in any order:
//
//     capacity RATE              the link's usual rate, exactly once
//     capacity RATE FROM TO      its rate for a while
//     session SCANNER FROM TO    a time when that scanner is in use
import io
import settings
import ./parties { Roster }
import ./seconds { Second }
import ./timetable { Rate, RateChange, Session, Timetable }

const max_entries = 10_000

table Flaw       | explanation: Literal {
  unknown_line   | "expected `capacity RATE`, `capacity RATE FROM TO` or `session SCANNER FROM TO`"
  bad_rate       | "a rate is a number of bytes a second, from 0 to 125000000"
  bad_time       | "a time is written as 2027-01-09T10:00:00Z, and is in the years 1970 to 2199"
  empty_range    | "the end has to be after the start"
  no_scanner     | "that name isn't in SCANNERS"
  not_one_usual  | "there has to be exactly one line `capacity RATE`"
  too_many_lines | "there can't be more than 10000 sessions and changes of capacity"
}

data BadTimetable { line_number: Int, flaw: Flaw }

BadTimetable is Shown {
  fn text(self) -> LogLine { "line {@line_number}: {@flaw.explanation}" }
}

type Entry = usual_rate(Rate) | change(RateChange) | session(Session)

pub fn load(path: Path, roster: Roster) -> Timetable {
  parse(io.read_text(path), roster) catch BadTimetable(bad) {
    fail settings.invalid("--timetable", "{bad}")
  }
}

fn parse(text: Str, roster: Roster) -> Timetable fails BadTimetable {
  var usual_rate: Rate? = none, changes = List<RateChange>(), sessions = List<Session>()
  lines = text.lines()
  for index, line in lines {
    line_number = index + 1
    (content, _) = line.cut('#')
    if content.is_blank() { continue }

    entry = parse_entry(content, roster) catch flaw { fail BadTimetable { line_number, flaw } }
    match entry {
      :usual_rate(rate) => {
        if usual_rate is not none { fail BadTimetable { line_number, flaw: :not_one_usual } }
        usual_rate = rate
      }
      :change(change) => changes.push(change)
      :session(session) => sessions.push(session)
    }

    if changes.size + sessions.size > max_entries {
      fail BadTimetable { line_number, flaw: :too_many_lines }
    }
  }

  rate = usual_rate else fail BadTimetable { line_number: lines.size + 1, flaw: :not_one_usual }
  Timetable { usual_rate: rate, changes, sessions }
}

fn parse_entry(line: Str, roster: Roster) -> Entry fails Flaw {
  match line.words().list() {
    ["capacity", rate] => :usual_rate(parse_rate(rate))
    ["capacity", rate, from, to] => {
      (start, end) = parse_range(from, to)
      :change(RateChange { rate: parse_rate(rate), start, end })
    }
    ["session", name, from, to] => {
      // A misspelled name would leave the real scanner unprotected, so it can't be skipped.
      scanner = roster.scanner(name) else fail Flaw.no_scanner
      (start, end) = parse_range(from, to)
      :session(Session { scanner, start, end })
    }
    else => fail Flaw.unknown_line
  }
}

fn parse_rate(word: Str) -> Rate fails Flaw {
  number = word.parse_digits(10) else fail Flaw.bad_rate
  Rate.of(number) else fail Flaw.bad_rate
}

fn parse_range(from: Str, to: Str) -> (Second, Second) fails Flaw {
  start = seconds.parse(from) else fail Flaw.bad_time
  end = seconds.parse(to) else fail Flaw.bad_time
  if start >= end { fail Flaw.empty_range }
  (start, end)
}
