// Small worlds for the planner's tests, and a slow model of what fits in them.
import ./seconds { Second }
import ./spans { Job }
import ./timetable { RateChange, Session, Timetable }

pub type Time = Int where 0 <= it <= 14
pub type Start = Int where 0 <= it <= 8
pub type Length = Int where 1 <= it <= 5
pub type SmallRate = Int where 0 <= it <= 4
pub type FewScanners = u8 where it < 3
pub type Bytes = Int where 1 <= it <= 14

pub data World {
  usual_rate: SmallRate,
  changes: [(SmallRate, Time, Length); 2],
  sessions: [(FewScanners, Time, Length); 4],
}

pub fn World.timetable(self) -> Frozen<Timetable> {
  Frozen.of(Timetable {
    usual_rate: @usual_rate,
    changes: @changes.map(((rate, start, n)) => RateChange { rate, start, end: start + n }),
    sessions: @sessions.map(((scanner, start, n)) => Session { scanner, start, end: start + n }),
  })
}

// A link of ten bytes a second, and these sessions.
pub fn steady(sessions: [Session]) -> Frozen<Timetable> {
  Frozen.of(Timetable { usual_rate: 10, changes: [], sessions: copy sessions })
}

pub fn rate_at(timetable: Timetable, second: Int) -> Int {
  rates = timetable.changes.filter(it => it.start <= second < it.end).map(it => it.rate)
  rates.min() else timetable.usual_rate
}

// A grant takes up to two seconds, which have to be from the start on, before the deadline and
// outside the sessions.
pub fn can_move(timetable: Timetable, job: Job, second: Int) -> Bool {
  second >= job.start and second + 2 <= job.deadline and not timetable.sessions.any(it => {
    it.scanner == job.scanner and it.start <= second + 1 and second < it.end
  })
}

// The `absent` jobs can't use the first second.
pub fn all_fit(
  timetable: Timetable,
  start: Second,
  needs: [(Job, Size)],
  absent: [Job] = [],
) -> Bool {
  shortfall(timetable, start, needs, absent) == 0
}

// How many bytes can't fit. By Hall's condition, that's the most by which any group of jobs needs
// more than the link can carry in the seconds that any of them can use.
pub fn shortfall(timetable: Timetable, start: Second, needs: [(Job, Size)], absent: [Job]) -> Int {
  latest = needs.map(((job, _)) => job.deadline).max() else start
  var worst = 0
  for group in 1..(1 << needs.size) {
    var members = List<Job>(), demand = 0, supply = 0
    for at, (job, bytes) in needs {
      if ((group >> at) & 1) == 1 {
        members.push(job)
        demand += bytes
      }
    }

    for second in start..latest {
      present = members.filter(job => second > start or not absent.has(job))
      if present.any(job => can_move(timetable, job, second)) {
        supply += rate_at(timetable, second)
      }
    }

    worst = max(worst, demand - supply)
  }

  worst
}
