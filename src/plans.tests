import ./timetable { Session }
import ./worlds { all_fit, Bytes, FewScanners, Start, steady, Time, World }

fn Plan.shares_of(self, job: Job) -> List<(Second, Size)> {
  @spans.map(span => (span.period.start, span.shares.of(job))).filter(((_, bytes)) => bytes > 0)
}

test "a job is planned around its scanner's session, and stops a second short of it" {
  var plan = Plan(steady([Session { scanner: 0, start: 3, end: 10 }]), 0)
  job = Job { serial: 1, scanner: 0, deadline: 100 }
  expect plan.fit(job, 50) == 50
  expect plan.shares_of(job) == [(0, 20), (10, 30)]
}

test "time that's released can be planned again" {
  var plan = Plan(steady([]), 0)
  first = Job { serial: 1, scanner: 0, deadline: 6 }
  second = Job { ..first, serial: 2 }
  expect plan.fit(first, 45) == 45 and plan.fit(second, 20) == 5
  plan.release(first)
  expect plan.fit(second, 15) == 15 and plan.shares_of(first) == []
}

test "two jobs move aside in turn for a third" {
  // Scanner 0 can use only second 0, scanner 1 seconds 0 and 1, and scanner 2 seconds 1 and 2.
  var plan = Plan(steady([Session { scanner: 2, start: 0, end: 1 }]), 0)
  middle = Job { serial: 1, scanner: 1, deadline: 3 }
  last = Job { serial: 2, scanner: 2, deadline: 4 }
  urgent = Job { serial: 3, scanner: 0, deadline: 2 }
  for job in [middle, last, urgent] { expect plan.fit(job, 10) == 10 }

  expect plan.shares_of(urgent) == [(0, 10)]
  expect plan.shares_of(middle) == [(1, 10)] and plan.shares_of(last) == [(2, 10)]
}

test "a later deadline goes first if its scanner is about to be booked" {
  var plan = Plan(steady([Session { scanner: 1, start: 3, end: 50 }]), 0)
  sooner = Job { serial: 1, scanner: 0, deadline: 5 }
  later = Job { serial: 2, scanner: 1, deadline: 40 }
  expect plan.fit(sooner, 20) == 20 and plan.fit(later, 20) == 20
  expect plan.shares_of(later) == [(0, 20)] and plan.shares_of(sooner) == [(2, 20)]
}

test "a job is planned from its start on, and an earlier one moves aside for it" {
  var plan = Plan(steady([]), 0)
  booked = Job { serial: 1, scanner: 0, start: 2, deadline: 7 }
  narrow = Job { serial: 2, scanner: 0, start: 2, deadline: 5 }
  expect plan.fit(booked, 20) == 20 and plan.fit(narrow, 30) == 20
  expect plan.shares_of(narrow) == [(2, 20)] and plan.shares_of(booked) == [(4, 20)]
}

test "a start may be after the deadline, or so late that no deadline would do" {
  var plan = Plan(steady([]), 0)
  (start, earliest) = each(
    (60, some(62)),
    (end_of_time - 2, end_of_time),
    (end_of_time - 1, none),
    (end_of_time, none),
  )
  job = Job { serial: 1, scanner: 0, start, deadline: 50 }
  expect plan.fit(job, 10) == 0 and plan.earliest_deadline(job, 10) == earliest
}

test "a deadline may be at the end of time, but not after it" {
  plan = Plan(steady([]), end_of_time - 3)
  job = Job { serial: 1, scanner: 0, deadline: 0 }
  expect plan.earliest_deadline(job, 20) == end_of_time and plan.earliest_deadline(job, 21) is none
}

fn fits_by(
  timetable: Timetable,
  others: [(Job, Size)],
  job: Job,
  bytes: Size,
  deadline: Second,
) -> Bool {
  all_fit(timetable, 0, others + [(Job { ..job, deadline }, bytes)])
}

test "a job fits exactly when the model says so, and no earlier deadline would do" (
  world: World,
  requests: [(FewScanners, Start?, Time, Bytes); 6],
) {
  timetable = world.timetable()
  var plan = Plan(timetable, 0), accepted = List<(Job, Size)>()
  for serial, (scanner, start, deadline, bytes) in requests {
    job = Job { serial, scanner, start: start else 0, deadline }
    if plan.earliest_deadline(job, bytes) is some(earliest) {
      expect fits_by(timetable, accepted, job, bytes, earliest)
        and not fits_by(timetable, accepted, job, bytes, earliest - 1)
    } else {
      expect not fits_by(timetable, accepted, job, bytes, 200)
    }

    fits = plan.fit(job, bytes) == bytes
    expect fits == fits_by(timetable, accepted, job, bytes, deadline)
    if fits { accepted.push((job, bytes)) } else { plan.release(job) }
  }
}
