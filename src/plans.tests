import ./timetable { Session }
import ./worlds { all_fit, Bytes, FewScanners, steady, Time, World }

fn Plan.shares_of(self, job: Job) -> List<(Second, Size)> {
  @spans.map(span => (span.period.start, span.shares.of(job))).filter(((_, bytes)) => bytes > 0)
}

test "a job is planned around its scanner's session, and stops a second short of it" {
  var plan = Plan(steady([Session { scanner: 0, start: 3, end: 10 }]), 0)
  job = Job { serial: 1, scanner: 0, deadline: 100 }
  expect plan.fit(job, 50) == 50
  expect plan.shares_of(job) == [(0, 20), (10, 30)]
}

test "time that's released can be planned again" {
  var plan = Plan(steady([]), 0)
  first = Job { serial: 1, scanner: 0, deadline: 6 }
  second = Job { ..first, serial: 2 }
  expect plan.fit(first, 45) == 45 and plan.fit(second, 20) == 5
  plan.release(first)
  expect plan.fit(second, 15) == 15 and plan.shares_of(first) == []
}

test "a lone job gets all that the model allows" (
  world: World,
  scanner: FewScanners,
  deadline: Time,
  bytes: Bytes,
) {
  var plan = Plan(world.timetable(), 0)
  job = Job { serial: 1, scanner, deadline }
  expect (plan.fit(job, bytes) == bytes) == all_fit(world.timetable(), 0, [(job, bytes)])
}
