import ./timetable { Session }
import ./worlds { steady }

// Scanner 1 is booked from second 3 on, so it can use only seconds 0 and 1.
const early = Job { serial: 1, scanner: 1, deadline: 50 }
const patient = Job { serial: 2, scanner: 0, deadline: 50 }
const urgent = Job { serial: 3, scanner: 0, deadline: 2 }

fn plan_with(early_bytes: Size) -> Plan {
  var plan = Plan(steady([Session { scanner: 1, start: 3, end: 50 }]), 0)
  expect plan.fit(patient, 100) == 100 and plan.fit(early, early_bytes) == early_bytes
  plan
}

test "a job's rivals are those that can't move out of its way" {
  var plan = plan_with(15)
  expect plan.fit(urgent, 10) == 5 and rivals_of(plan, urgent) == Set.of([early])
}

test "a job that has filled all of its own time has no rivals" {
  var plan = plan_with(10)
  expect plan.fit(urgent, 11) == 10 and rivals_of(plan, urgent).is_empty()
}
