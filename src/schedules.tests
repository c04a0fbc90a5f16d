import ./timetable { Session }
import ./worlds { all_fit, Bytes, FewScanners, steady, Time, World }

const first = Job { serial: 1, scanner: 0, deadline: 11 }
const second = Job { serial: 2, scanner: 1, deadline: 11 }

// Ten seconds of ten bytes come before the deadline, and these two jobs take nine of them.
fn nearly_full() -> Schedule {
  var schedule = Schedule(steady([]), 0)
  expect schedule.admit(first, 50) and schedule.admit(second, 40)
  schedule
}

test "a job is refused if it's one byte too large" {
  var schedule = nearly_full()
  third = Job { ..first, serial: 3 }
  expect not schedule.admit(third, 11)
  expect schedule.admit(third, 10)
}

test "a job that needs more than the slack loses its own promise, and frees its time" {
  var schedule = nearly_full()
  schedule.set_need(first, 60)
  expect schedule.promised == Set.of([first, second])
  schedule.set_need(first, 61)
  expect schedule.promised == Set.of([second])
  expect schedule.admit(Job { ..first, serial: 3 }, 60)
}

test "when a new timetable leaves too little time, the newer promise goes" {
  var schedule = nearly_full()
  sessions = [0, 1].map(scanner => Session { scanner: u8(scanner), start: 0, end: 2 })
  schedule.replan(steady(sessions), 0)
  expect schedule.promised == Set.of([first]) and schedule.needs.of(second) == 40
}

test "jobs that come and go leave the plan in no more pieces" {
  var schedule = nearly_full()
  for serial in 3..100 {
    job = Job { serial, scanner: 0, deadline: serial }
    expect schedule.admit(job, 1)
    schedule.remove(job)
  }

  expect schedule.plan.spans.size == 2
}

type Step = admit(FewScanners, Time, Bytes) | set_need(u8, Bytes) | remove(u8) | replan(World)

fn Schedule.promises(self) -> List<(Job, Size)> {
  oldest_first(@promised).map(job => (job, @needs.of(job)))
}

test "a promise is made or kept exactly when the model says that it fits" (
  world: World,
  steps: [Step; 12],
) {
  var timetable = world.timetable(), model = List<(Job, Size)>()
  var schedule = Schedule(timetable, 0)
  now = 0
  for serial, step in steps {
    match step {
      :admit(scanner, deadline, bytes) => {
        job = Job { serial, scanner, deadline }
        fits = all_fit(timetable, now, model + [(job, bytes)])
        expect schedule.admit(job, bytes) == fits
        if fits { model.push((job, bytes)) }
      }
      :set_need(choice, bytes) if model.size > 0 => {
        at = choice % model.size
        schedule.set_need(model[at].0, bytes)
        model[at].1 = bytes
        if not all_fit(timetable, now, model) { _ = model.remove(at) }
      }
      :remove(choice) if model.size > 0 => schedule.remove(model.remove(choice % model.size).0)
      :set_need(_, _) | :remove(_) => {}
      :replan(next) => {
        timetable = next.timetable()
        schedule.replan(timetable, now)
        for promise in replace(edit model, []) {
          if all_fit(timetable, now, model + [promise]) { model.push(promise) }
        }
      }
    }

    expect schedule.promises() == model
  }
}
