import random
import ./timetable { RateChange, Session }
import ./worlds {
  Length, SmallRate, all_fit, Bytes, can_move, FewScanners, rate_at, Start, steady, Time, World,
}

const first = Job { serial: 1, scanner: 0, deadline: 11 }
const second = Job { serial: 2, scanner: 1, deadline: 11 }

// Ten seconds of ten bytes come before the deadline, and these two jobs take nine of them.
fn nearly_full() -> Schedule {
  var schedule = Schedule(steady([]), 0)
  expect schedule.admit(first, 50) and schedule.admit(second, 40)
  schedule
}

test "a job is refused if it's one byte too large" {
  var schedule = nearly_full()
  third = Job { ..first, serial: 3 }
  expect not schedule.admit(third, 11)
  expect schedule.admit(third, 10)
}

test "a job that needs more than the slack loses its own promise, and frees its time" {
  var schedule = nearly_full()
  schedule.set_need(first, 60)
  expect schedule.promised == Set.of([first, second])
  schedule.set_need(first, 61)
  expect schedule.promised == Set.of([second])
  expect schedule.admit(Job { ..first, serial: 3 }, 60)
}

test "when a new timetable leaves too little time, the newer promise goes" {
  var schedule = nearly_full()
  sessions = [0, 1].map(scanner => Session { scanner: u8(scanner), start: 0, end: 2 })
  schedule.replan(steady(sessions), 0)
  expect schedule.promised == Set.of([first]) and schedule.needs.of(second) == 40
}

test "jobs that come and go leave the plan in no more pieces" {
  var schedule = nearly_full()
  has_starts = each(false, true)
  for serial in 3..100 {
    (start, deadline) = if has_starts { (serial, serial + 5) } else { (0, serial) }
    job = Job { serial, scanner: 0, start, deadline }
    expect schedule.admit(job, 1)
    schedule.remove(job)
  }

  expect schedule.plan.spans.size == 2
}

test "a stalled job's time is lent, and it gets the borrower's later time in return" {
  var schedule = nearly_full()
  for _ in 0..4 {
    expect schedule.grant_second(Set.of([second])).by_job == Map.of_pairs([(second, 10)])
  }

  for _ in 0..5 {
    expect schedule.grant_second(Set.of([first])).by_job == Map.of_pairs([(first, 10)])
  }

  expect schedule.needs.total == 0 and schedule.promised.has(first)
}

test "a job that stalls for too long loses its promise, and then gets only what's spare" {
  var schedule = Schedule(steady([]), 0)
  patient = Job { ..second, deadline: 100 }
  expect schedule.admit(first, 100) and schedule.admit(patient, 25)
  expect schedule.grant_second(Set.of([patient])).of(patient) == 10
  expect schedule.promised == Set.of([patient])

  both = Set.of([first, patient])
  expect schedule.grant_second(both).by_job == Map.of_pairs([(patient, 10)])
  expect schedule.grant_second(both).by_job == Map.of_pairs([(patient, 5), (first, 5)])
}

test "when one stalled job loses its promise, another that's stalled isn't given its second" {
  var schedule = Schedule(steady([]), 0)
  doomed = Job { ..second, deadline: 2 }
  expect schedule.admit(first, 90) and schedule.admit(doomed, 10)
  expect schedule.grant_second(Set()).total == 0 and schedule.promised == Set.of([first])
}

test "a job whose last bytes are never confirmed loses its promise at its deadline" {
  var schedule = Schedule(steady([]), 9)
  expect schedule.admit(first, 10) and schedule.grant_second(Set.of([first])).total == 10
  _ = schedule.grant_second(Set())
  expect schedule.promised.has(first)
  _ = schedule.grant_second(Set())
  expect not schedule.promised.has(first)
}

// ## Starts

test "a job gets nothing before its start, even on an idle link or once its promise is lost" {
  var schedule = Schedule(steady([]), 0)
  booked = Job { ..first, start: 3 }
  expect schedule.admit(booked, 70)
  if each(false, true) { schedule.set_need(booked, 71) }
  for bytes in [0, 0, 0, 10] {
    expect schedule.grant_second(Set.of([booked])).total == bytes
  }
}

test "a job with no slack can be away until its start, and no longer" {
  var schedule = Schedule(steady([]), 0)
  booked = Job { ..first, start: 3 }
  expect schedule.admit(booked, 70)
  for now in 0..=3 {
    _ = schedule.grant_second(Set())
    expect schedule.promised.has(booked) == (now < 3)
  }
}

test "a job that goes leaves the split that another's start or cutoff needs" {
  var schedule = Schedule(steady([]), 0)
  early = Job { serial: 1, scanner: 0, deadline: 6 }
  late = Job { serial: 2, scanner: 0, start: 5, deadline: 20 }
  expect schedule.admit(early, 1) and schedule.admit(late, 1)
  schedule.remove(each(early, late))
  expect schedule.plan.spans.any(span => span.period.start == 5)
}

// ## Trials

// A link of 250 bytes a second, a hundredth of which rounds up to 3.
fn wider_link() -> Schedule {
  Schedule(Frozen.of(Timetable { usual_rate: 250, changes: [], sessions: [] }), 0)
}

test "a job on trial has its turn even if a later one has filled all the time until its deadline" {
  var schedule = wider_link()
  patient = Job { ..second, deadline: 100 }
  expect schedule.admit(patient, 10_000) and schedule.admit(first, 500)
  grants = schedule.grant_second(Set.of([first, patient]), on_trial: Set.of([first]))
  expect grants.of(first) == 3 and grants.of(patient) == 247
}

test "a job on trial gets what its promise can't do without, and its turn only tops that up" {
  var schedule = wider_link()
  patient = Job { ..second, deadline: 100 }
  (vital, granted) = each((0, 3), (2, 3), (4, 4), (250, 250))
  expect schedule.admit(first, 9 * 250 + vital) and schedule.admit(patient, 10_000)
  grants = schedule.grant_second(Set.of([first, patient]), on_trial: Set.of([first]))
  expect grants.of(first) == granted and grants.of(patient) == 250 - granted
}

test "a job on trial does without the first second if another can trade places with it" {
  var schedule = wider_link()
  expect schedule.admit(first, 1250) and schedule.admit(second, 1240)
  grants = schedule.grant_second(Set.of([first, second]), on_trial: Set.of([first]))
  expect grants.of(first) == 3 and grants.of(second) == 247
}

test "what's left after everybody's turn goes to those on trial, the promised ones first" {
  var schedule = wider_link()
  later = Job { ..first, deadline: 60 }
  sooner = Job { ..second, deadline: 50 }
  lost_on_trial = Job { serial: 3, scanner: 0, deadline: 5 }
  lost = Job { serial: 4, scanner: 0, deadline: 6 }
  expect schedule.admit(later, 100) and schedule.admit(sooner, 100)
  schedule.set_need(lost_on_trial, 100)
  (need, expected) = each((20, [100, 100, 30]), (100, [100, 47, 3]), (500, [3, 3, 3]))
  schedule.set_need(lost, need)
  on_trial = [sooner, later, lost_on_trial]
  grants = schedule.grant_second(Set.of(on_trial + [lost]), on_trial: Set.of(on_trial))
  expect on_trial.map(job => grants.of(job)) == expected and grants.total == 250
}

// ## Against the model

type Step =
  | admit(FewScanners, Start?, Time, Bytes)
  | set_need(u8, Bytes)
  | remove(u8)
  | replan(World)
  | outage(missed: Length, returned: [SmallRate; 4])
  | tick(stalls: [Bool; 4], trials: [Bool; 4])

// Grants a second, and checks it against the spec's words. Returns the promises that are left.
fn check_second(
  edit schedule: Schedule,
  stalls: [Bool; 4],
  trials: [Bool; 4],
) -> List<(Job, Size)> {
  before = schedule
  timetable = before.plan.timetable
  now = before.plan.start()
  jobs = Set.of(before.needs.by_job.keys()).union(before.promised).keys()
  absent = jobs.filter(job => stalls[job.serial % 4])
  ready = jobs.filter(job => not absent.has(job))
  on_trial = Set.of(jobs.filter(job => trials[job.serial % 4]))
  grants = schedule.grant_second(Set.of(ready), on_trial: on_trial)

  expect absent.all(job => grants.of(job) == 0)
  expect ready.all(job => schedule.promised.has(job) == before.promised.has(job))

  // The link is full, unless nobody who is ready and free has anything left.
  free = ready.filter(job => can_move(timetable, Job { ..job, deadline: 100 }, now))
  expect grants.total == min(rate_at(timetable, now), free.sum(job => before.needs.of(job)))
  expect free.sum(job => grants.of(job)) == grants.total

  // A stall costs a promise only if there was no way to keep them all.
  is_overdue = absent.any(job => before.promised.has(job) and job.deadline <= now)
  could_keep_all = all_fit(timetable, now, before.promises(), absent) and not is_overdue
  expect (schedule.promised == before.promised) == could_keep_all
  kept = before.promises().filter(((job, _)) => schedule.promised.has(job))
  for (job, need) in before.promises() {
    if not schedule.promised.has(job) and now < job.deadline {
      expect not all_fit(timetable, now, kept + [(job, need)], absent)
    }
  }

  expect all_fit(timetable, now + 1, schedule.promises())
  schedule.promises()
}

fn Schedule.promises(self) -> List<(Job, Size)> {
  oldest_first(@promised).map(job => (job, @needs.of(job)))
}

fn oldest_that_fit(
  promises: [(Job, Size)],
  timetable: Timetable,
  now: Second,
) -> List<(Job, Size)> {
  var kept = List<(Job, Size)>()
  for promise in promises {
    if all_fit(timetable, now, kept + [promise]) { kept.push(promise) }
  }

  kept
}

test "a promise is made or kept exactly when the model says that it fits" (
  world: World,
  steps: [Step; 12],
) {
  var timetable = world.timetable(), model = List<(Job, Size)>()
  var schedule = Schedule(timetable, 0)
  for serial, step in steps {
    now = schedule.plan.start()
    match step {
      :admit(scanner, start, deadline, bytes) => {
        job = Job { serial, scanner, start: start else 0, deadline }
        fits = all_fit(timetable, now, model + [(job, bytes)])
        expect schedule.admit(job, bytes) == fits
        if fits { model.push((job, bytes)) }
      }
      :set_need(choice, bytes) if model.size > 0 => {
        at = choice % model.size
        schedule.set_need(model[at].0, bytes)
        model[at].1 = bytes
        if not all_fit(timetable, now, model) { _ = model.remove(at) }
      }
      :remove(choice) if model.size > 0 => schedule.remove(model.remove(choice % model.size).0)
      :set_need(_, _) | :remove(_) => {}
      :tick(stalls, trials) => model = check_second(edit schedule, stalls, trials)
      :replan(next) => {
        timetable = next.timetable()
        schedule.replan(timetable, now)
        model = oldest_that_fit(model, timetable, now)
      }
      :outage(missed, returned) => {
        var grants = Shares.new()
        for edit promise in model {
          grants.add(promise.0, returned[promise.0.serial % 4])
          promise.1 += grants.of(promise.0)
        }

        schedule.replan(timetable, now + missed, grants)
        model = oldest_that_fit(model, timetable, now + missed)
      }
    }

    expect schedule.promises() == model
  }
}

test "jobs that never stall are granted everything in time, whatever the others do" (
  world: World,
  requests: [(FewScanners, Start?, Time, Bytes); 6],
  stalls: [[Bool; 2]; 14],
  trials: [Bool; 4],
) {
  var schedule = Schedule(world.timetable(), 0), steady_jobs = List<Job>()
  for now, stalled in stalls {
    if requests.get(now) is some((scanner, start, deadline, bytes)) {
      job = Job { serial: now, scanner, start: start else 0, deadline }
      if schedule.admit(job, bytes) and now % 2 == 1 { steady_jobs.push(job) }
    }

    _ = check_second(edit schedule, [stalled[0], false, stalled[1], false], trials)
    expect steady_jobs.all(job => job.deadline > now + 2 or schedule.needs.of(job) == 0)
  }
}

fn crowded_timetable(edit rng: random.Rng) -> Frozen<Timetable> {
  var changes = List<RateChange>(), sessions = List<Session>()
  for n in 0..60 {
    start = rng.below(150)
    end = start + 1 + rng.below(30)
    if n % 6 == 0 {
      changes.push(RateChange { rate: rng.below(30), start, end })
    } else {
      sessions.push(Session { scanner: u8(rng.below(8)), start, end })
    }
  }

  Frozen.of(Timetable { usual_rate: 20, changes, sessions })
}

// The model is too slow for this many jobs. But the schedule checks each refusal and each lost
// promise as it runs, and panics at one that's wrong.
test "the search misses no room among dozens of jobs" (seed: u64, has_starts: Bool) {
  var rng = random.new(seed), refusals = 0
  var schedule = Schedule(crowded_timetable(edit rng), 0)
  for serial in 0..300 {
    now = schedule.plan.start()
    promised = schedule.promised.keys()
    match rng.below(13) {
      0 => schedule.replan(crowded_timetable(edit rng), now)
      1 => if rng.choice(promised) is some(job) { schedule.remove(job) }
      2 | 3 => if rng.choice(promised) is some(job) { schedule.set_need(job, rng.below(150)) }
      4 | 5 => {
        ready = Set.of(promised.filter(_ => rng.below(3) > 0))
        _ = schedule.grant_second(ready, on_trial: Set.of(promised.filter(_ => rng.below(3) == 0)))
      }
      6 => {
        // Mending the plan keeps the same promises as planning afresh.
        later = now + rng.below(4)
        var afresh = Schedule(schedule.plan.timetable, later)
        for (job, need) in schedule.promises() { _ = afresh.admit(job, need) }
        schedule.replan(copy schedule.plan.timetable, later)
        expect schedule.promised == afresh.promised
      }
      else => {
        start = if has_starts and rng.below(2) == 0 { now + rng.below(60) } else { 0 }
        job = Job { serial, scanner: u8(rng.below(8)), start, deadline: now + rng.below(100) }
        if not schedule.admit(job, 1 + rng.below(120)) { refusals += 1 }
      }
    }
  }

  expect refusals > 0
}
