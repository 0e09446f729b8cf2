// Compares each replay with the second-by-second model, which takes each size through the time
// before it too, and with what really happens in runs of a few days or of several months.
import time
import ./balances { Load }
import ./history { Interval }
import ./model { Model, ModelMeter }
import ./trial { MeterOutcome }
import ./workloads { Closing, Phase, Phases, Running, Twins, after_phases, daily_job, steady }

// A database that has been run, with what the model saw of it.
data Past {
  twins: Twins,
  loads: List<Interval> = [],
  openings: List<Model> = [],  // The model at the first report, and at each midnight.
}

fn run(first: Plan, phases: [Phase], closing: Closing?) -> Past {
  var past = Past { twins: Twins(first) }
  past.openings.push(past.twins.model)
  for i, phase in phases {
    interval = past.twins.ask_and_send(phase, closes: closing == phases.size - 1 - i)
    past.loads.push(interval)
    for midnight in (interval.start / day + 1) * day..=interval.end by day {
      past.twins.model.run(interval.load, midnight)
      if past.twins.model.until == midnight { past.openings.push(past.twins.model) }
    }

    past.twins.model.run(interval.load, interval.end)
  }

  past
}

// The model as it was at the last midnight up to `at`, or else at the first report.
fn Past.opening(self, at: Int) -> Model {
  @openings.last_where(model => model.until <= at) else @openings[0]
}

fn Past.outcome_on(self, from: Int, plan: Plan, allowed_slow_seconds: Int) -> Outcome {
  var start = from - 7 * day
  if plan.overdraft and (plan.cpu_budget_cents, plan.disk_budget_cents) != (none, none) {
    start -= from % day + (time.date(Moment.from_seconds(from)).day - 1) * day
  }

  var opening = Model { ..@opening(start), waiting: [], closes_at: none }
  if opening.until != @openings[0].until {
    opening.cpu.starter = 0
    opening.disk.starter = 0
  }

  opening.resize(plan)
  opening.forget_month()
  for interval in @loads { opening.run(interval.load, min(interval.end, from)) }

  var tried = Model { ..opening, charges: [] }
  Plan { size, overdraft, .. } = plan
  var cpu_excess = 0, disk_excess = 0
  for interval in @loads {
    start = tried.until
    tried.run(interval.load, min(interval.end, @twins.model.until))
    cpu_excess += (min(interval.load.cpu, size.cpu_peak) - size.cpu_baseline)
      * (tried.until - start)
    disk_excess += (min(interval.load.disk, size.disk_peak) - size.disk_baseline)
      * (tried.until - start)
  }

  cpu = change_in(opening.cpu, tried.cpu, cpu_excess)
  disk = change_in(opening.disk, tried.disk, disk_excess)
  size_cents = size.cents_per_hour * (tried.until - opening.until) / 3_600
  borrowing_cents = if overdraft { model.price(cpu.shortfall, disk.shortfall) } else { 0 }
  budgets = [(cpu, plan.cpu_budget_cents, 240_000), (disk, plan.disk_budget_cents, 200_000)]
  is_over_budget = overdraft and budgets.any(((meter, budget, per_cent)) => {
    share =
      F64((budget else return false) * per_cent) * F64(tried.until - opening.until) / F64(32 * day)
    F64(meter.charged) > share or F64(meter.shortfall) > share
  })

  Outcome {
    size,
    keeps_up: not is_over_budget and [cpu, disk].all(meter => {
      meter.slowed_seconds <= allowed_slow_seconds and (overdraft or meter.shortfall == 0)
    }),
    size_cents,
    charged_cents: tried.charged_cents(),
    long_run_cents: size_cents + max(tried.charged_cents(), borrowing_cents),
    cpu,
    disk,
  }
}

fn change_in(before: ModelMeter, after: ModelMeter, excess: Int) -> MeterOutcome {
  MeterOutcome {
    slowed_seconds: after.slowed_seconds - before.slowed_seconds,
    unserved: after.unserved - before.unserved,
    charged: after.charged - before.charged,
    credits_left: after.starter + after.savings,
    overdraft_left: after.owed(),
    shortfall: max(excess, 0),
  }
}

fn Past.expect_right_answer(self, question: Question) {
  real = @twins.model
  answer = @twins.real.replay(question)
  chosen = real.waiting.last()?.plan else real.plan
  overdraft = (question.overdraft else none) else chosen.overdraft
  expect answer.current == chosen.size and answer.overdraft == overdraft
  expect answer.cpu_budget_cents == chosen.cpu_budget_cents
  expect answer.disk_budget_cents == chosen.disk_budget_cents

  since = @openings[0].until
  var from = real.until
  for _ in 0..question.days {
    if from - day >= since { from -= day }
  }

  if from == real.until { from = since }
  expect calendar.timestamp(from) == answer.from and calendar.timestamp(real.until) == answer.until

  allowed = question.allowed_slow_seconds else (real.until - from) / 10_000
  tried = Plan { ..chosen, overdraft, cpu_top_speed: none, disk_top_speed: none }
  outcomes = DatabaseSize.all.map(size => @outcome_on(from, Plan { ..tried, size }, allowed))
  expect answer.allowed_slow_seconds == allowed and answer.sizes == outcomes

  sent_back = Question { ..question, allowed_slow_seconds: answer.allowed_slow_seconds }
  expect @twins.real.replay(sent_back) == answer

  var best: Outcome? = none
  for outcome in outcomes {
    if outcome.keeps_up and outcome.long_run_cents < (best?.long_run_cents else Int.max_value()) {
      best = outcome
    }
  }

  if real.until - from < day {
    expect answer.recommended is none and answer.reason == :too_little_history
  } else if best is some(outcome) {
    expect answer.recommended == outcome.size and answer.reason == :cheapest_that_keeps_up
  } else {
    expect answer.recommended == :xlarge and answer.reason == :none_keeps_up
  }
}

type FewDays = Int where 1 <= it <= 4

test "any question gets the model's answer, whatever the customer has changed" (
  first: Plan,
  phase: Phase,
  later: Phases,
  closing: Closing?,
  days: FewDays,
  overdraft: Bool??,
  allowed_slow_seconds: SlowSeconds?,
) {
  set_time_limit(120s)
  run(first, [phase] + later, closing)
    .expect_right_answer(Question { days, overdraft, allowed_slow_seconds })
}

test "a replay of days in debt, between changes of plan, gets the model's answer" {
  set_time_limit(120s)
  busy = Phase(
    hours: 20,
    cpu: 19,
    disk: 27,
    stops_at_midnight: each(false, true),
    asked: :just_before_midnight,
  )
  nano = Plan { size: :nano, overdraft: true }
  small = Plan { size: :small, overdraft: false }
  budgeted = Plan { ..small, cpu_budget_cents: 120, disk_budget_cents: 300 }
  phases = [
    busy,
    Phase { ..busy, plan: Plan { ..nano, size: :micro } },
    Phase { ..busy, cpu: 3, plan: Plan { size: :large, overdraft: false } },
    Phase { ..busy, disk: 3, plan: nano },
    Phase { ..busy, hours: 2, plan: each(small, budgeted) },
  ]

  past = run(nano, phases, closing: none)
  for days in 1..=3 {
    for overdraft in [none, some(some(true))] {
      past.expect_right_answer(Question { days, overdraft })
    }
  }
}

test "a replay that starts its sizes after the first report gets the model's answer" {
  set_time_limit(120s)
  quiet = Phase(hours: 20, cpu: 9, disk: 9, extra: 3_600, asked: :in_last_second)

  // With a budget, the sizes start a week before February, so they still start at the first report.
  plan = Plan { size: :medium, overdraft: true, disk_budget_cents: 90 }
  past = run(plan, List.filled(9, quiet) + [Phase { ..quiet, cpu: 15, disk: 17 }], closing: none)
  past.expect_right_answer(Question { days: 1, overdraft: each(false, true) })
}

// Each size has to start at the first report, as its real run does.
fn expect_real_outcomes(plan: Plan, phases: [Phase], days: Days, overdraft: Bool?) {
  comparison = after_phases(plan, phases).replay(Question { days, overdraft: some(overdraft) })
  expect comparison.sizes.size == if phases.is_empty() { 0 } else { DatabaseSize.all.size }
  from = (comparison.from else return).to_parts().0
  full_speed = Plan { ..plan, cpu_top_speed: none, disk_top_speed: none }
  for outcome in comparison.sizes {
    tried = Plan { ..full_speed, size: outcome.size, overdraft: overdraft else plan.overdraft }
    first = after_phases(tried, phases, from).ledger.balances
    last = after_phases(tried, phases).ledger.balances
    expect outcome.charged_cents == last.charged_cents - first.charged_cents
    for (shown, was, now) in [
      (outcome.cpu, first.cpu, last.cpu),
      (outcome.disk, first.disk, last.disk),
    ] {
      expect shown.slowed_seconds == now.slowed_seconds - was.slowed_seconds
      expect shown.unserved == now.unserved - was.unserved
      expect shown.credits_left == now.credits() and shown.overdraft_left == now.overdraft()
    }
  }
}

test "a replay shows what would really have happened on each size" (plan: Plan, phases: Phases) {
  expect_real_outcomes(plan, phases, days: 30, overdraft: none)
}

// These come to less than eight days.
type FewPhases = List<Phase> where it.size <= 9

test "a replay of the last few days shows what each size would really have gone through in them" (
  plan: Plan,
  phases: FewPhases,
  days: FewDays,
  overdraft: Bool,
) {
  expect_real_outcomes(plan, phases, days, overdraft)
}

type HistoryHours = Int where 24 <= it <= 100 * 24
type AboveNanosPeak = Int where 1_000 < it <= 10_000_000

// A spike's length, in terms of the one second in 10,000 that may be slow.
type Length = one_second | all_that_is_allowed | a_second_more
data Spike { load: AboveNanosPeak, length: Length }

fn Spike.seconds(self, replayed: Int) -> Int {
  match @length {
    :one_second => 1
    :all_that_is_allowed => replayed / 10_000
    :a_second_more => replayed / 10_000 + 1
  }
}

test "a quiet nano is told to stay, just if its spikes are brief, however high they are" (
  hours: HistoryHours,
  days: Days,
  overdraft: Bool,
  cpu: Spike,
  disk: Spike,
) {
  end = hours * 3_600
  replayed = min(hours / 24, days) * day
  cpu_start = end - day
  disk_start = cpu_start + cpu.seconds(replayed)
  quiet = Load { cpu: 20, disk: 20 }

  var database = Running(Plan { size: :nano, overdraft }, 0)
  for (until, load) in [
    (cpu_start, quiet),
    (disk_start, Load { ..quiet, cpu: cpu.load }),
    (disk_start + disk.seconds(replayed), Load { ..quiet, disk: disk.load }),
    (end, quiet),
  ] {
    start = database.ledger.until
    if start != until { database.send(Interval { start, end: until, load }) }
  }

  answer = database.replay(Question { days })
  expect (answer.recommended == :nano) == [cpu, disk].all(spike => spike.length != :a_second_more)
}

type DayOfYear = Int where 0 <= it < 365
type TimeOfDay = Int where 0 <= it < 86_400
type Excess = Int where 1 <= it <= 900
type TenthsOfDays = Int where 0 <= it <= 40

test "a size keeps up with a steady load just if its budget would never throttle it" (
  size: DatabaseSize,
  is_disk: Bool,
  excess: Excess,
  tenths: TenthsOfDays,
  first_day: DayOfYear,
  hours: HistoryHours,
  days: Days,
) {
  // The budget pays for 29 to 33 days of this load.
  credits = excess * (290 + tenths) * (day / 10)
  var plan = Plan { size, overdraft: true }, load = Load { cpu: 0, disk: 0 }
  if is_disk {
    plan.disk_budget_cents = credits / 200_000
    load.disk = size.disk_baseline + excess
  } else {
    plan.cpu_budget_cents = credits / 240_000
    load.cpu = size.cpu_baseline + excess
  }

  var database = Running(plan, first_day * day)
  database.run(steady(load), first_day * day + hours * 3_600)
  outcome = database.replay(Question { days }).sizes[Int(size)]

  database.run(steady(load), (first_day + 200) * day)
  real = database.ledger.balances
  expect outcome.keeps_up == (real.cpu.unserved + real.disk.unserved == 0)
}

type JobHours = Int where 3 <= it <= 24
type BudgetDays = Int where 12 <= it <= 33

test "a replay shows the throttling that a budget really caused, wherever in a month it starts" (
  is_disk: Bool,
  job_hours: JobHours,
  lasts: BudgetDays,
  from_day: DayOfYear,
  from_time: TimeOfDay,
  days: Days,
) {
  quiet = Load { cpu: 20, disk: 20 }
  busy = if is_disk { Load { ..quiet, disk: 1_000 } } else { Load { ..quiet, cpu: 1_000 } }
  routine = daily_job(job_hours * 3_600, busy, otherwise: quiet)
  credits = lasts * (900 * job_hours - 80 * (24 - job_hours)) * 3_600
  unlimited = Plan { size: :nano, overdraft: true }
  plan = if is_disk {
    Plan { ..unlimited, disk_budget_cents: credits / 200_000 }
  } else {
    Plan { ..unlimited, cpu_budget_cents: credits / 240_000 }
  }

  // A replay sees only the last week of the month before. So the real database has no budget in
  // that month, and this one is enough for a week, an inherited debt and a job.
  from = (365 + from_day) * day + from_time
  var database = Running(unlimited, from - 45 * day)
  database.ledger.change_plan(plan, now: calendar.month_start(from) - 1)
  database.run(routine, from)
  first = database.ledger.balances
  database.run(routine, from + days * day)
  last = database.ledger.balances

  nano = database.replay(Question { days }).sizes[0]
  for (shown, was, now) in [(nano.cpu, first.cpu, last.cpu), (nano.disk, first.disk, last.disk)] {
    expect shown.slowed_seconds == now.slowed_seconds - was.slowed_seconds
    expect shown.unserved == now.unserved - was.unserved
    expect shown.charged == now.charged - was.charged
  }
}

// Up to a little above the highest peak.
type RealisticSpeed = Int where 0 <= it <= 13_000

test "a daily load has the same shortfall and price on each size, whatever the time of day" (
  plan: Plan,
  job_seconds: TimeOfDay,
  levels: [RealisticSpeed; 4],
  first: TimeOfDay,
  days: Days,
  later: [TimeOfDay; 3],
) {
  busy = Load { cpu: levels[0], disk: levels[1] }
  otherwise = Load { cpu: levels[2], disk: levels[3] }
  routine = daily_job(job_seconds, busy, otherwise)
  var database = Running(plan, first)
  database.run(routine, first + days * day)
  expected = database.replay(Question { days }).sizes

  for gap in later {
    database.run(routine, database.ledger.until + gap)
    for i, outcome in database.replay(Question { days }).sizes {
      expect outcome.size_cents == expected[i].size_cents
      expect outcome.cpu.shortfall == expected[i].cpu.shortfall
      expect outcome.disk.shortfall == expected[i].disk.shortfall
    }
  }
}

test "after a long rest, a replay doesn't depend on how a database fared before it" (
  plans: [Plan; 2],
  early_job: (TimeOfDay, Load),
  later_job: (TimeOfDay, Load),
  days: FewDays,
  overdraft: Bool,
) {
  idle = Load { cpu: 0, disk: 0 }
  Plan { cpu_budget_cents, disk_budget_cents, .. } = plans[0]
  outcomes = plans.map(plan => {
    var database = Running(Plan { ..plan, cpu_budget_cents, disk_budget_cents }, 0)

    database.run(daily_job(early_job.0, early_job.1, otherwise: idle), day)
    database.run(steady(idle), 45 * day)
    database.run(daily_job(later_job.0, later_job.1, otherwise: idle), (45 + days) * day)
    database.replay(Question { days, overdraft }).sizes
  })

  expect outcomes[0] == outcomes[1]
}

test "a size has starter credits up to the last second in which it starts at the first report" {
  // With a budget, `from` has to be before April. With none, it has to be before 12 March.
  (budget, too_late) = each((some(0), 90 * day), (none, 70 * day))
  plan = Plan { size: :nano, overdraft: true, cpu_budget_cents: budget }
  var database = Running(plan, 62 * day + each(0, day - 1))
  for (from, has_starter) in [(too_late - 1, true), (too_late, false)] {
    database.run(steady(Load { cpu: 100, disk: 100 }), from + day)
    nano = database.replay(Question { days: 1 }).sizes[0]
    expect (nano.cpu.credits_left, nano.disk.credits_left)
      == if has_starter { (1_800_000, 1_000_000) } else { (0, 0) }
  }
}
