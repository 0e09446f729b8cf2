// Compares the real accounting with the second-by-second model in model.tests.
import ./balances { Balances }
import ./calendar { day }
import ./meter { Meter }
import ./model { Model, ModelMeter }
import ./replay { Days, Question }
import ./sizes { DatabaseSize, Plan }
import ./state { Database }

pub type Hours = Int where 0 <= it <= 20
pub type Extra = Int where 1 <= it <= 3_600
pub type Level = Int where 0 <= it <= 120
pub type Skew = Int where 0 <= it <= 30

// Where the server's clock is when a customer asks for something, just before a phase is reported.
pub type Asked =
  | behind_the_reports(Skew)
  | ahead(Hours, Extra)
  | in_last_second
  | just_before_midnight

// A steady load, which is reported in two parts, and may follow a change of plan.
pub data Phase {
  hours: Hours,
  extra: Extra,
  stops_at_midnight: Bool,
  cpu: Level,
  disk: Level,
  cut: Extra,
  plan: Plan?,
  asked: Asked,
}

pub type Phases = List<Phase> where it.size <= 10

// The phase that the database is closed before, counting back from the last.
pub type Closing = Int where 0 <= it <= 2

fn Phase.interval(self, start: Time) -> Interval {
  end = start + @hours * 3_600 + @extra

  // From idle to above every peak, and mostly near the small sizes' baselines.
  load = Load { cpu: @cpu * @cpu, disk: @disk * @disk }
  Interval {
    start,
    end: if @stops_at_midnight { min(end, (start / day + 1) * day) } else { end },
    load,
  }
}

fn Asked.time(self, next: Interval) -> Time {
  match self {
    :behind_the_reports(skew) => next.start - skew
    :ahead(hours, extra) => next.start + hours * 3_600 + extra
    :in_last_second => next.end - 1
    :just_before_midnight => (next.start / day + 1) * day - 1
  }
}

// Sends the first part, then all of it, and then the first part again.
fn send(edit ledger: Ledger, edit past: History, whole: Interval, cut: Int) {
  part = Interval { ..whole, end: min(whole.start + cut, whole.end) }
  for interval in [part, whole, part] { apply(edit ledger, edit past, "db", interval) }
}

// Late on 29 January, so that most runs go on into another month.
const first_second = 28 * day + 80_000

// A real database and its model, which are sent the same load and the same choices.
pub data Twins {
  ledger: Ledger,
  past: History = History.new(),
  model: Model,
  clock: Time = 0,
  sent_until: Time = first_second,
}

pub fn Twins.new(plan: Plan) -> Twins {
  Twins { ledger: Ledger(plan, first_second), model: Model { plan, until: first_second } }
}

// Makes the phase's choices in both, and sends its load to the real one. Returns what was sent.
pub fn Twins.ask_and_send(edit self, phase: Phase, closes: Bool) -> Interval {
  interval = phase.interval(@sent_until)
  @clock = max(@clock, phase.asked.time(interval))
  if phase.plan is some(plan) and @model.closes_at is none {
    @ledger.change_plan(plan, @clock)
    @model.choose(plan, @clock)
  }

  if closes {
    @ledger.close(@clock)
    @model.close(@clock)
  }

  send(edit @ledger, edit @past, interval, phase.cut)
  @sent_until = interval.end
  interval
}

fn expect_same(real: Balances, model: Model) {
  expect real.plan == model.plan and real.charged_cents == model.charged_cents()
  expect (real.cpu.can_borrow(), real.disk.can_borrow()) == model.can_borrow()
  expect_same_meter(real.cpu, model.cpu)
  expect_same_meter(real.disk, model.disk)
}

fn expect_same_meter(meter: Meter, model: ModelMeter) {
  expect meter.starter == model.starter and meter.savings == model.savings
  expect meter.overdraft() == model.owed() and meter.charged == model.charged
  expect meter.charged_this_month == model.charged_this_month
  expect meter.unserved == model.unserved and meter.slowed_seconds == model.slowed_seconds
}

fn expect_agreement(first: Plan, phases: [Phase], closing: Closing?) {
  var twins = Twins(first)
  for i, phase in phases {
    interval = twins.ask_and_send(phase, closes: closing == phases.size - 1 - i)
    twins.model.run(interval.load, interval.end)
    expect twins.ledger.until == twins.model.until
    expect_same(twins.ledger.balances, twins.model)

    // A customer is shown their balances as if the changes that are waiting had been made.
    var shown = copy twins.model
    for choice in twins.model.waiting { shown.resize(choice.plan) }
    expect_same(twins.ledger.current(), shown)

    // The month's charges are found again, if they weren't counted as they were made.
    earlier = Database { name: "shop", ledger: ledger.saved_before_budgets(twins.ledger) }
    expect earlier.upgraded("db", twins.past).ledger == twins.ledger
  }

  expect twins.past.charges.all().to_list().map(((key, charge)) => (key.1, charge))
    == twins.model.charges
}

test "balances and charges agree with a second-by-second model" (
  first: Plan,
  phases: Phases,
  closing: Closing?,
) {
  set_time_limit(120s)
  expect_agreement(first, phases, closing)
}

test "the model agrees when changes wait for late reports, and the closing finds a debt" {
  busy = Phase {
    hours: 9,
    extra: 7,
    stops_at_midnight: false,
    cpu: 29,
    disk: 31,
    cut: 1_000,
    plan: none,
    asked: :behind_the_reports(0),
  }

  (nano, micro) = (Plan { size: :nano, overdraft: true }, Plan { size: :micro, overdraft: true })
  last_asked =
    each(Asked.behind_the_reports(30), :ahead(1, 1), :in_last_second, :just_before_midnight)
  phases = [
    Phase { ..busy, hours: 1, plan: micro, asked: :ahead(5, 1) },
    Phase { ..busy, hours: 1, plan: Plan { ..nano, overdraft: false }, asked: :ahead(6, 1) },
    Phase { ..busy, plan: nano, asked: :ahead(7, 1) },
    busy,
    Phase { ..busy, plan: each(none, some(micro)), asked: last_asked },
    busy,
  ]

  expect_agreement(nano, phases, closing: 1)
}

test "the model agrees when budgets run out, are changed, and start again with the month" {
  busy = Phase {
    hours: 19,
    extra: 7,
    stops_at_midnight: each(false, true),
    cpu: 15,
    disk: 37,
    cut: 1_000,
    plan: none,
    asked: :ahead(1, 1),
  }

  plan = Plan { size: :nano, overdraft: true, cpu_budget_cents: 70, disk_budget_cents: 9 }
  phases = [
    busy,
    Phase { ..busy, hours: 3, cpu: 3, disk: 3 },
    Phase { ..busy, plan: Plan { ..plan, cpu_budget_cents: each(0, 60), disk_budget_cents: 30 } },
    busy,
    Phase { ..busy, plan: Plan { ..plan, disk_budget_cents: none } },
    Phase { ..busy, plan },
  ]

  expect_agreement(plan, phases, closing: 0)
}

test "the model agrees when top speeds are changed, and when a resize takes the baseline past them" {
  set_time_limit(120s)
  busy = Phase {
    hours: 9,
    extra: 7,
    stops_at_midnight: false,
    cpu: 29,
    disk: 37,
    cut: 1_000,
    plan: none,
    asked: :ahead(1, 1),
  }

  (cpu_top_speed, disk_top_speed) =
    each((1, 101), (101, 99), (400, 1_200), (840, 1_369), (841, 1_368))
  plan = Plan {
    size: :nano,
    overdraft: each(false, true),
    cpu_budget_cents: 70,
    cpu_top_speed,
    disk_top_speed,
  }

  phases = [
    busy,
    Phase { ..busy, cpu: 7, disk: 3 },
    Phase { ..busy, plan: Plan { ..plan, size: :medium } },
    Phase { ..busy, plan: Plan { ..plan, cpu_top_speed: none, disk_top_speed: 300 } },
    Phase { ..busy, plan: Plan { ..plan, size: :micro } },
    busy,
  ]

  expect_agreement(plan, phases, closing: 0)
}

// Runs the phases, or stops at `until` if that comes first.
fn run_on(plan: Plan, phases: [Phase], until: Time? = none) -> (Ledger, History) {
  var ledger = Ledger(plan, first_second), past = History.new()
  for phase in phases {
    if ledger.until == until { break }
    whole = phase.interval(ledger.until)
    send(
      edit ledger,
      edit past,
      Interval { ..whole, end: min(whole.end, until else whole.end) },
      phase.cut,
    )
  }

  (ledger, past)
}

// Each size has to start at the first report, as its real run does.
fn expect_real_outcomes(plan: Plan, phases: [Phase], days: Days, overdraft: Bool?) {
  (ledger, past) = run_on(plan, phases)
  question = Question { days, overdraft: some(overdraft) }
  comparison = replay.compare_sizes("db", Database { name: "shop", ledger }, past, question)
  expect comparison.sizes.size == if phases.is_empty() { 0 } else { DatabaseSize.all.size }
  from = (comparison.from else return).to_parts().0
  full_speed = Plan { ..plan, cpu_top_speed: none, disk_top_speed: none }
  for outcome in comparison.sizes {
    tried = Plan { ..full_speed, size: outcome.size, overdraft: overdraft else plan.overdraft }
    (first, last) = (run_on(tried, phases, from).0.balances, run_on(tried, phases).0.balances)
    expect outcome.charged_cents == last.charged_cents - first.charged_cents
    for (shown, was, now) in [
      (outcome.cpu, first.cpu, last.cpu),
      (outcome.disk, first.disk, last.disk),
    ] {
      expect shown.slowed_seconds == now.slowed_seconds - was.slowed_seconds
      expect shown.unserved == now.unserved - was.unserved
      expect shown.credits_left == now.credits() and shown.overdraft_left == now.overdraft()
    }
  }
}

test "a replay shows what would really have happened on each size" (plan: Plan, phases: Phases) {
  expect_real_outcomes(plan, phases, days: 30, overdraft: none)
}

// These come to less than eight days.
type FewPhases = List<Phase> where it.size <= 9
type FewDays = Int where 1 <= it <= 3

test "a replay of the last few days shows what each size would really have gone through in them" (
  plan: Plan,
  phases: FewPhases,
  days: FewDays,
  overdraft: Bool,
) {
  expect_real_outcomes(plan, phases, days, overdraft)
}
