// Compares the real accounting with a slow model, which goes a second at a time and remembers the
// deadline of each loan. The model is written from the rules, and calls none of the real code.
import ./meter { Meter }
import ./replay { Question }
import ./sizes { DatabaseSize, Plan }
import ./state { Database }

data Loan { due: Int, credits: Int }

data Model {
  starter: Int,
  savings: Int = 0,
  loans: List<Loan> = [],
  charged: Int = 0,
  unserved: Int = 0,
  slowed_seconds: Int = 0,
}

// One second, which starts at `now`.
fn Model.tick(
  edit self,
  now: Int,
  load: Int,
  baseline: Int,
  peak: Int,
  cap: Int,
  may_borrow: Bool,
) {
  served = min(load, if may_borrow { peak } else { min(peak, baseline + @starter + @savings) })
  @unserved += load - served
  if served < load { @slowed_seconds += 1 }

  var spare = baseline - served
  if spare >= 0 {
    for edit loan in @loans { spare -= withdraw(edit loan.credits, spare) }
    @savings = min(@savings + spare, cap)
  } else {
    spare += withdraw(edit @starter, -spare)
    spare += withdraw(edit @savings, -spare)
    due = (now / 86_400 + 2) * 86_400
    if @loans.last()?.due != due { @loans.push(Loan { due, credits: 0 }) }
    @loans[@loans.size - 1].credits -= spare
  }

  if @loans.first()?.due == now + 1 { @charged += @loans.remove(0).credits }
}

fn withdraw(edit pot: Int, wanted: Int) -> Int {
  taken = min(pot, wanted)
  pot -= taken
  taken
}

fn expect_same(meter: Meter, model: Model) {
  expect meter.starter == model.starter and meter.savings == model.savings
  expect meter.overdraft() == model.loans.sum(loan => loan.credits)
  expect meter.charged == model.charged
  expect meter.unserved == model.unserved and meter.slowed_seconds == model.slowed_seconds
}

type Hours = Int where 0 <= it <= 20
type Extra = Int where 1 <= it <= 3_600
type Level = Int where 0 <= it <= 120

// A steady load, which is reported in two parts, and may begin with a change of plan.
data Phase { hours: Hours, extra: Extra, cpu: Level, disk: Level, cut: Extra, plan: Plan? }
type Phases = List<Phase> where it.size <= 10

fn Phase.seconds(self) -> Int { @hours * 3_600 + @extra }

// From idle to above every peak, and mostly near the small sizes' baselines.
fn Phase.load(self) -> Load { Load { cpu: @cpu * @cpu, disk: @disk * @disk } }

// Sends the first part, then all of it, and then the first part again.
fn Phase.send(self, edit ledger: Ledger, edit past: History) {
  whole = Interval { start: ledger.until, end: ledger.until + @seconds(), load: @load() }
  part = Interval { ..whole, end: min(whole.start + @cut, whole.end) }
  for interval in [part, whole, part] { apply(edit ledger, edit past, "db", interval) }
}

const first_second = 80_000

test "balances and charges agree with a second-by-second model" (first: Plan, phases: Phases) {
  set_time_limit(120s)
  var ledger = Ledger(first, first_second), past = History.new(), plan = first
  var cpu = Model { starter: 1_800_000 }, disk = Model { starter: 1_000_000 }
  for phase in phases {
    start = ledger.until
    if phase.plan is some(chosen) { ledger.change_plan(chosen, now: start) }
    phase.send(edit ledger, edit past)

    (load, end) = (phase.load(), start + phase.seconds())
    for now in start..end {
      Plan { size, overdraft } = plan
      cpu.tick(
        now,
        load.cpu,
        size.cpu_baseline,
        size.cpu_peak,
        size.cpu_baseline * 86_400,
        overdraft,
      )
      disk.tick(
        now,
        load.disk,
        size.disk_baseline,
        size.disk_peak,
        size.disk_baseline * 21_600,
        overdraft,
      )
      if now == start {
        plan = phase.plan else plan
        cpu.savings = min(cpu.savings, plan.size.cpu_baseline * 86_400)
        disk.savings = min(disk.savings, plan.size.disk_baseline * 21_600)
      }
    }

    expect_same(ledger.balances.cpu, cpu)
    expect_same(ledger.balances.disk, disk)
  }

  charges = past.charges.all().values()
  expect charges.sum(charge => charge.cpu_credits) == cpu.charged
  expect charges.sum(charge => charge.disk_credits) == disk.charged
  for charge in charges {
    expect charge.cents == charge.cpu_credits / 240_000 + charge.disk_credits / 200_000
  }
}

fn run_on(plan: Plan, phases: [Phase]) -> (Ledger, History) {
  var ledger = Ledger(plan, first_second), past = History.new()
  for phase in phases { phase.send(edit ledger, edit past) }
  (ledger, past)
}

test "a replay shows what would really have happened on each size" (plan: Plan, phases: Phases) {
  (ledger, past) = run_on(plan, phases)
  comparison = replay.compare_sizes("db", Database { name: "shop", ledger }, past, Question {})
  expect comparison.sizes.size == if phases.is_empty() { 0 } else { DatabaseSize.all.size }
  for outcome in comparison.sizes {
    real = run_on(Plan { ..plan, size: outcome.size }, phases).0.balances
    expect outcome.charged_cents == real.charged_cents
    for (shown, meter) in [(outcome.cpu, real.cpu), (outcome.disk, real.disk)] {
      expect shown.slowed_seconds == meter.slowed_seconds and shown.unserved == meter.unserved
      expect shown.credits_left == meter.credits() and shown.overdraft_left == meter.overdraft()
    }
  }
}
