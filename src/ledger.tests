import ./calendar { day }
import ./meter { Terms }

const hour = 3_600
const idle = Load { cpu: 0, disk: 0 }
const baseline = Load { cpu: 100, disk: 100 }
const flat_out = Load { cpu: 1_000, disk: 1_000 }

fn nano(start: Time, overdraft: Bool = true) -> Ledger {
  Ledger(Plan { size: :nano, overdraft }, start)
}

fn Ledger.run(edit self, load: Load, end: Time) {
  while @until < end and not @is_closed() { self = @after_step(load, end) }
}

test "an overdraft is charged at the end of the day after it was borrowed" {
  var ledger = nano(23 * hour)
  ledger.run(flat_out, day)
  expect ledger.balances.cpu.overdraft() == 1_440_000
  expect ledger.balances.disk.overdraft() == 2_240_000

  ledger.run(baseline, 2 * day - 1)
  expect ledger.balances.charged_cents == 0

  ledger.run(baseline, 2 * day)
  expect ledger.balances.charged_cents == 6 + 11 and ledger.balances.cpu.overdraft() == 0

  ledger.run(baseline, 9 * day)
  expect ledger.balances.charged_cents == 6 + 11
}

test "an overdraft that's earned back in its last second costs nothing" {
  var ledger = nano(23 * hour)
  ledger.run(flat_out, day)
  ledger.run(baseline, 2 * day - 22_400)
  ledger.run(idle, 2 * day)
  expect ledger.balances.cpu.charged == 0 and ledger.balances.disk.charged == 0
}

test "earnings repay yesterday's debt before today's" {
  var ledger = nano(23 * hour)
  ledger.run(flat_out, day + hour)
  ledger.run(idle, day + 2 * hour)
  expect ledger.balances.cpu.due_tonight == 1_440_000 - 360_000
  expect ledger.balances.cpu.due_tomorrow == 3_240_000
}

test "with no overdraft, nothing is ever charged" {
  var ledger = nano(0, overdraft: false)
  ledger.run(flat_out, 30 * day)
  expect ledger.balances.cpu.charged == 0 and ledger.balances.charged_cents == 0
}

test "a change of plan applies from the second after it's made, however late the reports are" {
  var ledger = nano(0)
  ledger.change_plan(Plan { size: :micro, overdraft: true }, now: 99)
  ledger.run(idle, 150)
  expect ledger.balances.cpu.savings == 100 * 100 + 50 * 200
}

test "a smaller size keeps only the savings that fit, and no size brings new starter credits" {
  var ledger = Ledger(Plan { size: :large, overdraft: false }, 0)
  ledger.run(Load { cpu: 1_700, disk: 0 }, 10)
  ledger.change_plan(Plan { size: :nano, overdraft: false }, now: day)
  ledger.run(idle, day + 1)
  expect ledger.balances.cpu.savings == 8_640_000 and ledger.balances.cpu.starter == 1_799_000
}

test "turning the overdraft off stops the borrowing, and the debt still falls due" {
  var ledger = nano(0)
  ledger.change_plan(Plan { size: :nano, overdraft: false }, now: hour - 1)
  ledger.run(flat_out, 3 * day)
  expect ledger.balances.cpu.charged == 1_440_000 and ledger.balances.cpu.overdraft() == 0
}

test "closing charges what's still owed, and later load is ignored" {
  var ledger = nano(0)
  ledger.close(now: hour - 1)
  ledger.run(flat_out, day)
  expect ledger.until == hour and ledger.balances.charged_cents == 6 + 11
}

test "closing again on a clock that's behind the reports closes a second after them, and only once" {
  var ledger = nano(0)
  ledger.close(now: day)
  ledger.run(flat_out, hour - 1)
  ledger.close(now: 0)
  ledger.run(flat_out, day)
  expect ledger.until == hour and ledger.balances.charged_cents == 6 + 11

  closed = ledger
  ledger.close(now: 0)
  expect ledger == closed
}

test "a closing at midnight is one charge, so it drops a part of a cent only once" {
  // Each day borrows a cent and a half of each kind.
  var ledger = nano(day - 5_000)
  ledger.close(now: 2 * day - 1)
  ledger.run(Load { cpu: 532, disk: 360 }, day)
  ledger.run(Load { cpu: 460, disk: 400 }, day + 1_000)
  ledger.run(baseline, 3 * day)
  expect ledger.balances.cpu.charged == 720_000 and ledger.balances.disk.charged == 600_000
  expect ledger.balances.charged_cents == 3 + 3
}

test "a charge at the midnight that ends a month isn't counted in the next, even a closing's" {
  february = 31 * day
  var ledger = nano(february - 3 * day)
  if each(false, true) { ledger.close(now: february - 1) }
  ledger.run(flat_out, february - 1)
  expect ledger.balances.cpu.charged_this_month == 900 * day - 1_800_000

  ledger.run(flat_out, february)
  expect ledger.balances.cpu.charged_this_month == 0
  expect ledger.balances.disk.charged_this_month == 0

  ledger.run(flat_out, february + day)
  expect ledger.balances.cpu.charged_this_month == if ledger.is_closed() { 0 } else { 900 * day }
}

test "the first report starts on the plan that was chosen by then" {
  var ledger = nano(0)
  ledger.change_plan(Plan { size: :micro, overdraft: true }, now: 10)
  ledger.change_plan(Plan { size: :small, overdraft: true }, now: 19)
  ledger.change_plan(Plan { size: :large, overdraft: true }, now: 20)
  ledger.begin(20)
  expect ledger.balances.plan.size == :small and ledger.current().plan.size == :large
}

test "a clock that's set back changes no reported time, and the last choice wins" {
  var ledger = nano(500)
  ledger.change_plan(Plan { size: :micro, overdraft: true }, now: 600)
  ledger.change_plan(Plan { size: :small, overdraft: true }, now: 10)
  ledger.run(idle, 602)
  expect ledger.balances.cpu.savings == 100 + 101 * 400
}

type Gap = Int where 1 <= it <= 200_000

test "splitting a report anywhere changes nothing" (
  plan: Plan,
  load: Load,
  changes: List<(Gap, Plan)>,
  closing: Gap?,
  gaps: List<Gap>,
) {
  var split = Ledger(plan, 0)
  for (at, chosen) in changes.sorted_by(change => change.0) { split.change_plan(chosen, at) }
  if closing is some(at) { split.close(at) }

  var whole = copy split, end = 0
  for gap in gaps {
    end += gap
    split.run(load, end)
  }

  whole.run(load, end)
  expect split == whole
}

// Expects the processor to be throttled from just when it's told, or else not for 15 years, which
// is longer than any credits last.
fn Ledger.expect_throttling_on_time(self, cpu: Speed) {
  told = @throttle_at(@balances.cpu, cpu)
  end = told else @until + 15 * 365 * day
  (load, too_fast) = (Load { cpu, disk: 0 }, max(cpu - @balances.cpu.terms.ceiling(), 0))
  var ledger = copy self
  ledger.run(load, end)
  expect ledger.balances.cpu.unserved - @balances.cpu.unserved == too_fast * (end - @until)
  expect ledger.throttle_at(ledger.balances.cpu, cpu) == told
  if told is none { return }

  next = ledger.after_step(load, end + 1)
  expect next.balances.cpu.unserved - ledger.balances.cpu.unserved > too_fast
}

type Month = Int where 1 <= it <= 36
type HoursLeft = Int where 1 <= it <= 72
type AnyExcess = Int where 0 <= it <= 1_000
type TenthsShort = Int where 0 <= it <= 400

test "a steady load is throttled just when it's told, whatever went before" (
  month: Month,
  hours_left: HoursLeft,
  earlier: (Gap, Speed),
  excess: AnyExcess,
  budget: TenthsShort,
) {
  // The budget would pay for about a month of this load, more or less.
  cents = min(excess, 900) * (400 - budget) * (day / 10) / 240_000
  now = calendar.month_start(month * 31 * day) - hours_left * hour + 7
  var ledger = nano(0)
  ledger.begin(now - earlier.0)
  ledger.change_plan(Plan { size: :nano, overdraft: true, cpu_budget_cents: cents }, now - 1)
  ledger.run(Load { cpu: earlier.1, disk: 0 }, now)
  ledger.expect_throttling_on_time(100 + excess)
}

test "a load that's held to a top speed is throttled to its baseline just when it's told" {
  var ledger = Ledger(
    Plan {
      size: :nano,
      overdraft: each(false, true),
      cpu_budget_cents: each(100, 280),
      cpu_top_speed: each(50, 101, 125, 400),
    },
    0,
  )
  ledger.begin(45 * day)
  ledger.expect_throttling_on_time(each(125, 5_000))
}

test "a budget that's near a month's load is used up in the first month that's too long for it" {
  // At this load, a day costs 9 cents. February 1972 has 29 days.
  cents = each(29, 30, 31, 32, 33) * 9 + each(-1, 0)
  end = each(31, 59, 181, 365 + 365 + 31) * day
  var ledger = Ledger(Plan { size: :nano, overdraft: true, cpu_budget_cents: cents }, 0)
  ledger.begin(end - each(hour, 2 * hour, day + hour))
  ledger.run(Load { cpu: each(100, 1_000), disk: 0 }, ledger.until + hour)
  ledger.expect_throttling_on_time(125)
}

test "savings that last for years are followed by the budget of the month that they run out in" {
  cents = each(0, 5, 11, 12)
  var ledger = Ledger(Plan { size: :xlarge, overdraft: true, cpu_budget_cents: cents }, 0)
  ledger.begin(0)
  ledger.run(idle, day)
  ledger.expect_throttling_on_time(3_201)
}

// The ledger as it would be read if it had been saved before there were budgets.
pub fn saved_before_budgets(ledger: Ledger) -> Ledger {
  Ledger { ..ledger.with_month_charges(0, 0), knows_month_charges: false }
}

// The ledger with another closing time, even one that `close` would never give it.
pub fn closing_at(ledger: Ledger, at: Time) -> Ledger { Ledger { ..ledger, closes_at: at } }

// A nano that was registered when the list of sizes gave it half of today's speeds.
pub fn earlier_nano() -> Ledger {
  terms = Terms { baseline: 50, peak: 500, cap: 7_000, may_borrow: false }
  Ledger { balances: balances.on_earlier_terms(terms), until: 0 }
}

test "a database keeps the terms that it was given until its plan changes" {
  var ledger = earlier_nano()
  ledger.change_plan(Plan { size: :nano, overdraft: false }, now: 0)
  ledger.run(idle, 2 * day)
  expect ledger.current().cpu.terms.baseline == 50 and ledger.current().disk.savings == 7_000

  ledger.change_plan(Plan { size: :nano, overdraft: true }, now: 2 * day)
  ledger.run(idle, 2 * day + 11)
  expect ledger.balances.cpu.terms.peak == 1_000 and ledger.balances.disk.savings == 8_000
}
