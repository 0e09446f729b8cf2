import ./calendar { day }

const hour = 3_600
const idle = Load { cpu: 0, disk: 0 }
const baseline = Load { cpu: 100, disk: 100 }
const flat_out = Load { cpu: 1_000, disk: 1_000 }

fn nano(start: Time, overdraft: Bool = true) -> Ledger {
  Ledger(Plan { size: :nano, overdraft }, start)
}

fn Ledger.run(edit self, load: Load, end: Time) {
  while @until < end { self = @after_step(load, end) }
}

test "an overdraft is charged at the end of the day after it was borrowed" {
  var ledger = nano(23 * hour)
  ledger.run(flat_out, day)
  expect ledger.balances.cpu.overdraft() == 1_440_000
  expect ledger.balances.disk.overdraft() == 2_240_000

  ledger.run(baseline, 2 * day - 1)
  expect ledger.balances.charged_cents == 0

  ledger.run(baseline, 2 * day)
  expect ledger.balances.charged_cents == 6 + 11 and ledger.balances.cpu.overdraft() == 0

  ledger.run(baseline, 9 * day)
  expect ledger.balances.charged_cents == 6 + 11
}

test "an overdraft that's earned back in its last second costs nothing" {
  var ledger = nano(23 * hour)
  ledger.run(flat_out, day)
  ledger.run(baseline, 2 * day - 22_400)
  ledger.run(idle, 2 * day)
  expect ledger.balances.cpu.charged == 0 and ledger.balances.disk.charged == 0
}

test "earnings repay yesterday's debt before today's" {
  var ledger = nano(23 * hour)
  ledger.run(flat_out, day + hour)
  ledger.run(idle, day + 2 * hour)
  expect ledger.balances.cpu.due_tonight == 1_440_000 - 360_000
  expect ledger.balances.cpu.due_tomorrow == 3_240_000
}

test "with no overdraft, nothing is ever charged" {
  var ledger = nano(0, overdraft: false)
  ledger.run(flat_out, 30 * day)
  expect ledger.balances.cpu.charged == 0 and ledger.balances.charged_cents == 0
}

type Gap = Int where 1 <= it <= 200_000

test "splitting a report anywhere changes nothing" (plan: Plan, load: Load, gaps: List<Gap>) {
  var split = Ledger(plan, 1_000), whole = Ledger(plan, 1_000)
  for gap in gaps { split.run(load, split.until + gap) }
  whole.run(load, split.until)
  expect split == whole
}
