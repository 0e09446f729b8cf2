import ./balances { Load }
import ./calendar { day }
import ./workloads { daily_job }

// Tries each size on some days that each begin with `busy` seconds at `cpu` and `disk`, and are
// then idle.
fn outcomes(
  overdraft: Bool,
  days: Int,
  busy: Int,
  cpu: Int = 0,
  disk: Int = 0,
  allowed: Int = 0,
) -> List<Outcome> {
  routine = daily_job(busy, Load { cpu, disk }, otherwise: Load { cpu: 0, disk: 0 })
  DatabaseSize.all.map(size => {
    var trial = Trial(Balances(Plan { size: :small, overdraft }), Plan { size, overdraft })
    for interval in routine.intervals(0, days * day) { trial.run(interval) }
    trial.outcome(Allowance { slow_seconds: allowed })
  })
}

fn choice(tried: [Outcome]) -> DatabaseSize? { cheapest_that_keeps_up(tried)?.size }

test "a short daily burst needs only the smallest size" {
  expect choice(outcomes(overdraft: false, days: 7, busy: 1_800, cpu: 1_000)) == :nano
}

test "a size that only keeps up on its starter credits isn't chosen" {
  tried = outcomes(overdraft: false, days: 2, busy: day, cpu: 105)
  expect tried[0].cpu.slowed_seconds == 0 and tried[0].cpu.shortfall == 5 * 2 * day
  expect choice(tried) == :micro
}

test "an overdraft is chosen only while it's cheaper than the next size" {
  expect choice(outcomes(overdraft: true, days: 10, busy: day, cpu: 160)) == :nano
  expect choice(outcomes(overdraft: true, days: 10, busy: day, cpu: 170)) == :micro
}

test "a shortfall is priced before it has fallen due" {
  tried = outcomes(overdraft: true, days: 1, busy: day, cpu: 200)
  expect tried[0].charged_cents == 0 and tried[0].long_run_cents == 24 + 36
  expect choice(tried) == :micro
}

test "a spike above a size's peak rules it out, unless some slow seconds are allowed" {
  expect choice(outcomes(overdraft: true, days: 2, busy: 5, cpu: 3_000)) == :medium
  expect choice(outcomes(overdraft: true, days: 2, busy: 5, cpu: 3_000, allowed: 9)) == :medium
  expect choice(outcomes(overdraft: true, days: 2, busy: 5, cpu: 3_000, allowed: 10)) == :nano
  expect choice(outcomes(overdraft: true, days: 2, busy: 5, cpu: 9_000)) is none
}

test "a disk that only keeps up on its starter credits rules a size out" {
  tried = outcomes(overdraft: false, days: 2, busy: day, disk: 105)
  expect tried[0].disk.slowed_seconds == 0 and tried[0].disk.shortfall == 5 * 2 * day
  expect tried[0].cpu.shortfall == 0 and choice(tried) == :micro
  expect choice(outcomes(overdraft: false, days: 2, busy: day, disk: 100)) == :nano
}

test "a disk's shortfall is priced at the disk's rate, and adds to the processor's" {
  tried = outcomes(overdraft: true, days: 1, busy: day, disk: 200)
  expect tried[0].charged_cents == 0 and tried[0].long_run_cents == 24 + 43
  expect choice(tried) == :micro

  both = outcomes(overdraft: true, days: 1, busy: day, cpu: 200, disk: 200)
  expect both[0].long_run_cents == 24 + 36 + 43
}

test "a disk's overdraft is chosen while it costs no more than the next size" {
  tied = outcomes(overdraft: true, days: 1, busy: day, disk: 157)
  expect tied[0].long_run_cents == 48 and tied[1].long_run_cents == 48 and choice(tied) == :nano
  expect choice(outcomes(overdraft: true, days: 1, busy: day, disk: 158)) == :micro
}

test "a disk that's throttled in a daily burst rules a size out, though its baseline covers the average" {
  tried = outcomes(overdraft: false, days: 2, busy: 4_000, disk: 1_000)
  expect tried[0].disk.shortfall == 0 and tried[0].disk.slowed_seconds == 2_889 + 1_600
  expect not tried[0].keeps_up and choice(tried) == :medium
}

test "a disk's spike above the peak rules a size out, and adds no shortfall" {
  tried = outcomes(overdraft: true, days: 1, busy: 5, disk: 10_000_000, allowed: 5)
  expect tried[0].disk.shortfall == 0 and choice(tried) == :nano
  expect choice(outcomes(overdraft: true, days: 1, busy: 5, disk: 3_001, allowed: 4)) == :medium
}
