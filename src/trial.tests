import ./balances { Load }
import ./calendar { day }

// Tries each size on some days that each begin with `busy` seconds at `cpu`, and are then idle.
fn outcomes(overdraft: Bool, days: Int, busy: Int, cpu: Int, allowed: Int = 0) -> List<Outcome> {
  DatabaseSize.all.map(size => {
    var trial = Trial(Balances(Plan { size: :small, overdraft }), Plan { size, overdraft })
    for start in 0..days * day by day {
      trial.run(Interval { start, end: start + busy, load: Load { cpu, disk: 0 } })
      if busy < day {
        trial.run(Interval {
          start: start + busy,
          end: start + day,
          load: Load { cpu: 0, disk: 0 },
        })
      }
    }

    trial.outcome(allowed)
  })
}

fn choice(tried: [Outcome]) -> DatabaseSize? { cheapest_that_keeps_up(tried)?.size }

test "a short daily burst needs only the smallest size" {
  expect choice(outcomes(overdraft: false, days: 7, busy: 1_800, cpu: 1_000)) == :nano
}

test "a size that only keeps up on its starter credits isn't chosen" {
  tried = outcomes(overdraft: false, days: 2, busy: day, cpu: 105)
  expect tried[0].cpu.slowed_seconds == 0 and tried[0].cpu.shortfall == 5 * 2 * day
  expect choice(tried) == :micro
}

test "an overdraft is chosen only while it's cheaper than the next size" {
  expect choice(outcomes(overdraft: true, days: 10, busy: day, cpu: 160)) == :nano
  expect choice(outcomes(overdraft: true, days: 10, busy: day, cpu: 170)) == :micro
}

test "a shortfall is priced before it has fallen due" {
  tried = outcomes(overdraft: true, days: 1, busy: day, cpu: 200)
  expect tried[0].charged_cents == 0 and tried[0].long_run_cents == 24 + 36
  expect choice(tried) == :micro
}

test "a spike above a size's peak rules it out, unless some slow seconds are allowed" {
  expect choice(outcomes(overdraft: true, days: 2, busy: 5, cpu: 3_000)) == :medium
  expect choice(outcomes(overdraft: true, days: 2, busy: 5, cpu: 3_000, allowed: 9)) == :medium
  expect choice(outcomes(overdraft: true, days: 2, busy: 5, cpu: 3_000, allowed: 10)) == :nano
  expect choice(outcomes(overdraft: true, days: 2, busy: 5, cpu: 9_000)) is none
}
