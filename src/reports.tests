// Compares the real accounting with the second-by-second model in model.tests.
import ./balances { Balances }
import ./meter { Meter }
import ./model { Model, ModelMeter }
import ./sizes { Plan }
import ./state { Database }
import ./workloads { Asked, Closing, Phase, Phases, Twins }

fn expect_same(real: Balances, model: Model) {
  expect real.plan == model.plan and real.charged_cents == model.charged_cents()
  expect (real.cpu.can_borrow(), real.disk.can_borrow()) == model.can_borrow()
  expect_same_meter(real.cpu, model.cpu)
  expect_same_meter(real.disk, model.disk)
}

fn expect_same_meter(meter: Meter, model: ModelMeter) {
  expect meter.starter == model.starter and meter.savings == model.savings
  expect meter.overdraft() == model.owed() and meter.charged == model.charged
  expect meter.charged_this_month == model.charged_this_month
  expect meter.unserved == model.unserved and meter.slowed_seconds == model.slowed_seconds
}

fn expect_agreement(first: Plan, phases: [Phase], closing: Closing?) {
  var twins = Twins(first)
  for i, phase in phases {
    interval = twins.ask_and_send(phase, closes: closing == phases.size - 1 - i)
    twins.model.run(interval.load, interval.end)
    expect twins.real.ledger.until == twins.model.until
    expect_same(twins.real.ledger.balances, twins.model)

    // A customer is shown their balances as if the changes that are waiting had been made.
    var shown = copy twins.model
    for choice in twins.model.waiting { shown.resize(choice.plan) }
    expect_same(twins.real.ledger.current(), shown)

    // The month's charges are found again, if they weren't counted as they were made.
    earlier = Database { name: "shop", ledger: ledger.saved_before_budgets(twins.real.ledger) }
    expect earlier.with_month_charges_counted("db", twins.real.past).ledger == twins.real.ledger
  }

  expect twins.real.past.charges.all().to_list().map(((key, charge)) => (key.1, charge))
    == twins.model.charges
}

test "balances and charges agree with a second-by-second model" (
  first: Plan,
  phases: Phases,
  closing: Closing?,
) {
  set_time_limit(120s)
  expect_agreement(first, phases, closing)
}

test "the model agrees when changes wait for late reports, and the closing finds a debt" {
  busy = Phase(hours: 9, cpu: 29, disk: 31, asked: :behind_the_reports(0))
  (nano, micro) = (Plan { size: :nano, overdraft: true }, Plan { size: :micro, overdraft: true })
  last_asked =
    each(Asked.behind_the_reports(30), :ahead(1, 1), :in_last_second, :just_before_midnight)
  phases = [
    Phase { ..busy, hours: 1, plan: micro, asked: :ahead(5, 1) },
    Phase { ..busy, hours: 1, plan: Plan { ..nano, overdraft: false }, asked: :ahead(6, 1) },
    Phase { ..busy, plan: nano, asked: :ahead(7, 1) },
    busy,
    Phase { ..busy, plan: each(none, some(micro)), asked: last_asked },
    busy,
  ]

  expect_agreement(nano, phases, closing: 1)
}

test "the model agrees when budgets run out, are changed, and start again with the month" {
  busy = Phase(hours: 19, cpu: 15, disk: 37, stops_at_midnight: each(false, true))
  plan = Plan { size: :nano, overdraft: true, cpu_budget_cents: 70, disk_budget_cents: 9 }
  phases = [
    busy,
    Phase { ..busy, hours: 3, cpu: 3, disk: 3 },
    Phase { ..busy, plan: Plan { ..plan, cpu_budget_cents: each(0, 60), disk_budget_cents: 30 } },
    busy,
    Phase { ..busy, plan: Plan { ..plan, disk_budget_cents: none } },
    Phase { ..busy, plan },
  ]

  expect_agreement(plan, phases, closing: 0)
}

test "the model agrees when top speeds are changed, and when a resize takes the baseline past them" {
  set_time_limit(120s)
  busy = Phase(hours: 9, cpu: 29, disk: 37)
  (cpu_top_speed, disk_top_speed) =
    each((1, 101), (101, 99), (400, 1_200), (840, 1_369), (841, 1_368))
  plan = Plan {
    size: :nano,
    overdraft: each(false, true),
    cpu_budget_cents: 70,
    cpu_top_speed,
    disk_top_speed,
  }

  phases = [
    busy,
    Phase { ..busy, cpu: 7, disk: 3 },
    Phase { ..busy, plan: Plan { ..plan, size: :medium } },
    Phase { ..busy, plan: Plan { ..plan, cpu_top_speed: none, disk_top_speed: 300 } },
    Phase { ..busy, plan: Plan { ..plan, size: :micro } },
    busy,
  ]

  expect_agreement(plan, phases, closing: 0)
}
