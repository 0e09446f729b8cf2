// The terms that a replay's claims use, and a proof about budgets. Nothing here is ever run, and
// its numbers come from the rules, and not from the code that they check.
part of replay

// The furthest before `from` that a size can start: the longest month, and the week before that.
const longest_lead_in = (31 + 7) * day

// Savings hold up to a day of processor earnings, and six hours of disk earnings.
spec fn is_within_caps(outcome: Outcome) -> Bool {
  outcome.cpu.credits_left <= outcome.size.cpu_baseline * day
    and outcome.disk.credits_left <= outcome.size.disk_baseline * (6 * 3_600)
}

spec fn is_best(chosen: Outcome, outcomes: [Outcome]) -> Bool {
  chosen.keeps_up and every other in outcomes {
    if other.keeps_up { chosen.long_run_cents <= other.long_run_cents }
  }
}

spec fn is_within(meter: MeterOutcome, answer: Comparison) -> Bool {
  meter.slowed_seconds <= answer.allowed_slow_seconds and (answer.overdraft or meter.shortfall == 0)
}

// Whether a balance needs no more of its monthly budget than the replay's share of 32 days.
spec fn is_affordable(meter: MeterOutcome, budget: Budget?, per_cent: Int, seconds: Int) -> Bool {
  cents = budget else return true
  max(meter.charged, meter.shortfall) * (32 * day) <= cents * per_cent * seconds
}

// If a steady load's shortfall is affordable, the budget never throttles that load in any month, on
// a balance that starts with no debt or charges.
pub proof fn an_affordable_load_is_never_throttled(
  shown: MeterOutcome,
  seconds: Seconds,
  cents: Budget,
  per_cent: Credits,
  meter: Meter,
  load: Speed,
  start: Time,
) {
  require seconds > 0, shown.shortfall == meter.spending_rate(load) * seconds
  require meter.terms.budget is some(budget) and budget == cents * per_cent, meter.committed() == 0

  claim if is_affordable(shown, cents, per_cent, seconds) {
    budgets.first_unpaid(meter, load, start) is none
  }

  rate = meter.spending_rate(load)
  if is_affordable(shown, cents, per_cent, seconds) { prove 32 * rate * day <= cents * per_cent }
}
