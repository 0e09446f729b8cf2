// Replays a database's history on every size, and recommends one.
import json { Json }
import time { Timestamp }
import server/http
import ./budgets
import ./calendar { Time, day }
import ./history { History }
import ./meter { Credits, Meter, Seconds, Speed }
import ./sizes { Budget, DatabaseSize, Plan }
import ./state { Database }
import ./trial { Allowance, MeterOutcome, Outcome, Trial }

// A replay reads every interval, so this limits the work that one request can ask for.
pub type Days = Int where 1 <= it <= 90
pub type SlowSeconds = Int where it >= 0

// Each size is run for at least this long before its outcome is counted. It then has savings and
// debts of its own, and not those of the size that the database was really on.
const lead_in = 7 * day

// Unless the customer gives a number, one second in this many may be slow.
const seconds_per_slow_second = 10_000

pub data Question {
  days: Days = 30,
  overdraft: Bool?? = none,  // The database's own setting, if it's left out or empty.
  allowed_slow_seconds: SlowSeconds? = none,
}

// An empty `allowed_slow_seconds` is refused, and not taken as left out.
pub Question is http.Query { null_is_none = false }

pub type Reason = cheapest_that_keeps_up | none_keeps_up | too_little_history

pub data Comparison {
  id: Text,
  name: Text,
  from: Timestamp? = none,
  until: Timestamp? = none,
  overdraft: Bool,
  cpu_budget_cents: Budget?,
  disk_budget_cents: Budget?,
  allowed_slow_seconds: SlowSeconds,
  current: DatabaseSize,
  recommended: DatabaseSize? = none,
  reason: Reason = :too_little_history,
  sizes: List<Outcome> = [],
}

pub Comparison is Json { writes_null = true }

spec fn is_best(chosen: Outcome, outcomes: [Outcome]) -> Bool {
  chosen.keeps_up and every other in outcomes {
    if other.keeps_up { chosen.long_run_cents <= other.long_run_cents }
  }
}

spec fn is_within(meter: MeterOutcome, answer: Comparison) -> Bool {
  meter.slowed_seconds <= answer.allowed_slow_seconds and (answer.overdraft or meter.shortfall == 0)
}

// Whether a balance needs no more of its monthly budget than the replay's share of 32 days.
spec fn is_affordable(meter: MeterOutcome, budget: Budget?, per_cent: Int, seconds: Int) -> Bool {
  cents = budget else return true
  max(meter.charged, meter.shortfall) * 2_764_800 <= cents * per_cent * seconds
}

// If a steady load's shortfall is affordable, the budget never throttles that load in any month, on
// a balance that starts with no debt or charges.
pub proof fn an_affordable_load_is_never_throttled(
  shown: MeterOutcome,
  seconds: Seconds,
  cents: Budget,
  per_cent: Credits,
  meter: Meter,
  load: Speed,
  start: Time,
) {
  require seconds > 0, shown.shortfall == meter.spending_rate(load) * seconds
  require meter.terms.budget is some(budget) and budget == cents * per_cent, meter.committed() == 0

  claim if is_affordable(shown, cents, per_cent, seconds) {
    budgets.first_unpaid(meter, load, start) is none
  }

  rate = meter.spending_rate(load)
  if is_affordable(shown, cents, per_cent, seconds) { prove 32 * rate * day <= cents * per_cent }
}

// A budget may have to pay for this long, since a month can have 31 days and inherit a day's debt.
const budget_period = 32 * day

// A short replay isn't given a whole month's budget to spend.
fn share_of(budget: Credits?, seconds: Seconds) -> Int? { (try budget) * seconds / budget_period }

pub fn compare_sizes(id: Str, database: Database, past: History, question: Question) -> Comparison {
  // A day of history is enough for a recommendation, and less isn't.
  spec reported = database.ledger.until - (database.ledger.since else database.ledger.until)
  claim (result.recommended is none) == (reported < day)

  // A size that falls behind, or costs more, is never recommended over one that keeps up.
  claim if result.recommended is some(size) and result.sizes.any(outcome => outcome.keeps_up) {
    result.sizes.any(chosen => chosen.size == size and is_best(chosen, result.sizes))
  }

  // It's of the latest whole days, so that each time of day counts as often as any other. With less
  // than a day of history, it's of all that there is.
  spec shown =
    (calendar.seconds_of(result.until) else 0) - (calendar.seconds_of(result.from) else 0)
  claim shown == if reported < day { reported } else { min(question.days, reported / day) * day }
  claim if reported != 0 { calendar.seconds_of(result.until) == database.ledger.until }

  // The allowance is the customer's own, or else a second for each whole 10,000 that are shown.
  claim result.allowed_slow_seconds == (question.allowed_slow_seconds else shown / 10_000)

  // Once the first report is over a month and a week before those days, no size is helped by
  // credits that it couldn't earn again.
  claim if reported - shown > 38 * day {
    every outcome in result.sizes {
      outcome.cpu.credits_left <= outcome.size.cpu_baseline * 86_400
        and outcome.disk.credits_left <= outcome.size.disk_baseline * 21_600
    }
  }

  spec latest = database.ledger.chosen_plan()
  claim result.cpu_budget_cents == latest.cpu_budget_cents
  claim result.disk_budget_cents == latest.disk_budget_cents

  // Each size is judged by the allowance that's shown, which doesn't excuse a shortfall, and with
  // an overdraft by the budgets too.
  claim every outcome in result.sizes {
    outcome.keeps_up
      == (is_within(outcome.cpu, result)
        and is_within(outcome.disk, result)
        and if result.overdraft {
          is_affordable(outcome.cpu, result.cpu_budget_cents, sizes.cpu_credits_per_cent, shown)
            and is_affordable(
              outcome.disk, result.disk_budget_cents, sizes.disk_credits_per_cent, shown,
            )
        })
  }

  ledger = database.ledger
  plan = ledger.current().plan
  overdraft = if question.overdraft is some(some(asked)) { asked } else { plan.overdraft }
  var answer = Comparison {
    id,
    name: database.name,
    overdraft,
    cpu_budget_cents: plan.cpu_budget_cents,
    disk_budget_cents: plan.disk_budget_cents,
    allowed_slow_seconds: question.allowed_slow_seconds else 0,
    current: plan.size,
  }

  since = ledger.since else return answer
  if since == ledger.until { return answer }

  whole_days = min(question.days, (ledger.until - since) / day)
  from = if whole_days > 0 { ledger.until - whole_days * day } else { since }

  // What a budget still allows at `from` depends on all of that month's charges.
  has_budget =
    overdraft and (plan.cpu_budget_cents is not none or plan.disk_budget_cents is not none)
  settled_by = if has_budget { calendar.month_start(from) } else { calendar.day_start(from) }
  start = max(since, settled_by - lead_in)

  // Starter credits come once, so any that are left over would make a size look big enough.
  real = past.opening(id, start)
  opening = if start == since { real } else { real.without_starter() }
  var trials = DatabaseSize.all.map(size => Trial(opening, Plan { ..plan, size, overdraft }))
  past.each_interval(id, start, from, interval => {
    invariant every tried in trials { tried.plan().overdraft == overdraft }
    invariant every tried in trials { start == since or tried.starter() == 0 }

    for edit each_size in trials { each_size.run(interval) }
  })

  for edit each_size in trials { each_size.count_from_here() }
  past.each_interval(id, from, ledger.until, interval => {
    invariant every tried in trials { tried.plan().overdraft == overdraft }
    invariant every tried in trials { start == since or tried.starter() == 0 }

    for edit each_size in trials { each_size.run(interval) }
  })

  answer.from = calendar.timestamp(from)
  answer.until = calendar.timestamp(ledger.until)
  seconds = ledger.until - from
  answer.allowed_slow_seconds = question.allowed_slow_seconds else seconds / seconds_per_slow_second
  var allowed = Allowance { slow_seconds: answer.allowed_slow_seconds }
  if overdraft {
    allowed.cpu_credits = share_of(plan.cpu_terms().budget, seconds)
    allowed.disk_credits = share_of(plan.disk_terms().budget, seconds)
  }

  answer.sizes = trials.map(tried => tried.outcome(allowed))

  // Less than a day may have missed the busy hours.
  if seconds < day { return answer }

  if trial.cheapest_that_keeps_up(answer.sizes) is some(best) {
    answer.recommended = best.size
    answer.reason = :cheapest_that_keeps_up
  } else {
    answer.recommended = DatabaseSize.all.last()
    answer.reason = :none_keeps_up
  }

  answer
}
