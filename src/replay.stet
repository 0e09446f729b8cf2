// Replays a database's history on every size, and recommends one.
part replay_proofs

import json { Json }
import time { Timestamp }
import server/http
import ./budgets
import ./calendar { Time, day }
import ./history { History }
import ./ledger { Ledger }
import ./meter { Credits, Meter, Seconds, Speed }
import ./sizes { Budget, DatabaseSize, Plan }
import ./state { Database }
import ./trial { Allowance, MeterOutcome, Outcome, Trial }

// A replay reads every interval, so this limits the work that one request can ask for.
pub type Days = Int where 1 <= it <= 90
pub type SlowSeconds = Int where it >= 0

// Each size is run for at least this long before its outcome is counted. It then has savings and
// debts of its own, and not those of the size that the database was really on.
const lead_in = 7 * day

// Unless the customer gives a number, one second in this many may be slow.
const seconds_per_slow_second = 10_000

// A budget may have to pay for this long, since a month can have 31 days and inherit a day's debt.
const budget_period = 32 * day

pub data Question {
  days: Days = 30,
  overdraft: Bool?? = none,  // The database's own setting, if it's left out or empty.
  allowed_slow_seconds: SlowSeconds? = none,
}

// An empty `allowed_slow_seconds` is refused, and not taken as left out.
pub Question is http.Query { null_is_none = false }

pub type Reason = cheapest_that_keeps_up | none_keeps_up | too_little_history

pub data Comparison {
  id: Text,
  name: Text,
  from: Timestamp?,
  until: Timestamp?,
  overdraft: Bool,
  cpu_budget_cents: Budget?,
  disk_budget_cents: Budget?,
  allowed_slow_seconds: SlowSeconds,
  current: DatabaseSize,
  recommended: DatabaseSize?,
  reason: Reason,
  sizes: List<Outcome>,
}

pub Comparison is Json { writes_null = true }

pub fn compare_sizes(id: Str, database: Database, past: History, question: Question) -> Comparison {
  // A day of history is enough for a recommendation, and less isn't.
  spec reported = database.ledger.until - (database.ledger.since else database.ledger.until)
  claim (result.recommended is none) == (reported < day)

  // A size that falls behind, or costs more, is never recommended over one that keeps up.
  claim if result.recommended is some(size) and result.sizes.any(outcome => outcome.keeps_up) {
    result.sizes.any(chosen => chosen.size == size and is_best(chosen, result.sizes))
  }

  // It's of the latest whole days, so that each time of day counts as often as any other. With less
  // than a day of history, it's of all that there is.
  spec shown =
    (calendar.seconds_of(result.until) else 0) - (calendar.seconds_of(result.from) else 0)
  claim shown == if reported < day { reported } else { min(question.days, reported / day) * day }
  claim if reported != 0 { calendar.seconds_of(result.until) == database.ledger.until }

  // The allowance is the customer's own, or else a second for each whole 10,000 that are shown.
  claim result.allowed_slow_seconds == (question.allowed_slow_seconds else shown / 10_000)

  // Once the first report is further back than any size starts, no size is helped by credits that
  // it couldn't earn again.
  claim if reported - shown > longest_lead_in {
    every outcome in result.sizes { is_within_caps(outcome) }
  }

  spec latest = database.ledger.chosen_plan()
  claim result.cpu_budget_cents == latest.cpu_budget_cents
  claim result.disk_budget_cents == latest.disk_budget_cents

  // Each size is judged by the allowance that's shown, which doesn't excuse a shortfall, and with
  // an overdraft by the budgets too.
  claim every outcome in result.sizes {
    outcome.keeps_up
      == (is_within(outcome.cpu, result)
        and is_within(outcome.disk, result)
        and if result.overdraft {
          is_affordable(outcome.cpu, result.cpu_budget_cents, sizes.cpu_credits_per_cent, shown)
            and is_affordable(
              outcome.disk, result.disk_budget_cents, sizes.disk_credits_per_cent, shown,
            )
        })
  }

  chosen = database.ledger.current().plan
  plan = Plan { ..chosen, overdraft: (question.overdraft else none) else chosen.overdraft }
  period = latest_days(database.ledger, question.days)
  seconds = period?.seconds() else 0
  allowed = allowance(plan, seconds, question.allowed_slow_seconds)
  trials = if period is some(replayed) { try_each_size(id, past, plan, replayed) } else { [] }
  outcomes = trials.map(tried => tried.outcome(allowed))
  (recommended, reason) = recommendation(outcomes, seconds)
  Comparison {
    id,
    name: database.name,
    from: period.map(replayed => calendar.timestamp(replayed.from)),
    until: period.map(replayed => calendar.timestamp(replayed.until)),
    overdraft: plan.overdraft,
    cpu_budget_cents: plan.cpu_budget_cents,
    disk_budget_cents: plan.disk_budget_cents,
    allowed_slow_seconds: allowed.slow_seconds,
    current: plan.size,
    recommended,
    reason,
    sizes: outcomes,
  }
}

// The time that a replay counts, and when the history that it's part of begins.
data Period { first_report: Time, from: Time, until: Time }

fn Period.seconds(self) -> Seconds { @until - @from }

// Up to `days` whole days, or all that there is of the first. Returns none if there's no history.
fn latest_days(ledger: Ledger, days: Days) -> Period? {
  (first_report, until) = (try ledger.since, ledger.until)
  if first_report == until { return none }

  whole_days = min(days, (until - first_report) / day)
  from = if whole_days > 0 { until - whole_days * day } else { first_report }
  Period { first_report, from, until }
}

// When each size starts to run, ahead of the time that's counted.
fn Period.lead_in_start(self, plan: Plan) -> Time {
  // What a budget still allows at `from` depends on all of that month's charges.
  has_budget =
    plan.overdraft and (plan.cpu_budget_cents is not none or plan.disk_budget_cents is not none)
  settled_by = if has_budget { calendar.month_start(@from) } else { calendar.day_start(@from) }
  max(@first_report, settled_by - lead_in)
}

// Takes each size through its lead-in and then through the period, on the rest of `plan`.
fn try_each_size(id: Str, past: History, plan: Plan, period: Period) -> List<Trial> {
  spec starts_later = period.lead_in_start(plan) != period.first_report
  claim every tried in result { tried.plan().overdraft == plan.overdraft }
  claim every tried in result {
    if starts_later { tried.starter() == 0 }
  }

  // Starter credits come once, so any that are left over would make a size look big enough.
  start = period.lead_in_start(plan)
  real = past.opening(id, start)
  opening = if start == period.first_report { real } else { real.without_starter() }
  var trials = DatabaseSize.all.map(size => Trial(opening, Plan { ..plan, size }))

  // The count starts again after the lead-in, so an outcome has only the period itself.
  for (from, until) in [(start, period.from), (period.from, period.until)] {
    for edit tried in trials { tried.count_from_here() }
    past.each_interval(id, from, until, interval => {
      invariant every tried in trials { tried.plan().overdraft == plan.overdraft }
      invariant every tried in trials {
        if starts_later { tried.starter() == 0 }
      }

      for edit tried in trials { tried.run(interval) }
    })
  }

  trials
}

// What a size may go through in these seconds, and still keep up.
fn allowance(plan: Plan, seconds: Seconds, asked_for: SlowSeconds?) -> Allowance {
  slow_seconds = asked_for else seconds / seconds_per_slow_second
  if not plan.overdraft { return Allowance { slow_seconds } }

  Allowance {
    slow_seconds,
    cpu_credits: share_of(plan.cpu_terms().budget, seconds),
    disk_credits: share_of(plan.disk_terms().budget, seconds),
  }
}

// A short replay isn't given a whole month's budget to spend.
fn share_of(budget: Credits?, seconds: Seconds) -> Int? { (try budget) * seconds / budget_period }

fn recommendation(outcomes: [Outcome], seconds: Seconds) -> (DatabaseSize?, Reason) {
  // Less than a day may have missed the busy hours.
  if seconds < day { return (none, :too_little_history) }

  best =
    trial.cheapest_that_keeps_up(outcomes) else return (DatabaseSize.all.last(), :none_keeps_up)
  (best.size, :cheapest_that_keeps_up)
}
