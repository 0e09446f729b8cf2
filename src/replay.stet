// Replays a database's history on every size, and recommends one.
import json { Json }
import time { Timestamp }
import server/http
import ./calendar { day }
import ./history { History }
import ./sizes { DatabaseSize, Plan }
import ./state { Database }
import ./trial { Outcome, Trial }

// A replay reads every interval, so this limits the work that one request can ask for.
pub type Days = Int where 1 <= it <= 90
pub type SlowSeconds = Int where it >= 0

// Each size is run for this long before its outcome is counted. It then has savings and debts of
// its own, and not those of the size that the database was really on.
const lead_in = 7 * day

pub data Question is http.Query {
  days: Days = 30,
  overdraft: Bool? = none,  // The database's own setting, if it's left out.
  allowed_slow_seconds: SlowSeconds = 0,
}

pub type Reason = cheapest_that_keeps_up | none_keeps_up | too_little_history

pub data Comparison {
  id: Text,
  name: Text,
  from: Timestamp? = none,
  until: Timestamp? = none,
  overdraft: Bool,
  current: DatabaseSize,
  recommended: DatabaseSize? = none,
  reason: Reason = :too_little_history,
  sizes: List<Outcome> = [],
}

pub Comparison is Json { writes_null = true }

spec fn is_best(chosen: Outcome, outcomes: [Outcome]) -> Bool {
  chosen.keeps_up and every other in outcomes {
    if other.keeps_up { chosen.long_run_cents <= other.long_run_cents }
  }
}

pub fn compare_sizes(id: Str, database: Database, past: History, question: Question) -> Comparison {
  // A day of history is enough for a recommendation, and less isn't.
  spec reported = database.ledger.until - (database.ledger.since else database.ledger.until)
  claim (result.recommended is none) == (reported < day)

  // A size that falls behind, or costs more, is never recommended over one that keeps up.
  claim if result.recommended is some(size) and result.sizes.any(outcome => outcome.keeps_up) {
    result.sizes.any(chosen => chosen.size == size and is_best(chosen, result.sizes))
  }

  ledger = database.ledger
  plan = ledger.current().plan
  overdraft = question.overdraft else plan.overdraft
  var answer = Comparison { id, name: database.name, overdraft, current: plan.size }
  since = ledger.since else return answer
  if since == ledger.until { return answer }

  asked_from = ledger.until - question.days * day
  from = max(since, asked_from - asked_from % day)
  (start, opening) = past.opening(id, max(since, from - lead_in))
  var trials = DatabaseSize.all.map(size => Trial(opening, Plan { size, overdraft }))
  past.each_interval(id, start, interval => {
    for edit each_size in trials {
      if interval.start == from { each_size.count_from_here() }
      each_size.run(interval)
    }
  })

  answer.from = calendar.timestamp(from)
  answer.until = calendar.timestamp(ledger.until)
  answer.sizes = trials.map(tried => tried.outcome(question.allowed_slow_seconds))

  // Less than a day may have missed the busy hours.
  if ledger.until - from < day { return answer }

  if trial.cheapest_that_keeps_up(answer.sizes) is some(best) {
    answer.recommended = best.size
    answer.reason = :cheapest_that_keeps_up
  } else {
    answer.recommended = DatabaseSize.all.last()
    answer.reason = :none_keeps_up
  }

  answer
}
