// When a steady load will use up a monthly budget.
part budget_limit_proofs, budget_throttle_proofs

import ./balances { Load }
import ./calendar { Time, day }
import ./ledger { Ledger }
import ./meter { Meter, Speed }
import ./sizes { Budget, Plan }

// The start of the first second that credits and borrowing won't fully pay for, if `load` goes on
// from `from`. Returns none if that never comes.
pub fn spent_at(meter: Meter, load: Speed, from: Time) -> Time? {
  require meter.terms.may_borrow

  claim result == first_unpaid(meter, load, from)

  budget = try meter.terms.budget
  rate = meter.spending_rate(load)
  if rate == 0 { return none }

  // Such a load earns nothing back, so only a new month gives it more to spend.
  var at: Time = from, credits = meter.credits(), can_borrow = try meter.can_borrow()
  loop {
    invariant at == from or calendar.month_end(at) - at > day
    invariant first_unpaid(meter, load, from) == unpaid_from(
      at,
      credits,
      can_borrow,
      if at == from { meter.due_tomorrow } else { 0 },
      rate,
      budget,
    )

    seconds = calendar.next_month(at) - at
    paid_seconds = (credits + can_borrow) / rate
    if paid_seconds < seconds { return at + paid_seconds }

    // What's borrowed on a month's last day is still owed in the next.
    borrowed = max(rate * seconds - credits, 0)
    owed = if seconds > day { min(borrowed, rate * day) } else { meter.due_tomorrow + borrowed }

    // No later month needs more than 31 days' credits, on top of the debt that it starts with.
    if max(owed, rate * day) + 31 * rate * day <= budget { return none }

    spec before = at
    at += seconds
    proof calendar.months_follow_on(before, at)
    credits = max(credits - rate * seconds, 0)
    can_borrow = max(budget - owed, 0)
  }
}
