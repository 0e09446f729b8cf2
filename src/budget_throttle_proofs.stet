// Proves that a budget throttles a database just when it's said to. Nothing here is ever run.
part of budgets

// What `spent_at` returns, as a recursion that a proof can follow.
pub spec fn first_unpaid(meter: Meter, load: Int, from: Int) -> Int? {
  budget = try meter.terms.budget
  rate = min(load, meter.terms.ceiling()) - meter.terms.baseline
  can_borrow = max(budget - meter.committed(), 0)
  unpaid_from(from, meter.starter + meter.savings, can_borrow, meter.due_tomorrow, rate, budget)
}

spec fn unpaid_from(
  at: Int,
  credits: Int,
  can_borrow: Int,
  borrowed_today: Int,
  rate: Int,
  budget: Int,
) -> Int? {
  decreases max(253_402_300_800 - at, 0)
  claim if result is some(unpaid) and credits >= 0 and can_borrow >= 0 { unpaid >= at }

  if rate <= 0 or at < 0 or at >= 253_402_300_800 { return none }
  seconds = calendar.month_end(at) - at
  if credits + can_borrow < rate * seconds { return at + (credits + can_borrow) / rate }

  borrowed = max(rate * seconds - credits, 0)
  owed = if seconds > day { min(borrowed, rate * day) } else { borrowed_today + borrowed }
  if max(owed, rate * day) + 31 * rate * day <= budget { return none }
  unpaid_from(
    at + seconds,
    max(credits - rate * seconds, 0),
    max(budget - owed, 0),
    0,
    rate,
    budget,
  )
}

// A run within one day is short of credits just if it passes the time that was given. If it isn't,
// the time that's given after it is the same.
proof fn a_step_keeps_the_time(
  at: Time,
  to: Time,
  credits: Int,
  can_borrow: Int,
  today: Int,
  rate: Int,
  budget: Int,
) {
  require at < to, (to - 1) / day == at / day, rate > 0, credits >= 0, can_borrow >= 0, today >= 0

  spec told = unpaid_from(at, credits, can_borrow, today, rate, budget)
  spec spent = rate * (to - at)
  spec owed = today + max(spent - credits, 0)
  claim (spent > credits + can_borrow) == (told is some(unpaid) and unpaid < to)
  claim if spent <= credits + can_borrow {
    told == unpaid_from(
      to,
      max(credits - spent, 0),
      if calendar.starts_month(to) { max(budget - owed, 0) } else { can_borrow - (owed - today) },
      if to % day == 0 { 0 } else { owed },
      rate,
      budget,
    )
  }

  end = calendar.month_end(at)
  calendar.months_follow_on(at, to)
  prove if spent <= credits + can_borrow {
    (credits + can_borrow - spent) / rate == (credits + can_borrow) / rate - (to - at)
  }

  prove if end - to >= day { rate * (end - to) >= rate * day }
}

// The load that was held back in these seconds, apart from any above the ceiling.
spec fn throttled(before: Meter, after: Meter, load: Int, seconds: Int) -> Int {
  after.unserved - before.unserved - max(load - before.terms.ceiling(), 0) * seconds
}

// Whether load has been held back just if `to` is past the time that was given at `from`. Until
// then, the same time is still given.
spec fn is_on_time(before: Meter, after: Meter, load: Int, from: Int, to: Int) -> Bool {
  told = first_unpaid(before, load, from)
  if told is some(at) and at < to { return throttled(before, after, load, to - from) > 0 }
  throttled(before, after, load, to - from) == 0 and first_unpaid(after, load, to) == told
}

// Whether a ledger's step, with no change of plan or closing, could have led from one to the other.
spec fn is_step(before: Meter, after: Meter, load: Int, from: Int, to: Int) -> Bool {
  rate = min(load, before.terms.ceiling()) - before.terms.baseline
  if after.terms != before.terms { return false }
  if rate <= 0 { return throttled(before, after, load, to - from) == 0 }
  budget = before.terms.budget else return throttled(before, after, load, to - from) == 0

  lacking = max(rate * (to - from) - before.starter - before.savings, 0)
  borrowed = min(lacking, max(budget - before.committed(), 0))
  today = before.due_tomorrow + borrowed
  throttled(before, after, load, to - from) == lacking - borrowed
    and after.starter + after.savings
      == max(before.starter + before.savings - rate * (to - from), 0)
    and after.due_tomorrow == (if to % day == 0 { 0 } else { today })
    and after.committed()
      == if calendar.starts_month(to) { today } else { before.committed() + borrowed }
}

proof fn a_step_stays_on_time(
  first: Meter,
  before: Meter,
  after: Meter,
  load: Speed,
  start: Time,
  from: Time,
  to: Time,
) {
  require from < to, (to - 1) / day == from / day, before.terms == first.terms
  require is_on_time(first, before, load, start, from), is_step(before, after, load, from, to)

  claim is_on_time(first, after, load, start, to)

  rate = min(load, before.terms.ceiling()) - before.terms.baseline
  if rate > 0 and before.terms.budget is some(budget) {
    can_borrow = max(budget - before.committed(), 0)
    a_step_keeps_the_time(
      from,
      to,
      before.starter + before.savings,
      can_borrow,
      before.due_tomorrow,
      rate,
      budget,
    )
  }
}

fn steady_step(ledger: Ledger, load: Load, end: Time) -> Ledger {
  require ledger.until < end, ledger.closes_at is none, ledger.waiting_changes() == 0
  require ledger.balances.plan.overdraft

  claim is_step(ledger.balances.cpu, result.balances.cpu, load.cpu, ledger.until, result.until)
  claim is_step(ledger.balances.disk, result.balances.disk, load.disk, ledger.until, result.until)

  ledger.after_step(load, end)
}

spec fn is_past(told: Time?, end: Int) -> Bool { told is some(at) and at < end }

// With the overdraft on and no change waiting, a steady load up to any `end` is throttled just if
// that's past its `throttle_at`, however many months away either is.
pub fn throttling_starts_when_told(start: Ledger, load: Load, end: Time) -> ProofOnly<Bool> {
  require start.since is not none, start.closes_at is none, start.waiting_changes() == 0
  require start.balances.plan.overdraft, start.until <= end

  claim result

  (cpu, disk) = (start.balances.cpu, start.balances.disk)
  (cpu_at, disk_at) = (start.throttle_at(cpu, load.cpu), start.throttle_at(disk, load.disk))
  var ledger = start
  while ledger.until < end {
    invariant start.until <= ledger.until <= end and ledger.closes_at is none
    invariant ledger.waiting_changes() == 0 and ledger.balances.has_terms_of(start.balances)
    invariant is_on_time(cpu, ledger.balances.cpu, load.cpu, start.until, ledger.until)
    invariant is_on_time(disk, ledger.balances.disk, load.disk, start.until, ledger.until)

    next = steady_step(ledger, load, end)
    proof a_step_stays_on_time(
      cpu, ledger.balances.cpu, next.balances.cpu, load.cpu, start.until, ledger.until, next.until,
    )
    proof a_step_stays_on_time(
      disk, ledger.balances.disk, next.balances.disk, load.disk, start.until, ledger.until,
      next.until,
    )
    ledger = next
  }

  proof_only(
    (throttled(cpu, ledger.balances.cpu, load.cpu, end - start.until) > 0) == is_past(cpu_at, end)
      and (throttled(disk, ledger.balances.disk, load.disk, end - start.until) > 0)
        == is_past(disk_at, end)
  )
}
