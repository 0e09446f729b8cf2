// The terms that a ledger's claims use, and the proofs about its steps. Nothing here is ever run.
part of ledger

// The plan that the second starting at `at` is to be metered on, if it hasn't been reported yet.
pub spec fn Ledger.plan_at(self, at: Int) -> Plan { last_plan(@balances.plan, @changes, at) }

spec fn last_plan(first: Plan, changes: [PlanChange], at: Int) -> Plan {
  claim if changes.all(change => change.at <= at) { result == (changes.last()?.plan else first) }

  change = changes.first() else return first
  if change.at <= at { last_plan(change.plan, changes[1..], at) } else { first }
}

// The plan that the customer has chosen last.
pub spec fn Ledger.chosen_plan(self) -> Plan { @changes.last()?.plan else @balances.plan }

// Whether reports could have led from `earlier` to this. They never go back, change or add to what
// the customer has chosen, or give terms other than those of the size.
pub spec fn Ledger.continues(self, earlier: Ledger) -> Bool {
  @until >= earlier.until
    and @closes_at == earlier.closes_at
    and @chosen_plan() == earlier.chosen_plan()
    and @changes.size <= earlier.changes.size
    and @balances.may_follow(earlier.balances)
}

proof fn last_change_wins(first: Plan, changes: [PlanChange]) {
  require changes.size > 0, every change in changes { change.at <= changes[changes.size - 1].at }

  spec last = changes[changes.size - 1]
  claim every at: Int {
    last_plan(first, changes, at)
      == if last.at <= at { last.plan } else { last_plan(first, changes[..changes.size - 1], at) }
  }

  if changes.size > 1 { last_change_wins(changes[0].plan, changes[1..]) }
}

// Whether a running database's credits pay for every second of `load` before `end`, and not for the
// next one. `end` is none just if the load spends nothing, or the database isn't running.
pub spec fn Ledger.credits_last_until(self, meter: Meter, load: Int, end: Int?) -> Bool {
  rate = min(load, meter.terms.ceiling()) - meter.terms.baseline
  if rate <= 0 or @since is none or @closes_at is not none { return end is none }
  end is some(at)
    and rate * (at - @until) <= meter.starter + meter.savings < rate * (at - @until + 1)
}

pub spec fn Ledger.is_throttled_at(self, meter: Meter, load: Int, at: Int?) -> Bool {
  if not meter.terms.may_borrow { return @credits_last_until(meter, load, at) }
  if @since is none or @closes_at is not none { return at is none }
  at == budgets.first_unpaid(meter, load, @until)
}

// A closing charges all that's owed, a midnight charges yesterday's debt, and no other time charges
// anything. What's charged is no longer owed, and the rest still is. No credits are touched, except
// for savings that don't fit under a new cap.
spec fn is_settled(before: Meter, after: Meter, at: Int, is_closing: Bool) -> Bool {
  if after.starter != before.starter or after.savings != min(before.savings, after.terms.cap) {
    return false
  }

  charge = after.charged - before.charged
  if after.owed() != before.owed() - charge { return false }
  if is_closing { return charge == before.owed() }
  if at % 86_400 == 0 {
    return charge == before.due_tonight and after.due_tomorrow == 0
  }

  charge == 0 and after.due_tonight == before.due_tonight
}

// The month's count goes up by what's charged, and starts again with each month.
spec fn is_counted(before: Meter, after: Meter, at: Time) -> Bool {
  if calendar.starts_month(at) { return after.charged_this_month == 0 }
  after.charged_this_month == before.charged_this_month + after.charged - before.charged
}

spec fn can_never_owe(meter: Meter) -> Bool {
  not meter.terms.may_borrow and meter.due_tonight == 0 and meter.due_tomorrow == 0
}

// What a step took from starter credits and savings, and what it borrowed, even if that has been
// charged since. Savings that don't fit under a new cap are lost, and not spent.
spec fn paid(before: Meter, after: Meter) -> Int {
  max(before.starter - after.starter, 0)
    + max(min(before.savings, after.terms.cap) - after.savings, 0)
    + max(after.owed() + after.charged - before.owed() - before.charged, 0)
}

// Whether a step paid for no more than it takes to get from the baseline to the top speed.
spec fn pays_within(before: Meter, after: Meter, top_speed: TopSpeed?, seconds: Int) -> Bool {
  top = top_speed else return true
  paid(before, after) <= max(top - before.terms.baseline, 0) * seconds
}

// No credit is spent or borrowed to run faster than the top speed that was chosen for those
// seconds. A step may be a single second, and splitting it changes nothing.
pub proof fn nothing_is_paid_to_pass_a_top_speed(ledger: Ledger, load: Load, end: Time) {
  require ledger.until < end, not ledger.is_closed()

  claim if ledger.after_step(load, end) returns next {
    every at in ledger.until..next.until {
      (plan, seconds) = (ledger.plan_at(at), next.until - ledger.until)
      pays_within(ledger.balances.cpu, next.balances.cpu, plan.cpu_top_speed, seconds)
        and pays_within(ledger.balances.disk, next.balances.disk, plan.disk_top_speed, seconds)
    }
  }
}

// A report that's cut in two at `cut` either takes the same first step as the whole report, or
// takes it in two parts, the first of which charges nothing.
pub proof fn splitting_changes_nothing(ledger: Ledger, load: Load, cut: Time, end: Time) {
  require ledger.until < cut < end, not ledger.is_closed()

  claim if ledger.after_step(load, end) returns whole {
    if ledger.after_step(load, cut) returns part {
      if cut >= whole.until {
        part == whole
      } else {
        part.until == cut
          and not part.is_closed()
          and part.balances.charge_since(ledger.balances) is none
          and if part.after_step(load, end) returns rest { rest == whole }
      }
    }
  }

  stop = min(end, ledger.next_event())
  if cut < stop {
    balances.splitting_changes_nothing(ledger.balances, load, cut - ledger.until, stop - cut)
  }
}
