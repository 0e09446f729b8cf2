// Proves that no month costs more than the budgets. Nothing here is ever run.
part of budgets

// All that can happen to a ledger, apart from a change of budget.
pub type Event =
  | first_report(start: Time)
  | step(load: Load, end: Time)
  | change(plan: Plan, now: Time)  // The plan's own budgets are ignored.
  | closing(now: Time)

spec fn has_budgets(plan: Plan, cpu: Int, disk: Int) -> Bool {
  plan.cpu_budget_cents is some(cpu_cents)
    and cpu_cents == cpu
    and plan.disk_budget_cents is some(disk_cents)
    and disk_cents == disk
}

// Whether the budgets cover what's charged and owed, and will apply to every later second. `cents`
// is the sum of this month's charges.
spec fn is_within(ledger: Ledger, cents: Int, cpu: Int, disk: Int) -> Bool {
  balances = ledger.balances
  has_budgets(balances.plan, cpu, disk)
    and (every at: Int {
      if at >= ledger.until { has_budgets(ledger.plan_at(at), cpu, disk) }
    })
    and balances.cpu.committed() <= cpu * sizes.cpu_credits_per_cent
    and balances.disk.committed() <= disk * sizes.disk_credits_per_cent
    and cents
      <= balances.cpu.charged_this_month / sizes.cpu_credits_per_cent
        + balances.disk.charged_this_month / sizes.disk_credits_per_cent
}

// Returns the ledger after a step, and the cents that are listed for it.
fn billed_step(
  ledger: Ledger,
  load: Load,
  end: Time,
  cents: Int,
  cpu: Budget,
  disk: Budget,
) -> (Ledger, Int) {
  proved require is_within(ledger, cents, cpu, disk)
  require ledger.until < end, not ledger.is_closed()

  claim cents + result.1 <= cpu + disk
  claim is_within(
    result.0,
    if calendar.starts_month(result.0.until) { 0 } else { cents + result.1 },
    cpu,
    disk,
  )

  next = ledger.after_step(load, end)
  (next, next.balances.charge_since(ledger.balances)?.cents else 0)
}

// If a database is registered with both budgets and they're never changed, no month's charges come
// to more than their sum, whatever else happens.
pub fn no_month_passes_the_budgets(
  first: Plan,
  earliest: Time,
  events: [Event],
) -> ProofOnly<Bool> {
  claim result

  (some(cpu), some(disk)) =
    (first.cpu_budget_cents, first.disk_budget_cents) else return proof_only(true)
  var ledger = Ledger(first, earliest), cents = 0
  for event in events {
    invariant is_within(ledger, cents, cpu, disk)

    match event {
      :first_report(start) => if ledger.since is none and ledger.until <= start {
        ledger.begin(start)
      }
      :change(plan, now) => {
        ledger.change_plan(Plan { ..plan, cpu_budget_cents: cpu, disk_budget_cents: disk }, now)
      }
      :closing(now) => ledger.close(now)
      :step(load, end) => if ledger.since is not none
          and ledger.until < end
          and not ledger.is_closed() {
        (next, listed) = billed_step(ledger, load, end, cents, cpu, disk)
        ledger = next
        cents += listed
        if cents > cpu + disk { return proof_only(false) }
        if calendar.is_month_start(ledger.until) { cents = 0 }
      }
    }
  }

  proof_only(true)
}
