// A database's balances through time. Only reported load moves them: the server's clock never does.
part ledger_proofs

import server/store
import ./balances { Balances, Load }
import ./budgets
import ./calendar { Time }
import ./meter { Credits, Meter, Speed, TopSpeed }
import ./sizes { Plan }

data PlanChange { at: Time, plan: Plan }

// Reports run behind the clock, so what a customer asks for waits here until the reports reach the
// time that they asked. If it applied to the next report, it would matter where reports were cut.
pub type Ledger {
  pub readonly balances: Balances,
  pub readonly since: Time? = none,  // When the first report started, if there has been one.
  pub readonly until: Time,  // When the last report ended, or else the earliest that one may start.
  pub readonly latest_load: Load = Load { cpu: 0, disk: 0 },
  changes: List<PlanChange> = [],
  pub readonly closes_at: Time? = none,
  pub readonly knows_month_charges: Bool = false,  // Not if it was saved before there were budgets.
}
  claim every change in @changes { change.at > @until }
  claim every i in 1..@changes.size { @changes[i - 1].at < @changes[i].at }
  claim if @closes_at is some(at) { at >= @until }

pub Ledger is store.Row

pub fn Ledger.new(plan: Plan, earliest: Time) -> Ledger {
  claim result.balances.fits_size() and every at: Int { result.plan_at(at) == plan }

  Ledger { balances: Balances(plan), until: earliest, knows_month_charges: true }
}

pub fn Ledger.with_month_charges(self, cpu: Credits, disk: Credits) -> Ledger {
  Ledger { ..self, balances: @balances.with_month_charges(cpu, disk), knows_month_charges: true }
}

// Moves to the start of the first report. Nothing is earned before that.
pub fn Ledger.begin(edit self, start: Time) {
  require @since is none, @until <= start

  claim @balances.plan == (old self).plan_at(@until) and @continues(old self)
  claim @balances.cpu.is_resized(old @balances.cpu)
    and @balances.disk.is_resized(old @balances.disk)
  claim every at: Int {
    if at >= @until { @plan_at(at) == (old self).plan_at(at) }
  }

  @until = min(start, @closes_at else start)
  @since = @until
  while @changes.first() is some(change) and change.at <= @until {
    invariant every at: Int {
      if at >= @until {
        last_plan(@balances.plan, @changes, at) == (old self).plan_at(at)
      }
    }

    @balances = @balances.on_plan(change.plan)
    _ = @changes.remove(0)
  }
}

pub fn Ledger.reported_until(self) -> Time? {
  if @since is none { none } else { @until }
}

// Whether the reports have reached the closing time.
pub fn Ledger.is_closed(self) -> Bool {
  claim result == (@closes_at is some(at) and at <= @until)

  @closes_at == @until
}

// The balances as of `until`, on the plan that the customer has chosen last.
pub fn Ledger.current(self) -> Balances {
  claim result.plan == @chosen_plan() and result.may_follow(@balances)
  claim if @waiting_changes() == 0 { result == @balances }
  claim result.cpu.is_resized(@balances.cpu) and result.disk.is_resized(@balances.disk)

  var current = @balances
  for change in @changes { current = current.on_plan(change.plan) }
  current
}

// When the credits of one of the `current` meters will no longer pay for a steady `load`. Returns
// none if they won't run out, or if the database isn't running.
pub fn Ledger.runs_out_at(self, meter: Meter, load: Speed) -> Time? {
  claim @credits_last_until(meter, load, result)

  if @since is none or @closes_at is not none { return none }
  @until + try meter.seconds_left(load)
}

// When credits and borrowing will no longer pay for a steady `load`, on one of the `current`
// meters. Returns none if they always will, or if the database isn't running.
pub fn Ledger.throttle_at(self, meter: Meter, load: Speed) -> Time? {
  claim @is_throttled_at(meter, load, result)

  if not meter.terms.may_borrow { return @runs_out_at(meter, load) }
  if @since is none or @closes_at is not none { return none }
  budgets.spent_at(meter, load, @until)
}

pub fn Ledger.waiting_changes(self) -> Size { @changes.size }

// When the last change that's waiting applies. Returns none if none is waiting.
pub fn Ledger.plan_applies_at(self) -> Time? {
  claim (result is none) == (@waiting_changes() == 0)

  // Every second from then on is metered on the plan that was chosen last.
  claim every at: Int {
    if at >= (result else @until) { @plan_at(at) == @chosen_plan() }
  }

  @changes.last()?.at
}

// When something that's asked for at `now` takes effect. Reported time is never rewritten.
fn Ledger.effective_time(self, now: Time) -> Time { max(now, @until) + 1 }

pub fn Ledger.change_plan(edit self, plan: Plan, now: Time) {
  // The plan applies to every second after both `now` and the reports, whatever else is waiting,
  // and to no other.
  claim every at: Int {
    @plan_at(at) == if at > now and at > @until { plan } else { (old self).plan_at(at) }
  }

  claim @chosen_plan() == plan

  // Nothing is left waiting for a later time, so sending a change again brings it forward.
  claim if @plan_applies_at() is some(at) { at <= max(now, @until) + 1 }

  // Choosing the same plan again leaves no more changes waiting.
  claim @changes.size <= (old @changes).size + if plan == (old self).chosen_plan() { 0 } else { 1 }

  // This replaces a change from the same second, and any later ones if the clock has been set back.
  start = @effective_time(now)
  while @changes.last() is some(last) and last.at >= start {
    invariant every at: Int {
      if at < start {
        last_plan(@balances.plan, @changes, at) == (old self).plan_at(at)
      }
    }

    proof last_change_wins(@balances.plan, @changes)
    _ = @changes.pop()
  }

  if plan != @current().plan {
    @changes.push(PlanChange { at: start, plan })
    proof last_change_wins(@balances.plan, @changes)
  }
}

pub fn Ledger.close(edit self, now: Time) {
  // The database closes by the next second, whatever is waiting and whatever was asked for before.
  spec next_second = max(now, old @until) + 1
  claim @closes_at is some(at) and at <= next_second

  // Closing again never makes it later, and it's never at a time that nobody asked for.
  claim if old @closes_at is some(was) { @closes_at is some(at) and at <= was }
  claim @closes_at == next_second or @closes_at == old @closes_at

  asked_for = @effective_time(now)
  @closes_at = min(@closes_at else asked_for, asked_for)
}

// The next time at which something other than load affects the balances.
fn Ledger.next_event(self) -> Int {
  midnight = calendar.next_midnight(@until)
  min(min(midnight, @changes.first()?.at else midnight), @closes_at else midnight)
}

// The ledger after a steady `load` up to `end`, or up to the next midnight, change of plan or
// closing if that comes first. A caller repeats this until it reaches `end`, or is closed.
pub fn Ledger.after_step(self, load: Load, end: Time) -> Ledger {
  require @until < end, not @is_closed()

  // A step always gets somewhere, and never passes the end of the report.
  claim @until < result.until <= end and result.latest_load == load

  // A step skips no midnight and forgets no closing, so no debt misses its deadline.
  claim (result.until - 1) / 86_400 == @until / 86_400 and result.closes_at == @closes_at

  // Each second is metered on the plan that was chosen for it, and later choices go on waiting.
  claim every at in @until..result.until { @plan_at(at) == @balances.plan }
  claim result.balances.plan == @plan_at(result.until) and result.continues(self)
  claim every at: Int {
    if at >= result.until { result.plan_at(at) == @plan_at(at) }
  }

  // Only a change of plan changes the terms, even if the list of sizes has been edited.
  claim if @changes.all(change => change.at > result.until) {
    result.balances.has_terms_of(@balances)
  }

  // Just what falls due is charged, and nothing before its midnight unless the database closes.
  claim if @balances.after(load, result.until - @until) returns unsettled {
    is_settled(unsettled.cpu, result.balances.cpu, result.until, result.is_closed())
      and is_settled(unsettled.disk, result.balances.disk, result.until, result.is_closed())
  }

  // A charge has the listed price, less any part of a cent.
  claim result.balances.charged_cents - @balances.charged_cents
    == (result.balances.cpu.charged - @balances.cpu.charged) / sizes.cpu_credits_per_cent
      + (result.balances.disk.charged - @balances.disk.charged) / sizes.disk_credits_per_cent

  // The month's count has each of its charges, up to and including the one at its last midnight.
  claim is_counted(@balances.cpu, result.balances.cpu, result.until)
    and is_counted(@balances.disk, result.balances.disk, result.until)

  // A database that owes nothing and may not borrow pays nothing, even if it closes.
  claim if can_never_owe(@balances.cpu) and can_never_owe(@balances.disk) {
    result.balances.charged_cents == @balances.charged_cents
  }

  stop = min(end, @next_event())
  var next = Ledger {
    ..self,
    balances: @balances.after(load, stop - @until),
    until: stop,
    latest_load: load,
  }

  if @changes.first() is some(change) and change.at == stop {
    next.balances = next.balances.on_plan(change.plan)
    _ = next.changes.remove(0)
  }

  // A closing at midnight is a single charge, so it's priced only once.
  if next.is_closed() {
    next.balances = next.balances.at_closing()
  } else if calendar.is_midnight(stop) {
    next.balances = next.balances.at_midnight()
  }

  // This comes last, since a charge at the midnight that ends a month belongs to that month.
  if calendar.is_month_start(stop) { next.balances = next.balances.in_new_month() }

  next
}
