// A database's balances through time. Only reported load moves them: the server's clock never does.
import server/store
import ./balances { Balances, Load }
import ./calendar { Time }
import ./meter { Meter, Speed }
import ./sizes { Plan }

data PlanChange { at: Time, plan: Plan }

// Reports run behind the clock, so what a customer asks for waits here until the reports reach the
// time that they asked. If it applied to the next report, it would matter where reports were cut.
pub type Ledger {
  pub readonly balances: Balances,
  pub readonly since: Time? = none,  // When the first report started, if there has been one.
  pub readonly until: Time,  // When the last report ended, or else the earliest that one may start.
  pub readonly latest_load: Load = Load { cpu: 0, disk: 0 },
  changes: List<PlanChange> = [],
  pub readonly closes_at: Time? = none,
}
  claim every change in @changes { change.at > @until }
  claim every i in 1..@changes.size { @changes[i - 1].at < @changes[i].at }
  claim if @closes_at is some(at) { at >= @until }

pub Ledger is store.Row

pub fn Ledger.new(plan: Plan, earliest: Time) -> Ledger {
  Ledger { balances: Balances(plan), until: earliest }
}

// Moves to the start of the first report. Nothing is earned before that.
pub fn Ledger.begin(edit self, start: Time) {
  require @since is none, @until <= start

  @until = min(start, @closes_at else start)
  @since = @until
  while @changes.first() is some(change) and change.at <= @until {
    @balances = @balances.on_plan(change.plan)
    _ = @changes.remove(0)
  }
}

pub fn Ledger.reported_until(self) -> Time? {
  if @since is none { none } else { @until }
}

// Whether the reports have reached the closing time.
pub fn Ledger.is_closed(self) -> Bool { @closes_at == @until }

// The balances as of `until`, on the plan that the customer has chosen last.
pub fn Ledger.current(self) -> Balances {
  var current = @balances
  for change in @changes { current = current.on_plan(change.plan) }
  current
}

// When the credits of one of the `current` meters will no longer pay for a steady `load`. Returns
// none if they won't run out, or if the database isn't running.
pub fn Ledger.runs_out_at(self, meter: Meter, load: Speed) -> Time? {
  if @since is none or @closes_at is not none { return none }
  @until + try meter.seconds_left(load)
}

pub fn Ledger.waiting_changes(self) -> Size { @changes.size }

// When something that's asked for at `now` takes effect. Reported time is never rewritten.
fn Ledger.effective_time(self, now: Time) -> Time {
  claim result > now and result > @until

  max(max(now, @until) + 1, @changes.last()?.at else 0)
}

pub fn Ledger.change_plan(edit self, plan: Plan, now: Time) {
  at = @effective_time(now)
  if @changes.last()?.at == at { _ = @changes.pop() }
  if plan != @current().plan { @changes.push(PlanChange { at, plan }) }
}

pub fn Ledger.close(edit self, now: Time) {
  if @closes_at is none { @closes_at = @effective_time(now) }
}

// The next time at which something other than load affects the balances.
fn Ledger.next_event(self) -> Int {
  midnight = calendar.next_midnight(@until)
  min(min(midnight, @changes.first()?.at else midnight), @closes_at else midnight)
}

// The ledger after a steady `load` up to `end`, or up to the next midnight, change of plan or
// closing if that comes first. A caller repeats this until it reaches `end`, or is closed.
pub fn Ledger.after_step(self, load: Load, end: Time) -> Ledger {
  require @until < end, not @is_closed()

  claim @until < result.until <= end

  // A step skips no midnight and forgets no closing, so no debt misses its deadline.
  claim (result.until - 1) / 86_400 == @until / 86_400 and result.closes_at == @closes_at

  // Just what falls due is charged, and its price drops any part of a cent.
  claim if @balances.after(load, result.until - @until) returns unsettled {
    is_settled(unsettled.cpu, result.balances.cpu, result.until, result.is_closed())
      and is_settled(unsettled.disk, result.balances.disk, result.until, result.is_closed())
  }

  claim result.balances.charged_cents - @balances.charged_cents
    == (result.balances.cpu.charged - @balances.cpu.charged) / sizes.cpu_credits_per_cent
      + (result.balances.disk.charged - @balances.disk.charged) / sizes.disk_credits_per_cent

  // Nothing is charged before the midnight when it's due, unless the database closes.
  claim if not result.is_closed() {
    is_fairly_charged(@balances.cpu, result.balances.cpu, result.until)
      and is_fairly_charged(@balances.disk, result.balances.disk, result.until)
  }

  // A database that owes nothing and may not borrow pays nothing, even if it closes.
  claim if can_never_owe(@balances.cpu) and can_never_owe(@balances.disk) {
    result.balances.charged_cents == @balances.charged_cents
  }

  stop = min(end, @next_event())
  var next = Ledger {
    ..self,
    balances: @balances.after(load, stop - @until),
    until: stop,
    latest_load: load,
  }

  if @changes.first() is some(change) and change.at == stop {
    next.balances = next.balances.on_plan(change.plan)
    _ = next.changes.remove(0)
  }

  // A closing at midnight is a single charge, so it's priced only once.
  if next.is_closed() {
    next.balances = next.balances.at_closing()
  } else if calendar.is_midnight(stop) {
    next.balances = next.balances.at_midnight()
  }

  next
}

// A closing charges all that's owed, a midnight charges yesterday's debt, and no other time charges
// anything. What's charged is no longer owed, and the rest still is.
spec fn is_settled(before: Meter, after: Meter, at: Int, is_closing: Bool) -> Bool {
  charge = after.charged - before.charged
  if after.owed() != before.owed() - charge { return false }
  if is_closing { return charge == before.owed() }
  if at % 86_400 == 0 {
    return charge == before.due_tonight and after.due_tomorrow == 0
  }

  charge == 0 and after.due_tonight == before.due_tonight
}

spec fn is_fairly_charged(before: Meter, after: Meter, at: Int) -> Bool {
  if at % 86_400 == 0 { return after.charged <= before.charged + before.due_tonight }
  after.charged == before.charged and after.due_tonight <= before.due_tonight
}

spec fn can_never_owe(meter: Meter) -> Bool {
  not meter.terms.may_borrow and meter.due_tonight == 0 and meter.due_tomorrow == 0
}

// A report that's cut in two at `cut` either takes the same first step as the whole report, or
// takes it in two parts, the first of which charges nothing.
pub proof fn splitting_changes_nothing(ledger: Ledger, load: Load, cut: Time, end: Time) {
  require ledger.until < cut < end, not ledger.is_closed()

  claim if ledger.after_step(load, end) returns whole {
    if ledger.after_step(load, cut) returns part {
      if cut >= whole.until {
        part == whole
      } else {
        part.balances.charge_since(ledger.balances) is none
          and if part.after_step(load, end) returns rest { rest == whole }
      }
    }
  }

  stop = min(end, ledger.next_event())
  if cut < stop {
    balances.splitting_changes_nothing(ledger.balances, load, cut - ledger.until, stop - cut)
  }
}
