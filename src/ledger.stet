// A database's balances through time. Only reported load moves them: the server's clock never does.
import server/store
import ./balances { Balances, Load }
import ./calendar { Time }
import ./sizes { Plan }

pub type Ledger {
  pub readonly balances: Balances,
  pub readonly since: Time? = none,  // When the first report started, if there has been one.
  pub readonly until: Time,  // When the last report ended, or else the earliest that one may start.
}

pub Ledger is store.Row

pub fn Ledger.new(plan: Plan, earliest: Time) -> Ledger {
  Ledger { balances: Balances(plan), until: earliest }
}

// Moves to the start of the first report. Nothing is earned before that.
pub fn Ledger.begin(edit self, start: Time) {
  require @since is none, @until <= start

  @since = start
  @until = start
}

pub fn Ledger.reported_until(self) -> Time? {
  if @since is none { none } else { @until }
}

// The ledger after a steady `load` up to `end`, or up to midnight if that comes first. A caller
// repeats this until it reaches `end`.
pub fn Ledger.after_step(self, load: Load, end: Time) -> Ledger {
  require @until < end

  claim @until < result.until <= end

  stop = min(end, calendar.next_midnight(@until))
  var next = @balances.after(load, stop - @until)
  if calendar.is_midnight(stop) { next = next.at_midnight() }
  Ledger { ..self, balances: next, until: stop }
}

// A report that's cut in two at `cut` either takes the same first step as the whole report, or
// takes it in two parts, the first of which charges nothing.
pub proof fn splitting_changes_nothing(ledger: Ledger, load: Load, cut: Time, end: Time) {
  require ledger.until < cut < end

  claim if ledger.after_step(load, end) returns whole {
    if ledger.after_step(load, cut) returns part {
      if cut >= whole.until {
        part == whole
      } else {
        part.balances.charge_since(ledger.balances) is none
          and if part.after_step(load, end) returns rest { rest == whole }
      }
    }
  }

  stop = min(end, calendar.next_midnight(ledger.until))
  if cut < stop {
    prove not calendar.is_midnight(cut)
      and calendar.next_midnight(cut) == calendar.next_midnight(ledger.until)
    balances.splitting_changes_nothing(ledger.balances, load, cut - ledger.until, stop - cut)
  }
}
