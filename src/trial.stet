// How one workload fares on one plan, and which plan to recommend.
import json { Json }
import ./balances { Balances }
import ./calendar
import ./history { Interval }
import ./ledger { Ledger }
import ./meter { Meter }
import ./sizes { DatabaseSize, Plan }

pub type Trial {
  opening: Balances,
  balances: Balances,
  seconds: Int = 0,
  cpu_wanted: Int = 0,  // These two leave out load above the peak.
  disk_wanted: Int = 0,
}
  claim @balances.fits_size() and @balances.plan == @opening.plan
  // A trial asks what size the workload needs, so no top speed holds it back.
  claim @balances.plan.cpu_top_speed is none and @balances.plan.disk_top_speed is none

pub spec fn Trial.plan(self) -> Plan { @balances.plan }

pub spec fn Trial.starter(self) -> Int { @balances.cpu.starter + @balances.disk.starter }

// Starts as if a database with these balances had been moved to `plan`, with no top speeds. Its own
// charges don't count against the budgets.
pub fn Trial.new(actual: Balances, plan: Plan) -> Trial {
  claim result.balances.plan == Plan { ..plan, cpu_top_speed: none, disk_top_speed: none }

  full_speed = Plan { ..plan, cpu_top_speed: none, disk_top_speed: none }
  opening = actual.on_plan(full_speed).in_new_month()
  Trial { opening, balances: opening }
}

// Leaves what has been run so far out of the outcome. Its charges still count against the budgets.
pub fn Trial.count_from_here(edit self) {
  claim @balances == old @balances

  self = Trial { opening: @balances, balances: @balances }
}

// Runs the next interval, which doesn't cross midnight.
pub fn Trial.run(edit self, interval: Interval) {
  claim @plan() == (old self).plan() and @starter() <= (old self).starter()

  seconds = interval.seconds()
  @balances = @balances.after(interval.load, seconds)
  if calendar.is_midnight(interval.end) {
    @balances = @balances.at_midnight()
    if calendar.is_month_start(interval.end) { @balances = @balances.in_new_month() }
  }

  @seconds += seconds
  @cpu_wanted += min(interval.load.cpu, @balances.cpu.terms.peak) * seconds
  @disk_wanted += min(interval.load.disk, @balances.disk.terms.peak) * seconds
}

// Within a day, a trial moves its balances just as a report moves those of a real database, if no
// change of plan or closing is waiting.
pub fn matches_a_real_run(edit trial: Trial, real: Ledger, interval: Interval) -> ProofOnly<Bool> {
  require real.balances == trial.balances, real.waiting_changes() == 0, real.closes_at is none
  require interval.start == real.until, (interval.end - 1) / 86_400 == interval.start / 86_400

  claim result

  trial.run(interval)
  next = real.after_step(interval.load, interval.end)
  proof_only(next.until == interval.end and trial.balances == next.balances)
}

pub data MeterOutcome {
  slowed_seconds: Int,
  unserved: Int,
  charged: Int,
  credits_left: Int,
  overdraft_left: Int,
  shortfall: Int,  // How much more the workload wanted than the baseline could earn.
}

pub data Outcome {
  size: DatabaseSize,
  keeps_up: Bool,
  size_cents: Int,
  charged_cents: Int,
  long_run_cents: Int,
  cpu: MeterOutcome,
  disk: MeterOutcome,
}

pub Outcome is Json

fn meter_outcome(opening: Meter, closing: Meter, wanted: Int, seconds: Int) -> MeterOutcome {
  MeterOutcome {
    slowed_seconds: closing.slowed_seconds - opening.slowed_seconds,
    unserved: closing.unserved - opening.unserved,
    charged: closing.charged - opening.charged,
    credits_left: closing.credits(),
    overdraft_left: closing.overdraft(),
    shortfall: max(wanted - closing.terms.baseline * seconds, 0),
  }
}

// What a size may go through and still keep up. The credits are none if there's no limit on them.
pub data Allowance { slow_seconds: Int, cpu_credits: Int? = none, disk_credits: Int? = none }

pub fn MeterOutcome.fits(self, credits: Int?) -> Bool {
  max(@charged, @shortfall) <= (credits else return true)
}

// Starter credits and old savings can hide a shortfall for a while, but not for good. In the end
// it's either throttled or charged for, so it counts against a size now.
pub fn Trial.outcome(self, allowed: Allowance) -> Outcome {
  claim result.cpu.slowed_seconds == @balances.cpu.slowed_seconds - @opening.cpu.slowed_seconds
  claim result.disk.slowed_seconds == @balances.disk.slowed_seconds - @opening.disk.slowed_seconds
  claim if result.keeps_up {
    max(result.cpu.slowed_seconds, result.disk.slowed_seconds) <= allowed.slow_seconds
  }

  // With no overdraft, a size is ruled out if either baseline can't cover the load. Only that,
  // slowness or needing more credits than are allowed rules one out.
  spec tried = @balances.plan.size
  spec may_borrow = @balances.plan.overdraft
  spec cpu_short = max(@cpu_wanted - tried.cpu_baseline * @seconds, 0)
  spec disk_short = max(@disk_wanted - tried.disk_baseline * @seconds, 0)
  claim result.size == tried
  claim result.cpu.shortfall == cpu_short and result.disk.shortfall == disk_short
  claim if max(result.cpu.slowed_seconds, result.disk.slowed_seconds) <= allowed.slow_seconds {
    result.keeps_up
      == ((may_borrow or cpu_short + disk_short == 0)
        and result.cpu.fits(allowed.cpu_credits)
        and result.disk.fits(allowed.disk_credits))
  }

  // Savings hold up to a day of processor earnings, and six hours of disk earnings.
  claim result.cpu.credits_left <= tried.cpu_baseline * 86_400 + @starter()
  claim result.disk.credits_left <= tried.disk_baseline * 21_600 + @starter()

  // A size costs its hourly price, and its charges or what it would have to borrow, if that's more.
  spec extra = result.long_run_cents - result.size_cents
  spec borrowing = cpu_short / sizes.cpu_credits_per_cent + disk_short / sizes.disk_credits_per_cent
  claim result.size_cents == tried.cents_per_hour * @seconds / 3_600
  claim result.charged_cents == @balances.charged_cents - @opening.charged_cents
  claim extra == max(result.charged_cents, if may_borrow { borrowing } else { 0 })

  Plan { size, overdraft, .. } = @balances.plan
  cpu = meter_outcome(@opening.cpu, @balances.cpu, @cpu_wanted, @seconds)
  disk = meter_outcome(@opening.disk, @balances.disk, @disk_wanted, @seconds)
  is_fast_enough = max(cpu.slowed_seconds, disk.slowed_seconds) <= allowed.slow_seconds
  can_last = overdraft or (cpu.shortfall == 0 and disk.shortfall == 0)
  is_in_budget = cpu.fits(allowed.cpu_credits) and disk.fits(allowed.disk_credits)

  size_cents = size.cents_per_hour * @seconds / 3_600
  charged_cents = @balances.charged_cents - @opening.charged_cents
  shortfall_cents = if overdraft { sizes.overdraft_price(cpu.shortfall, disk.shortfall) } else { 0 }
  Outcome {
    size,
    keeps_up: is_fast_enough and can_last and is_in_budget,
    size_cents,
    charged_cents,
    long_run_cents: size_cents + max(charged_cents, shortfall_cents),
    cpu,
    disk,
  }
}

pub fn cheapest_that_keeps_up(outcomes: [Outcome]) -> Outcome? {
  claim (result is not none) == outcomes.any(outcome => outcome.keeps_up)
  claim if result is some(chosen) {
    chosen.keeps_up and outcomes.has(chosen) and every other in outcomes {
      if other.keeps_up { chosen.long_run_cents <= other.long_run_cents }
    }
  }

  // Of those that cost the same, it's the first.
  claim if result is some(chosen) {
    outcomes.first_where(other => other.keeps_up and other.long_run_cents == chosen.long_run_cents)
      == chosen
  }

  outcomes.filter(outcome => outcome.keeps_up).min_by(outcome => outcome.long_run_cents)
}
