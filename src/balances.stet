// A database's two meters, and what its overdrafts have cost.
import server/store
import ./meter { Credits, Meter, Seconds, Speed }
import ./sizes { Budget, Cents, Plan }

// What a database asks for in each second.
pub data Load { cpu: Speed, disk: Speed }

pub type Balances {
  pub readonly plan: Plan,
  pub readonly cpu: Meter,
  pub readonly disk: Meter,
  pub readonly charged_cents: Cents = 0,
}
  // A database may borrow just if its plan says so.
  claim @cpu.terms.may_borrow == @plan.overdraft and @disk.terms.may_borrow == @plan.overdraft
  // Each budget buys credits at the listed price. So a change of price has to upgrade saved rows.
  claim buys(@plan.cpu_budget_cents, sizes.cpu_credits_per_cent, @cpu.terms.budget)
    and buys(@plan.disk_budget_cents, sizes.disk_credits_per_cent, @disk.terms.budget)
  // Each meter has the top speed that was chosen for it.
  claim @cpu.terms.top_speed == @plan.cpu_top_speed
    and @disk.terms.top_speed == @plan.disk_top_speed

spec fn buys(budget: Budget?, credits_per_cent: Int, credits: Credits?) -> Bool {
  cents = budget else return credits is none
  credits is some(bought) and bought == cents * credits_per_cent
}

pub Balances is store.Row

// Whether the meters have the baselines, peaks and caps of the plan's size. This can't be a claim
// on the type, since saved balances keep their terms when the list of sizes is edited.
pub fn Balances.fits_size(self) -> Bool {
  (size, cpu, disk) = (@plan.size, @cpu.terms, @disk.terms)
  cpu.baseline == size.cpu_baseline
    and cpu.peak == size.cpu_peak
    and disk.baseline == size.disk_baseline
    and disk.peak == size.disk_peak
    and cpu.cap == size.cpu_baseline * 86_400
    and disk.cap == size.disk_baseline * 21_600
}

pub fn Balances.has_terms_of(self, other: Balances) -> Bool {
  @plan == other.plan and @cpu.terms == other.cpu.terms and @disk.terms == other.disk.terms
}

// Terms either stay as they were, or become those of the size.
pub fn Balances.may_follow(self, earlier: Balances) -> Bool {
  @has_terms_of(earlier) or @fits_size()
}

pub fn Balances.new(plan: Plan) -> Balances {
  claim result.plan == plan and result.fits_size()

  Balances {
    plan,
    cpu: Meter(plan.cpu_terms(), sizes.cpu_starter),
    disk: Meter(plan.disk_terms(), sizes.disk_starter),
  }
}

pub fn Balances.after(self, load: Load, seconds: Seconds) -> Balances {
  claim result.cpu == @cpu.after(load.cpu, seconds)
  claim result.disk == @disk.after(load.disk, seconds)

  Balances { ..self, cpu: @cpu.after(load.cpu, seconds), disk: @disk.after(load.disk, seconds) }
}

pub fn Balances.at_midnight(self) -> Balances { @billed(@cpu.at_midnight(), @disk.at_midnight()) }

pub fn Balances.at_closing(self) -> Balances { @billed(@cpu.at_closing(), @disk.at_closing()) }

// Starts the count of the month's charges again. What's still owed stays as it is.
pub fn Balances.in_new_month(self) -> Balances { @with_month_charges(0, 0) }

pub fn Balances.with_month_charges(self, cpu: Credits, disk: Credits) -> Balances {
  Balances { ..self, cpu: @cpu.with_month_charges(cpu), disk: @disk.with_month_charges(disk) }
}

pub fn Balances.without_starter(self) -> Balances {
  Balances { ..self, cpu: @cpu.without_starter(), disk: @disk.without_starter() }
}

pub fn Balances.on_plan(self, plan: Plan) -> Balances {
  claim result.plan == plan and result.fits_size()

  Balances {
    ..self,
    plan,
    cpu: @cpu.on_terms(plan.cpu_terms()),
    disk: @disk.on_terms(plan.disk_terms()),
  }
}

// Takes on these meters, and prices what they have been charged since the present ones.
fn Balances.billed(self, cpu: Meter, disk: Meter) -> Balances {
  proved require cpu.terms == @cpu.terms and disk.terms == @disk.terms

  cents = sizes.overdraft_price(cpu.charged - @cpu.charged, disk.charged - @disk.charged)
  Balances { ..self, cpu, disk, charged_cents: @charged_cents + cents }
}

// Borrowed credits that weren't earned back, and their price.
pub data Charge { cpu_credits: Credits, disk_credits: Credits, cents: Cents }

pub fn Balances.charge_since(self, earlier: Balances) -> Charge? {
  spec cpu = @cpu.charged - earlier.cpu.charged
  spec disk = @disk.charged - earlier.disk.charged
  claim (result is none) == (cpu == 0 and disk == 0)
  claim if result is some(listed) {
    listed.cpu_credits == cpu
      and listed.disk_credits == disk
      and listed.cents == @charged_cents - earlier.charged_cents
  }

  charge = Charge {
    cpu_credits: @cpu.charged - earlier.cpu.charged,
    disk_credits: @disk.charged - earlier.disk.charged,
    cents: @charged_cents - earlier.charged_cents,
  }

  if charge.cpu_credits > 0 or charge.disk_credits > 0 { charge } else { none }
}

pub proof fn splitting_changes_nothing(
  start: Balances,
  load: Load,
  first: Seconds,
  second: Seconds,
) {
  require first + second <= 86_400

  claim start.after(load, first).after(load, second) == start.after(load, first + second)

  meter.splitting_changes_nothing(start.cpu, load.cpu, first, second)
  meter.splitting_changes_nothing(start.disk, load.disk, first, second)
}
