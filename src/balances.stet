// A database's two meters, and what its overdrafts have cost.
import server/store
import ./meter { Credits, Meter, Seconds, Speed }
import ./sizes { Cents, Plan }

// What a database asks for in each second.
pub data Load { cpu: Speed, disk: Speed }

pub type Balances {
  pub readonly plan: Plan,
  pub readonly cpu: Meter,
  pub readonly disk: Meter,
  pub readonly charged_cents: Cents = 0,
}

pub Balances is store.Row

pub fn Balances.new(plan: Plan) -> Balances {
  Balances {
    plan,
    cpu: Meter(plan.cpu_terms(), sizes.cpu_starter),
    disk: Meter(plan.disk_terms(), sizes.disk_starter),
  }
}

pub fn Balances.after(self, load: Load, seconds: Seconds) -> Balances {
  Balances { ..self, cpu: @cpu.after(load.cpu, seconds), disk: @disk.after(load.disk, seconds) }
}

pub fn Balances.at_midnight(self) -> Balances { @billed(@cpu.at_midnight(), @disk.at_midnight()) }

pub fn Balances.at_closing(self) -> Balances { @billed(@cpu.at_closing(), @disk.at_closing()) }

pub fn Balances.on_plan(self, plan: Plan) -> Balances {
  Balances {
    ..self,
    plan,
    cpu: @cpu.on_terms(plan.cpu_terms()),
    disk: @disk.on_terms(plan.disk_terms()),
  }
}

// Takes on these meters, and prices what they have been charged since the present ones.
fn Balances.billed(self, cpu: Meter, disk: Meter) -> Balances {
  cents = sizes.overdraft_price(cpu.charged - @cpu.charged, disk.charged - @disk.charged)
  Balances { ..self, cpu, disk, charged_cents: @charged_cents + cents }
}

// Borrowed credits that weren't earned back, and their price.
pub data Charge { cpu_credits: Credits, disk_credits: Credits, cents: Cents }

pub fn Balances.charge_since(self, earlier: Balances) -> Charge? {
  charge = Charge {
    cpu_credits: @cpu.charged - earlier.cpu.charged,
    disk_credits: @disk.charged - earlier.disk.charged,
    cents: @charged_cents - earlier.charged_cents,
  }

  if charge.cpu_credits > 0 or charge.disk_credits > 0 { charge } else { none }
}

pub proof fn splitting_changes_nothing(
  start: Balances,
  load: Load,
  first: Seconds,
  second: Seconds,
) {
  require first + second <= 86_400

  claim start.after(load, first).after(load, second) == start.after(load, first + second)

  meter.splitting_changes_nothing(start.cpu, load.cpu, first, second)
  meter.splitting_changes_nothing(start.disk, load.disk, first, second)
}
