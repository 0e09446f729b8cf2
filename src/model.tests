// A slow model of a database, which goes a second at a time and remembers the deadline of each
// loan. It's written from the rules, and calls none of the real code.
import time
import ./balances { Charge, Load }
import ./sizes { Plan }

pub data Loan { due: Int, credits: Int }

pub data ModelMeter {
  starter: Int,
  savings: Int = 0,
  loans: List<Loan> = [],
  charged: Int = 0,
  charged_this_month: Int = 0,
  unserved: Int = 0,
  slowed_seconds: Int = 0,
}

pub fn ModelMeter.owed(self) -> Int { @loans.sum(loan => loan.credits) }

fn ModelMeter.can_borrow(self, overdraft: Bool, budget_cents: Int?, per_cent: Int) -> Int? {
  if not overdraft { return 0 }
  max((try budget_cents) * per_cent - @charged_this_month - @owed(), 0)
}

// One second, which starts at `now`.
fn ModelMeter.tick(
  edit self,
  now: Int,
  load: Int,
  baseline: Int,
  peak: Int,
  top_speed: Int?,
  cap: Int,
  can_borrow: Int?,
) {
  var served = min(min(load, peak), baseline + @starter + @savings + (can_borrow else peak))
  if top_speed is some(top) and served > top { served = top }

  // Nothing throttles a database below its baseline.
  if served < baseline { served = min(load, baseline) }
  @unserved += load - served
  if served < load { @slowed_seconds += 1 }

  var spare = baseline - served
  if spare >= 0 {
    for edit loan in @loans { spare -= withdraw(edit loan.credits, spare) }
    @savings = min(@savings + spare, cap)
  } else {
    spare += withdraw(edit @starter, -spare)
    spare += withdraw(edit @savings, -spare)
    due = (now / 86_400 + 2) * 86_400
    if @loans.last()?.due != due { @loans.push(Loan { due, credits: 0 }) }
    @loans[@loans.size - 1].credits -= spare
  }
}

fn withdraw(edit pot: Int, wanted: Int) -> Int {
  taken = min(pot, wanted)
  pot -= taken
  taken
}

// Charges the loans that are due by `deadline`, and returns their credits.
fn ModelMeter.collect(edit self, deadline: Int) -> Int {
  var credits = 0
  while @loans.first() is some(loan) and loan.due <= deadline {
    credits += @loans.remove(0).credits
  }

  @charged += credits
  @charged_this_month += credits
  credits
}

pub data Choice { at: Int, plan: Plan }

pub data Model {
  plan: Plan,
  until: Int,  // The end of the last second that was metered.
  cpu: ModelMeter = ModelMeter { starter: 1_800_000 },
  disk: ModelMeter = ModelMeter { starter: 1_000_000 },
  waiting: List<Choice> = [],
  closes_at: Int? = none,
  charges: List<(Int, Charge)> = [],
}

pub fn Model.choose(edit self, plan: Plan, now: Int) {
  at = max(now, @until) + 1
  @waiting.retain(choice => choice.at != at)
  @waiting.push(Choice { at, plan })
}

pub fn Model.close(edit self, now: Int) { @closes_at = max(now, @until) + 1 }

pub fn Model.resize(edit self, plan: Plan) {
  @plan = plan
  @cpu.savings = min(@cpu.savings, plan.size.cpu_baseline * 86_400)
  @disk.savings = min(@disk.savings, plan.size.disk_baseline * 21_600)
}

// Meters a steady load up to `end`, or to the closing.
pub fn Model.run(edit self, load: Load, end: Int) {
  while @until < end and @closes_at != @until { @tick(load) }
}

// For the processor, and for the disk.
pub fn Model.can_borrow(self) -> (Int?, Int?) {
  (
    @cpu.can_borrow(@plan.overdraft, @plan.cpu_budget_cents, 240_000),
    @disk.can_borrow(@plan.overdraft, @plan.disk_budget_cents, 200_000),
  )
}

fn Model.tick(edit self, load: Load) {
  size = @plan.size
  (cpu_room, disk_room) = @can_borrow()
  (cpu_cap, disk_cap) = (size.cpu_baseline * 86_400, size.disk_baseline * 21_600)
  (cpu_top, disk_top) = (@plan.cpu_top_speed, @plan.disk_top_speed)
  @cpu.tick(@until, load.cpu, size.cpu_baseline, size.cpu_peak, cpu_top, cpu_cap, cpu_room)
  @disk.tick(@until, load.disk, size.disk_baseline, size.disk_peak, disk_top, disk_cap, disk_room)
  @until += 1

  deadline = if @closes_at == @until { Int.max_value() } else { @until }
  (cpu_credits, disk_credits) = (@cpu.collect(deadline), @disk.collect(deadline))
  if cpu_credits + disk_credits > 0 {
    cents = price(cpu_credits, disk_credits)
    @charges.push((@until, Charge { cpu_credits, disk_credits, cents }))
  }

  if @until % 86_400 == 0 and time.date(Moment.from_seconds(@until)).day == 1 { @forget_month() }

  if @waiting.first()?.at == @until { @resize(@waiting.remove(0).plan) }
}

pub fn Model.forget_month(edit self) {
  @cpu.charged_this_month = 0
  @disk.charged_this_month = 0
}

pub fn price(cpu_credits: Int, disk_credits: Int) -> Int {
  cpu_credits / 240_000 + disk_credits / 200_000
}

pub fn Model.charged_cents(self) -> Int { @charges.sum(((_, charge)) => charge.cents) }
