// One balance of burst credits, for a processor or a disk.
//
// A credit is one unit of speed for one second: a millicore for a second, or one disk operation.
// Time is in whole seconds, so all of the arithmetic is exact, and nothing is rounded.

import server/store

// Millicores, or disk operations per second.
pub type Speed = Int where 0 <= it <= 10_000_000
pub type TopSpeed = Int where 1 <= it <= 10_000_000
pub type Credits = Int where it >= 0
pub type Seconds = Int where it >= 0

pub data Terms {
  baseline: Speed,
  peak: Speed,
  cap: Credits,
  may_borrow: Bool,
  budget: Credits? = none,  // For each month.
  top_speed: TopSpeed? = none,
} where baseline <= peak

// The most that's ever served. A top speed stands in for a higher peak, but a database is never
// throttled below its baseline.
pub fn Terms.ceiling(self) -> Speed {
  claim if @top_speed is some(top) and top < @peak {
    result == if top < @baseline { @baseline } else { top }
  } else {
    result == @peak
  }

  max(min(@top_speed else @peak, @peak), @baseline)
}

pub type Meter {
  pub readonly terms: Terms,
  pub readonly starter: Credits,  // Spent first, never earned back, and outside the cap.
  pub readonly savings: Credits = 0,
  pub readonly due_tonight: Credits = 0,   // Borrowed yesterday.
  pub readonly due_tomorrow: Credits = 0,  // Borrowed today.
  pub readonly charged: Credits = 0,
  pub readonly unserved: Credits = 0,  // Work that was asked for, and held back.
  pub readonly slowed_seconds: Seconds = 0,
  pub readonly charged_this_month: Credits = 0,
}
  // Savings never pass their cap.
  claim @savings <= @terms.cap
  // Nobody owes credits while they have some.
  claim if @due_tonight > 0 or @due_tomorrow > 0 { @starter == 0 and @savings == 0 }

pub Meter is store.Row

pub fn Meter.new(terms: Terms, starter: Credits) -> Meter { Meter { terms, starter } }

pub fn Meter.credits(self) -> Credits { @starter + @savings }

pub fn Meter.overdraft(self) -> Credits { @due_tonight + @due_tomorrow }

// The credits that may still be borrowed. Returns none if there's no limit.
pub fn Meter.can_borrow(self) -> Credits? {
  claim if not @terms.may_borrow {
    result == 0
  } else if @terms.budget is some(budget) {
    result is some(credits) and credits == max(budget - @committed(), 0)
  } else {
    result is none
  }

  if not @terms.may_borrow { return 0 }
  max((try @terms.budget) - @charged_this_month - @overdraft(), 0)
}

// The credits that are there to spend, or may be borrowed. Returns none if there's no limit.
fn Meter.spendable(self) -> Credits? { @credits() + try @can_borrow() }

pub spec fn Meter.owed(self) -> Int { @due_tonight + @due_tomorrow }

// This month's charges, and all that's owed.
pub spec fn Meter.committed(self) -> Int { @charged_this_month + @owed() }

// All that the database has, less all that it has borrowed and not earned back.
spec fn Meter.worth(self) -> Int { @starter + @savings - @owed() - @charged }

// The meter after the database has asked for a steady `load` for some seconds of one day.
pub fn Meter.after(self, load: Speed, seconds: Seconds) -> Meter {
  spec served = load * seconds - (result.unserved - @unserved)

  // Load alone changes no terms, and charges nothing.
  claim result.terms == @terms and result.charged == @charged

  // Earnings repay the overdraft, oldest first, before they build savings.
  claim if load <= @terms.baseline {
    result.owed() == max(@owed() - (@terms.baseline - load) * seconds, 0)
  }

  claim if result.due_tomorrow < @due_tomorrow { result.due_tonight == 0 }

  // Only earnings change what's due tonight, so what's borrowed today isn't added to it.
  claim result.due_tonight == max(@due_tonight - max(@terms.baseline - load, 0) * seconds, 0)

  // A burst is paid for by starter credits, then by savings, and only then by borrowing.
  spec burst = max(min(load, @terms.ceiling()) - @terms.baseline, 0) * seconds
  claim result.starter == max(@starter - burst, 0)
  spec lacking = max(burst - @starter - @savings, 0)
  claim if load > @terms.baseline {
    result.owed() == @owed() + min(lacking, @can_borrow() else lacking)
  }

  // What can't be borrowed either is held back, as is any load above the ceiling.
  claim result.unserved - @unserved
    == max(load - @terms.ceiling(), 0) * seconds
      + lacking
      - min(lacking, @can_borrow() else lacking)

  // The database gets its baseline, or all that it asked for if that's less.
  claim min(load, @terms.baseline) * seconds <= served <= min(load, @terms.ceiling()) * seconds

  // No credit is spent or borrowed to run faster than the top speed.
  claim if @terms.top_speed is some(top) {
    @worth() - result.worth() <= max(top - @terms.baseline, 0) * seconds
  }

  // No credit is made up, and none is lost unless savings are at their cap.
  claim result.worth() <= @worth() + @terms.baseline * seconds - served
  claim result.worth() == @worth() + @terms.baseline * seconds - served
    or result.savings == @terms.cap

  // Only a customer who chose to may borrow.
  claim if not @terms.may_borrow { result.owed() <= @owed() }

  // No credit is borrowed that would take this month's charges, and what's owed, past the budget.
  claim result.charged_this_month == @charged_this_month
  claim if result.owed() > @owed() and @terms.budget is some(budget) {
    result.committed() <= budget
  }

  if load <= @terms.baseline {
    @after_earning((@terms.baseline - load) * seconds)
  } else {
    @after_bursting(load, seconds)
  }
}

fn Meter.after_earning(self, earned: Credits) -> Meter {
  to_older = min(earned, @due_tonight)
  to_newer = min(earned - to_older, @due_tomorrow)
  Meter {
    ..self,
    due_tonight: @due_tonight - to_older,
    due_tomorrow: @due_tomorrow - to_newer,
    savings: min(@savings + (earned - to_older - to_newer), @terms.cap),
  }
}

fn Meter.after_bursting(self, load: Speed, seconds: Seconds) -> Meter {
  rate = @spending_rate(load)
  wanted = rate * seconds
  from_starter = min(wanted, @starter)
  from_savings = min(wanted - from_starter, @savings)
  short = wanted - from_starter - from_savings
  borrowed = min(short, @can_borrow() else short)
  throttled = short - borrowed
  slowed = if load > @terms.ceiling() {
    seconds
  } else if throttled > 0 {
    seconds - (wanted - throttled) / rate
  } else {
    0
  }

  Meter {
    ..self,
    starter: @starter - from_starter,
    savings: @savings - from_savings,
    due_tomorrow: @due_tomorrow + borrowed,
    unserved: @unserved + throttled + max(load - @terms.ceiling(), 0) * seconds,
    slowed_seconds: @slowed_seconds + slowed,
  }
}

// The credits that each second at `load` costs. Load above the ceiling isn't served, so it's free.
pub fn Meter.spending_rate(self, load: Speed) -> Speed {
  max(min(load, @terms.ceiling()) - @terms.baseline, 0)
}

// The most that the database may be served in the next second.
pub fn Meter.speed_limit(self) -> Speed {
  // A database is never throttled below its baseline.
  claim @terms.baseline <= result <= @terms.ceiling()

  spendable = @spendable() else return @terms.ceiling()
  @terms.baseline + min(spendable, @terms.ceiling() - @terms.baseline)
}

// How many whole seconds at `load` the credits pay for. Returns none if that load spends none.
pub fn Meter.seconds_left(self, load: Speed) -> Seconds? {
  rate = @spending_rate(load)
  if rate == 0 { none } else { @credits() / rate }
}

// Yesterday's debt becomes a charge, and today's has one more day.
pub fn Meter.at_midnight(self) -> Meter {
  claim result.charged == @charged + @due_tonight
  claim result.due_tonight == @due_tomorrow and result.worth() == @worth()

  Meter {
    ..self,
    charged: @charged + @due_tonight,
    charged_this_month: @charged_this_month + @due_tonight,
    due_tonight: @due_tomorrow,
    due_tomorrow: 0,
  }
}

// Nothing more can be earned back, so all of the debt becomes a charge.
pub fn Meter.at_closing(self) -> Meter {
  claim result.charged == @charged + @owed() and result.worth() == @worth()

  Meter {
    ..self,
    charged: @charged + @overdraft(),
    charged_this_month: @charged_this_month + @overdraft(),
    due_tonight: 0,
    due_tomorrow: 0,
  }
}

pub fn Meter.with_month_charges(self, credits: Credits) -> Meter {
  Meter { ..self, charged_this_month: credits }
}

pub fn Meter.without_starter(self) -> Meter { Meter { ..self, starter: 0 } }

// Whether this is `earlier`, apart from its terms and any savings that it has lost.
pub spec fn Meter.is_resized(self, earlier: Meter) -> Bool {
  @starter == earlier.starter
    and @savings <= earlier.savings
    and @charged == earlier.charged
    and @charged_this_month == earlier.charged_this_month
    and @due_tonight == earlier.due_tonight
    and @due_tomorrow == earlier.due_tomorrow
}

// Savings above the new cap are lost. A debt stays, and can still be earned back.
pub fn Meter.on_terms(self, terms: Terms) -> Meter {
  claim result.charged == @charged and result.owed() == @owed() and result.worth() <= @worth()
  claim result.starter == @starter and result.savings == min(@savings, terms.cap)

  Meter { ..self, terms, savings: min(@savings, terms.cap) }
}

// A host that's told to throttle holds back just the load that the meter wouldn't serve.
pub proof fn the_limit_is_exact(meter: Meter, load: Speed) {
  claim meter.after(load, 1).unserved - meter.unserved == max(load - meter.speed_limit(), 0)
}

// A database is throttled or starts to borrow just when the forecast says, and not before.
pub proof fn the_forecast_is_exact(meter: Meter, load: Speed, seconds: Seconds) {
  require load <= meter.terms.ceiling()

  claim if meter.after(load, seconds) returns later {
    (later.unserved > meter.unserved or later.owed() > meter.owed())
      == (meter.seconds_left(load) is some(left) and seconds > left)
  }
}

// Two runs at one load leave the meter exactly as a single run would. Runs stop at midnight, so
// none is longer than a day.
pub proof fn splitting_changes_nothing(meter: Meter, load: Speed, first: Seconds, second: Seconds) {
  require first + second <= 86_400

  claim meter.after(load, first).after(load, second) == meter.after(load, first + second)

  if load > meter.terms.baseline { bursting_splits(meter, load, first, second) }
}

proof fn bursting_splits(meter: Meter, load: Speed, first: Seconds, second: Seconds) {
  require first + second <= 86_400, load > meter.terms.baseline

  claim meter.after_bursting(load, first).after_bursting(load, second)
    == meter.after_bursting(load, first + second)

  rate = meter.spending_rate(load)
  if rate > 0 {
    room = if meter.terms.may_borrow {
      max((meter.terms.budget else 0) - meter.committed(), 0)
    } else {
      0
    }

    paid_seconds_split(meter.starter + meter.savings + room, rate, first, second)
  }
}

proof fn paid_seconds_split(credits: Int, rate: Int, first: Int, second: Int) {
  require credits >= 0, rate > 0, first >= 0, second >= 0

  claim rate * (first + second) == rate * first + rate * second
  claim (credits - rate * first) / rate == credits / rate - first or credits < rate * first
}
