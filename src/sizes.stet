// The sizes on offer. Processor speed is in millicores, and disk speed in operations per second.
import json { Json }
import ./meter { Credits, Speed, Terms, TopSpeed }

// From the cheapest to the largest.
pub table DatabaseSize | cents_per_hour: Int | cpu_baseline: Speed | cpu_peak: Speed
    | disk_baseline: Speed | disk_peak: Speed {
  nano   | 1  | 100   | 1_000 | 100   | 1_000
  micro  | 2  | 200   | 2_000 | 250   | 3_000
  small  | 4  | 400   | 2_000 | 500   | 3_000
  medium | 8  | 800   | 4_000 | 1_000 | 6_000
  large  | 16 | 1_600 | 4_000 | 2_000 | 6_000
  xlarge | 32 | 3_200 | 8_000 | 4_000 | 12_000
}

pub DatabaseSize is Json

// The most cents that a customer will pay in a month for one balance's overdraft.
pub type Budget = Int where 0 <= it <= 1_000_000

// What a customer has chosen for a database.
pub data Plan {
  size: DatabaseSize,
  overdraft: Bool,
  cpu_budget_cents: Budget? = none,
  disk_budget_cents: Budget? = none,
  cpu_top_speed: TopSpeed? = none,
  disk_top_speed: TopSpeed? = none,
}

// Savings hold up to a day of processor earnings.
pub fn Plan.cpu_terms(self) -> Terms {
  baseline = @size.cpu_baseline
  Terms {
    baseline,
    peak: @size.cpu_peak,
    cap: baseline * 24 * 3_600,
    may_borrow: @overdraft,
    budget: credits_for(@cpu_budget_cents, cpu_credits_per_cent),
    top_speed: @cpu_top_speed,
  }
}

// Savings hold up to six hours of disk earnings.
pub fn Plan.disk_terms(self) -> Terms {
  baseline = @size.disk_baseline
  Terms {
    baseline,
    peak: @size.disk_peak,
    cap: baseline * 6 * 3_600,
    may_borrow: @overdraft,
    budget: credits_for(@disk_budget_cents, disk_credits_per_cent),
    top_speed: @disk_top_speed,
  }
}

fn credits_for(budget: Budget?, credits_per_cent: Credits) -> Credits? {
  (try budget) * credits_per_cent
}

// These are the same for every size, so nothing is gained by starting large and shrinking.
pub const cpu_starter: Credits = 1_800_000  // a whole core for half an hour
pub const disk_starter: Credits = 1_000_000

pub const cpu_credits_per_cent = 240_000   // 15 cents for a whole core for an hour
pub const disk_credits_per_cent = 200_000  // 5 cents for a million operations

pub type Cents = Int where it >= 0

// The price of borrowed credits. A part of a cent is dropped.
pub fn overdraft_price(cpu: Credits, disk: Credits) -> Cents {
  cpu / cpu_credits_per_cent + disk / disk_credits_per_cent
}
