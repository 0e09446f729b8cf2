// What callers are shown. These types are apart from the stored ones, so that a new stored field
// isn't sent by accident.
import json { Json }
import time { Timestamp }
import server/http
import ./balances { Charge }
import ./calendar
import ./history { History }
import ./meter { Meter, Terms }
import ./sizes { DatabaseSize, Plan }
import ./state { Database }

type PageSize = Int where 1 <= it <= 200
pub data PageWanted is http.Query { from: Text = "", limit: PageSize = 50 }

pub data MeterView {
  baseline: Int,
  peak: Int,
  cap: Int,
  starter: Int,
  savings: Int,
  overdraft: Int,
  due_at_midnight: Int,
  charged: Int,
  slowed_seconds: Int,
  unserved: Int,
  can_borrow: Int?,
}

pub MeterView is Json { writes_null = true }

fn meter_view(meter: Meter) -> MeterView {
  MeterView {
    baseline: meter.terms.baseline,
    peak: meter.terms.peak,
    cap: meter.terms.cap,
    starter: meter.starter,
    savings: meter.savings,
    overdraft: meter.overdraft(),
    due_at_midnight: meter.due_tonight,
    charged: meter.charged,
    slowed_seconds: meter.slowed_seconds,
    unserved: meter.unserved,
    can_borrow: meter.can_borrow(),
  }
}

pub data DatabaseView {
  id: Text,
  name: Text,
  size: DatabaseSize,
  overdraft: Bool,
  cpu_budget_cents: Int?,
  disk_budget_cents: Int?,
  cpu_top_speed: Int?,
  disk_top_speed: Int?,
  plan_applies_at: Timestamp?,
  reported_until: Timestamp?,
  closed_at: Timestamp?,
  cpu: MeterView,
  disk: MeterView,
  charged_cents: Int,
}

pub DatabaseView is Json { writes_null = true }

pub fn database_view(id: Str, database: Database) -> DatabaseView {
  balances = database.ledger.current()
  DatabaseView {
    id,
    name: database.name,
    size: balances.plan.size,
    overdraft: balances.plan.overdraft,
    cpu_budget_cents: balances.plan.cpu_budget_cents,
    disk_budget_cents: balances.plan.disk_budget_cents,
    cpu_top_speed: balances.plan.cpu_top_speed,
    disk_top_speed: balances.plan.disk_top_speed,
    plan_applies_at: database.ledger.plan_applies_at().map(at => calendar.timestamp(at)),
    reported_until: database.ledger.reported_until().map(at => calendar.timestamp(at)),
    closed_at: database.ledger.closes_at.map(at => calendar.timestamp(at)),
    cpu: meter_view(balances.cpu),
    disk: meter_view(balances.disk),
    charged_cents: balances.charged_cents,
  }
}

pub data ChargeView { at: Timestamp, cpu_credits: Int, disk_credits: Int, cents: Int }
pub data ChargePage { charges: List<ChargeView>, next: Text? }
pub ChargePage is Json { writes_null = true }

// A database's charges, newest first.
pub fn charge_page(past: History, id: Str, wanted: PageWanted) -> ChargePage {
  rows = past.charges.all().under(id).reversed()
  page = rows.page(wanted.from, wanted.limit, ((_, at), charge) => {
    Charge { cpu_credits, disk_credits, cents } = charge
    some(ChargeView { at: calendar.timestamp(at), cpu_credits, disk_credits, cents })
  })

  ChargePage { charges: page.items, next: page.next }
}

pub data Offer { baseline: Int, peak: Int, cap: Int, starter: Int, overdraft_credits_per_cent: Int }
pub data SizeView { size: DatabaseSize, cents_per_hour: Int, cpu: Offer, disk: Offer }
pub data Catalog { sizes: List<SizeView> }
pub Catalog is Json

pub fn catalog() -> Catalog { Catalog { sizes: DatabaseSize.all.map(size_view) } }

fn size_view(size: DatabaseSize) -> SizeView {
  plan = Plan { size, overdraft: false }
  SizeView {
    size,
    cents_per_hour: size.cents_per_hour,
    cpu: offer(plan.cpu_terms(), sizes.cpu_starter, sizes.cpu_credits_per_cent),
    disk: offer(plan.disk_terms(), sizes.disk_starter, sizes.disk_credits_per_cent),
  }
}

fn offer(terms: Terms, starter: Int, overdraft_credits_per_cent: Int) -> Offer {
  Terms { baseline, peak, cap, .. } = terms
  Offer { baseline, peak, cap, starter, overdraft_credits_per_cent }
}
