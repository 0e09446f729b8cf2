// The routes that the provider's hosts call.
import error
import json { Json }
import tasks
import time { Timestamp }
import server/http { Request, Response, Staff }
import server/private_rows { Private }
import server/verbs { Verbs }
import ./access
import ./calendar
import ./ledger { Ledger }
import ./meter { Meter, Seconds, Speed, Terms }
import ./reports { Report }
import ./sizes { DatabaseSize }
import ./state { storage, Database }
import ./views { ChargePage, PageWanted }

// How far a host's clock may be ahead of the server's.
const max_clock_skew = 30s

pub fn add_routes(edit router: http.Router<Text>) {
  router.read("GET /host/databases", list)
  router.read("GET /host/databases/:id", show)
  router.read("GET /host/databases/:id/charges", charges)
  router.with(http.Options { max_body: 256 << 10, time_limit: max_clock_skew + 30s }, group => {
    group.write("POST /host/databases/:id/reports", take_report)
  })
}

// What a host should do about a processor or a disk.
data Advice {
  throttle: Bool,
  limit: Int,
  baseline: Int,
  credits: Int,
  throttle_at: Timestamp?,  // When to drop to the baseline, if the latest load goes on.
  can_borrow: Int?,
}

Advice is Json { writes_null = true }

// A host is told to throttle just when the ceiling is below the peak, or it can't be sure that the
// next second is paid for. With no overdraft, it's told to drop to the baseline just when the
// credits run out. One that may borrow without limit is never told to.
spec fn Advice.is_right_for(self, ledger: Ledger, meter: Meter, load: Speed) -> Bool {
  Terms { baseline, peak, may_borrow, budget, .. } = meter.terms
  ceiling = meter.terms.ceiling()
  if @baseline != baseline or @credits != meter.starter + meter.savings { return false }
  if may_borrow and budget is none {
    return @limit == ceiling
      and @throttle == (ceiling < peak)
      and @throttle_at is none
      and @can_borrow is none
  }

  can_borrow = @can_borrow else return false
  can_borrow == (if may_borrow { max((budget else 0) - meter.committed(), 0) } else { 0 })
    and @limit == min(baseline + @credits + can_borrow, ceiling)
    and @throttle == (baseline + @credits + can_borrow < peak or ceiling < peak)
    and ledger.is_throttled_at(meter, load, calendar.seconds_of(@throttle_at))
}

fn advice(ledger: Ledger, meter: Meter, load: Speed) -> Advice {
  claim result.limit == meter.speed_limit()
  claim result.limit >= meter.terms.baseline and result.baseline == meter.terms.baseline
  claim result.is_right_for(ledger, meter, load)

  // A host that isn't told to throttle serves nothing that the meter would hold back.
  claim if meter.after(meter.terms.peak, 1) returns later {
    result.throttle == (later.unserved > meter.unserved)
  }

  // At a steady load, the meter holds nothing back before `throttle_at`, and does from then on.
  // With an overdraft that depends on the months, so it's proved in budget_throttle_proofs.stet.
  claim if not meter.terms.may_borrow
      and load <= meter.terms.ceiling()
      and calendar.seconds_of(result.throttle_at) is some(at) {
    every seconds: Seconds {
      if meter.after(load, seconds) returns later {
        (later.unserved > meter.unserved) == (ledger.until + seconds > at)
      }
    }
  }

  limit = meter.speed_limit()
  Advice {
    throttle: limit < meter.terms.peak,
    limit,
    baseline: meter.terms.baseline,
    credits: meter.credits(),
    throttle_at: ledger.throttle_at(meter, load).map(at => calendar.timestamp(at)),
    can_borrow: meter.can_borrow(),
  }
}

data HostView {
  id: Text,
  customer: Text,
  size: DatabaseSize,
  overdraft: Bool,
  reported_until: Timestamp?,
  closed_at: Timestamp?,
  cpu: Advice,
  disk: Advice,
}

HostView is Json { writes_null = true }

fn host_view(id: Str, customer: Str, database: Database) -> HostView {
  // Each meter's advice is for its own load, on the plan that the customer has chosen last.
  spec shown = database.ledger.current()
  claim result.cpu.is_right_for(database.ledger, shown.cpu, database.ledger.latest_load.cpu)
  claim result.disk.is_right_for(database.ledger, shown.disk, database.ledger.latest_load.disk)
  claim result.size == shown.plan.size and result.overdraft == shown.plan.overdraft

  // No database is throttled below the baseline of its size.
  claim if database.ledger.balances.fits_size() {
    result.cpu.limit >= result.size.cpu_baseline and result.disk.limit >= result.size.disk_baseline
  }

  // Nor is it let past a top speed, except to reach its baseline.
  claim if shown.plan.cpu_top_speed is some(top) {
    result.cpu.limit <= max(top, result.cpu.baseline)
  }

  claim if shown.plan.disk_top_speed is some(top) {
    result.disk.limit <= max(top, result.disk.baseline)
  }

  ledger = database.ledger
  current = ledger.current()
  HostView {
    id,
    customer,
    size: current.plan.size,
    overdraft: current.plan.overdraft,
    reported_until: ledger.reported_until().map(at => calendar.timestamp(at)),
    closed_at: ledger.closes_at.map(at => calendar.timestamp(at)),
    cpu: advice(ledger, current.cpu, ledger.latest_load.cpu),
    disk: advice(ledger, current.disk, ledger.latest_load.disk),
  }
}

data HostPage { databases: List<HostView>, next: Text? }
HostPage is Json { writes_null = true }

fn list(host: Staff<Text>, request: Request, wanted: PageWanted) -> HostPage {
  storage.read(request, state => {
    page = state.databases.all().page(wanted.from, wanted.limit, (id, stored) => {
      database = access.read_as_host(host, id, stored, state.history)
      some(host_view(id, stored.owner, database))
    })

    HostPage { databases: page.items, next: page.next }
  })
}

fn show(host: Staff<Text>, request: Request, id: Str) -> HostView {
  storage.read(request, state => {
    stored = error.found(state.databases.get(id))
    host_view(id, stored.owner, access.read_as_host(host, id, stored, state.history))
  })
}

// The provider's billing collects charges from here.
fn charges(_: Staff<Text>, request: Request, id: Str, wanted: PageWanted) -> ChargePage {
  storage.read(request, state => {
    if not state.databases.has(id) { fail error.not_found() }
    views.charge_page(state.history, id, wanted)
  })
}

// Time isn't metered until the server's clock has passed it, since a customer may still change its
// plan. A report from a host whose clock is a little fast waits for that, and isn't refused.
fn wait_until_over(report: Report) {
  loop {
    ahead = report.end() - Clock.now()
    if ahead <= 0s or ahead > max_clock_skew { return }

    // Short sleeps let a shutdown go ahead.
    if http.is_draining() or tasks.sleep(min(ahead, 1s)) is not :woke {
      fail error.unavailable("the wait for a report's end was cut short")
    }
  }
}

fn take_report(host: Staff<Text>, request: Request, id: Str, report: Report) -> Response {
  wait_until_over(report)
  storage.write(request, host, (state, tx) => {
    access.require_host(tx)
    stored = error.found(state.databases.get(id))
    var database = access.read_as_host(host, id, stored, state.history)
    intervals = report.checked(calendar.second_of(tx.now))
    reports.apply_all(edit database.ledger, edit state.history, id, intervals)
    state.databases.put(id, Private(stored.owner, database))
    http.json_of(200, host_view(id, stored.owner, database))
  })
}
