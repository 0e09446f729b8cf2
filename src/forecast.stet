// When a database's credits will run out, and when it will be throttled.
import json { Json }
import time { Timestamp }
import ./balances { Load }
import ./calendar { day }
import ./history { History }
import ./ledger { Ledger }
import ./meter { Meter, Speed }
import ./state { Database }

pub data Outlook { load: Int, runs_out_at: Timestamp?, throttle_at: Timestamp? }
pub Outlook is Json { writes_null = true }

pub data MeterForecast {
  credits: Int,
  at_latest_load: Outlook,
  at_average_load: Outlook,  // The average is over the last 24 hours that were reported.
  at_peak: Outlook,          // A top speed stands in for the peak.
}

pub data Forecast {
  id: Text,
  name: Text,
  as_of: Timestamp?,
  cpu: MeterForecast,
  disk: MeterForecast,
}

pub Forecast is Json { writes_null = true }

spec fn MeterForecast.is_right_for(self, ledger: Ledger, meter: Meter, latest: Speed) -> Bool {
  @credits == meter.starter + meter.savings
    and @at_latest_load.load == latest
    and @at_latest_load.is_right_for(ledger, meter)
    and @at_peak.load == meter.terms.ceiling()
    and @at_peak.is_right_for(ledger, meter)
    and @at_average_load.is_right_for(ledger, meter)
}

spec fn Outlook.is_right_for(self, ledger: Ledger, meter: Meter) -> Bool {
  ledger.credits_last_until(meter, @load, calendar.seconds_of(@runs_out_at))
    and ledger.is_throttled_at(meter, @load, calendar.seconds_of(@throttle_at))
}

pub fn for_database(id: Str, database: Database, past: History) -> Forecast {
  // Each time is just when the credits run out, or throttling starts, on the plan that the customer
  // has chosen last.
  spec shown = database.ledger.current()
  claim result.cpu.is_right_for(database.ledger, shown.cpu, database.ledger.latest_load.cpu)
  claim result.disk.is_right_for(database.ledger, shown.disk, database.ledger.latest_load.disk)

  ledger = database.ledger
  current = ledger.current()
  average = average_load(ledger, past, id)
  Forecast {
    id,
    name: database.name,
    as_of: ledger.reported_until().map(at => calendar.timestamp(at)),
    cpu: for_meter(ledger, current.cpu, ledger.latest_load.cpu, average.cpu),
    disk: for_meter(ledger, current.disk, ledger.latest_load.disk, average.disk),
  }
}

fn for_meter(ledger: Ledger, meter: Meter, latest: Speed, average: Speed) -> MeterForecast {
  MeterForecast {
    credits: meter.credits(),
    at_latest_load: outlook(ledger, meter, latest),
    at_average_load: outlook(ledger, meter, average),
    at_peak: outlook(ledger, meter, meter.terms.ceiling()),
  }
}

fn outlook(ledger: Ledger, meter: Meter, load: Speed) -> Outlook {
  Outlook {
    load,
    runs_out_at: ledger.runs_out_at(meter, load).map(at => calendar.timestamp(at)),
    throttle_at: ledger.throttle_at(meter, load).map(at => calendar.timestamp(at)),
  }
}

// Load above the ceiling spends nothing, so it's left out. The average is rounded up, so that a
// slow drain isn't shown as none.
fn average_load(ledger: Ledger, past: History, id: Str) -> Load {
  from = max(ledger.since else ledger.until, ledger.until - day)
  seconds = ledger.until - from
  if seconds == 0 { return Load { cpu: 0, disk: 0 } }

  current = ledger.current()
  var cpu = 0, disk = 0
  past.each_interval(id, from, ledger.until, interval => {
    cpu += min(interval.load.cpu, current.cpu.terms.ceiling()) * interval.seconds()
    disk += min(interval.load.disk, current.disk.terms.ceiling()) * interval.seconds()
  })

  Load { cpu: cpu.ceil_div(seconds), disk: disk.ceil_div(seconds) }
}
