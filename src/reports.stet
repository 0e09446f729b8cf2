// Checks the load that a host reports, and applies it to a ledger.
import error
import json { Json }
import time { Timestamp }
import ./balances { Load }
import ./calendar { Time }
import ./history { History, Interval }
import ./ledger { Ledger }
import ./meter { Speed }

pub data SentInterval { start: Timestamp, end: Timestamp, cpu: Speed, disk: Speed }
pub type SentIntervals = List<SentInterval> where 1 <= it.size <= 1_000
pub data Report { intervals: SentIntervals }
pub Report is Json

// How far a host's clock may be ahead of the server's, in seconds.
const max_clock_skew = 30

fn whole_second(stamp: Timestamp) -> Time {
  calendar.from_timestamp(stamp)
    else fail error.bad_request("times are whole seconds, from 1970 on", code: "bad_time")
}

// Fails unless the intervals follow one another, and are over by `now`.
pub fn Report.checked(self, now: Time) -> List<Interval> {
  var intervals = List<Interval>()
  for sent in @intervals {
    (start, end) = (whole_second(sent.start), whole_second(sent.end))
    if end <= start {
      fail error.bad_request("an interval ends after it starts", code: "bad_time")
    }

    if end > now + max_clock_skew {
      fail error.bad_request("an interval is reported once it's over", code: "in_the_future")
    }

    if intervals.last() is some(previous) and previous.end != start {
      fail error.bad_request("each interval starts where the one before it ends", code: "bad_time")
    }

    intervals.push(Interval { start, end, load: Load { cpu: sent.cpu, disk: sent.disk } })
  }

  intervals
}

// Applies the part of `interval` that's new. The rest has to repeat what was reported before, so a
// host may safely send anything again, however it cuts it up.
pub fn apply(edit ledger: Ledger, edit past: History, id: Str, interval: Interval) {
  if ledger.since is none {
    if interval.start < ledger.until {
      fail error.conflict("that's too long before the database was registered", code: "too_old")
    }

    ledger.begin(interval.start)
  }

  // Guessing at a gap would make the balances depend on the order in which reports arrive.
  if interval.start > ledger.until and not ledger.is_closed() {
    fail error.conflict("the time from reported_until has to be reported first", code: "gap")
  }

  if interval.start < ledger.until {
    repeated = Interval { ..interval, end: min(interval.end, ledger.until) }
    if not past.has(id, repeated) {
      fail error.conflict("that differs from what has been reported", code: "overlap")
    }
  }

  // Load after the closing time is ignored. Refusing it would also refuse the load before that
  // time.
  while ledger.until < interval.end and not ledger.is_closed() {
    next = ledger.after_step(interval.load, interval.end)
    past.add_step(id, interval.load, ledger, next)
    ledger = next
  }
}
