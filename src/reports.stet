// Checks the load that a host reports, and applies it to a ledger.
part splitting

import error
import json { Json }
import time { Timestamp }
import ./balances { Charge, Load }
import ./calendar { Time }
import ./history { History, Interval }
import ./ledger { Ledger }
import ./meter { Speed }

pub data SentInterval { start: Timestamp, end: Timestamp, cpu: Speed, disk: Speed }
pub type SentIntervals = List<SentInterval> where 1 <= it.size <= 1_000
pub data Report { intervals: SentIntervals }
pub Report is Json

pub fn Report.end(self) -> Moment { @intervals[@intervals.size - 1].end.moment() }

fn whole_second(stamp: Timestamp) -> Time {
  calendar.from_timestamp(stamp)
    else fail error.bad_request("times are whole seconds, from 1970 on", code: "bad_time")
}

spec fn is_read_as(sent: SentInterval, interval: Interval) -> Bool {
  sent.start.to_parts() == (interval.start, 0)
    and sent.end.to_parts() == (interval.end, 0)
    and interval.load.cpu == sent.cpu
    and interval.load.disk == sent.disk
}

// Fails unless the intervals follow one another, and are over by `now`.
pub fn Report.checked(self, now: Time) -> List<Interval> {
  // Each interval is the one that was sent.
  claim if succeeds {
    result.size == @intervals.size and every i, sent in @intervals { is_read_as(sent, result[i]) }
  }

  claim if succeeds { result.all(interval => interval.end <= now) }

  var intervals = List<Interval>()
  for sent in @intervals {
    (start, end) = (whole_second(sent.start), whole_second(sent.end))
    if end <= start {
      fail error.bad_request("an interval ends after it starts", code: "bad_time")
    }

    if end > now {
      fail error.bad_request("an interval is reported once it's over", code: "in_the_future")
    }

    if intervals.last() is some(previous) and previous.end != start {
      fail error.bad_request("each interval starts where the one before it ends", code: "bad_time")
    }

    intervals.push(Interval { start, end, load: Load { cpu: sent.cpu, disk: sent.disk } })
  }

  intervals
}

// Whether every charge that was listed still is, and those added come to what the ledger was
// charged.
pub spec fn lists_what_was_charged(
  past: History,
  earlier: History,
  ledger: Ledger,
  start: Ledger,
) -> Bool {
  past.charges.sum_change(earlier.charges, history.cents_of)
      == ledger.balances.charged_cents - start.balances.charged_cents
    and every key: (Text, Int) {
      if earlier.charges.row(key) is some(charge) { past.charges.row(key) == charge }
    }
}

pub fn apply_all(edit ledger: Ledger, edit past: History, id: Str, intervals: [Interval]) {
  claim if succeeds {
    ledger.continues(old ledger) and lists_what_was_charged(past, old past, ledger, old ledger)
  }

  // No interval of an accepted batch is left out.
  claim if succeeds and not ledger.is_closed() { intervals.all(sent => sent.end <= ledger.until) }

  // No time is counted beyond the batch's end.
  claim if succeeds {
    ledger.until == old ledger.until or intervals.any(sent => ledger.until <= sent.end)
  }

  for interval in intervals { apply(edit ledger, edit past, id, interval) }
}

// Applies the part of `interval` that's new. The rest has to repeat what was reported before, so a
// host may safely send anything again, however it cuts it up.
pub fn apply(edit ledger: Ledger, edit past: History, id: Str, interval: Interval) {
  // The result depends only on the load and the end, which splitting.stet builds on.
  spec start = started(old ledger, interval.start)
  claim if succeeds {
    ledger_after(start, interval.load, interval.end) == some(ledger)
  }

  claim if succeeds { adds_charges(past, old past, id, start, interval) }

  claim if succeeds {
    ledger.continues(old ledger) and lists_what_was_charged(past, old past, ledger, old ledger)
  }

  // All of an accepted interval has been counted, unless the database closed first.
  claim if succeeds {
    ledger.since is not none and (ledger.until >= interval.end or ledger.is_closed())
  }

  claim if succeeds { ledger.until <= max(old ledger.until, interval.end) }

  // Time that has been reported is never counted again.
  claim if interval.end <= old ledger.until { ledger == old ledger and identical(past, old past) }

  // New time is accepted unless it leaves a gap.
  claim if interval.start >= old ledger.until {
    succeeds
      == (interval.start == old ledger.until
        or (old ledger).since is none
        or (old ledger).is_closed())
  }

  if ledger.since is none {
    if interval.start < ledger.until {
      fail error.conflict("that's too long before the database was registered", code: "too_old")
    }

    ledger.begin(interval.start)
  }

  // Guessing at a gap would make the balances depend on the order in which reports arrive.
  if interval.start > ledger.until and not ledger.is_closed() {
    fail error.conflict("the time from reported_until has to be reported first", code: "gap")
  }

  if interval.start < ledger.until {
    repeated = Interval { ..interval, end: min(interval.end, ledger.until) }
    if not past.has(id, repeated) {
      fail error.conflict("that differs from what has been reported", code: "overlap")
    }
  }

  advance(edit ledger, edit past, id, interval)
}

// Load after the closing time is ignored. Refusing it would also refuse the load before that time.
fn advance(edit ledger: Ledger, edit past: History, id: Str, interval: Interval) {
  claim ledger_after(old ledger, interval.load, interval.end) == some(ledger)
  claim adds_charges(past, old past, id, old ledger, interval)
  claim ledger.continues(old ledger) and lists_what_was_charged(past, old past, ledger, old ledger)
  claim ledger.until <= max(old ledger.until, interval.end)
  claim ledger.since == old ledger.since and (ledger.until >= interval.end or ledger.is_closed())
  claim if interval.end <= old ledger.until { ledger == old ledger and identical(past, old past) }

  Interval { load, end, .. } = interval
  while ledger.until < end and not ledger.is_closed() {
    invariant ledger.since == old ledger.since
    invariant ledger_after(ledger, load, end) == ledger_after(old ledger, load, end)
    invariant every at: Int {
      charge_after(ledger, load, end, at, past.charges.row((id, at)))
        == charge_after(old ledger, load, end, at, (old past).charges.row((id, at)))
    }

    invariant every database: Text, at: Int {
      if database != id {
        past.charges.row((database, at)) == (old past).charges.row((database, at))
      }
    }

    next = ledger.after_step(load, end)
    past.add_step(id, load, ledger, next)
    prove step(ledger, load, end) is some(taken)
      and taken.next == next
      and taken.charge == next.balances.charge_since(ledger.balances)

    ledger = next
  }
}
