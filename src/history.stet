// The load that has been reported for each database. It only grows, so it's kept on disk.
import server/store
import ./balances { Load }
import ./calendar { Time }

// A steady load, from `start` up to `end`.
pub data Interval { start: Time, end: Time, load: Load } where start < end

data Span { end: Time, load: Load }

pub type History {
  // By database and start. A span never crosses midnight, and a steady load within a day is one
  // span, however many reports it came in.
  spans: store.Table<(Text, Int), Span, store.OnDisk> = store.Table(),
}

pub History is store.Tables

pub fn History.new() -> History { History {} }

// Adds an interval that starts where the last one ended, and doesn't cross midnight.
pub fn History.add(edit self, id: Str, interval: Interval) {
  var start: Int = interval.start
  if not calendar.is_midnight(interval.start)
      and @span_at(id, interval.start - 1) is some((earlier_start, earlier))
      and earlier.load == interval.load {
    start = earlier_start
  }

  @spans.put((id, start), Span { end: interval.end, load: interval.load })
}

// The last span that starts at or before `at`, with its start.
fn History.span_at(self, id: Str, at: Int) -> (Int, Span)? {
  for row in @spans.all().under(id).through((id, at)).reversed().limit(1) {
    return (row.key().1, row.value())
  }

  none
}

// Whether all of this interval has been reported already, with the same load.
pub fn History.has(self, id: Str, interval: Interval) -> Bool {
  (first_start, _) = @span_at(id, interval.start) else return false
  for row in @spans.all().under(id).from((id, first_start)) {
    span = row.value()
    if span.load != interval.load { return false }
    if span.end >= interval.end { return true }
  }

  false
}
