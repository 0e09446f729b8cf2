// Each database's load and charges. These only grow, so they're kept on disk. Callers have to check
// first that whoever is asking may see the database.
import server/store
import ./balances { Balances, Charge, Load }
import ./calendar { Time }
import ./ledger { Ledger }
import ./meter { Credits }

// A steady load, from `start` up to `end`.
pub data Interval { start: Time, end: Time, load: Load } where start < end

pub fn Interval.seconds(self) -> Int { @end - @start }

data Span { end: Time, load: Load }

pub type History {
  // By database and start. A span never crosses midnight, and a steady load within a day is one
  // span, however many reports it came in.
  spans: store.Table<(Text, Int), Span, store.OnDisk> = store.Table(),
  // The balances at the start of the first report and of each later day, where a replay can begin.
  openings: store.Table<(Text, Int), Balances, store.OnDisk> = store.Table(),
  // By database and time.
  pub readonly charges: store.Table<(Text, Int), Charge, store.OnDisk> = store.Table(),
}

pub History is store.Tables

// Sums of charges use this by name, so that a proof knows that they add up the same thing.
pub fn cents_of(charge: Charge) -> Int { charge.cents }

pub fn History.new() -> History { History {} }

// Records one step of a ledger, which `load` took from `before` to `after`.
pub fn History.add_step(edit self, id: Str, load: Load, before: Ledger, after: Ledger) {
  // The step's charge is listed at its end, and no other charge changes.
  claim every database: Text, at: Int {
    @charges.row((database, at))
      == if database == id
          and at == after.until
          and after.balances.charge_since(before.balances) is some(charge) {
            some(charge)
          } else {
            (old self).charges.row((database, at))
          }
  }

  claim every key: (Text, Int) {
    if (old self).charges.row(key) is some(charge) { @charges.row(key) == charge }
  }

  claim @charges.sum_change(old @charges, cents_of)
    == (after.balances.charge_since(before.balances)?.cents else 0)

  if before.since == before.until or calendar.is_midnight(before.until) {
    @openings.insert((id, before.until), before.balances)
  }

  @add_span(id, Interval { start: before.until, end: after.until, load })
  if after.balances.charge_since(before.balances) is some(charge) {
    @charges.insert((id, after.until), charge)
  }
}

// Adds an interval that starts where the last one ended, and doesn't cross midnight.
fn History.add_span(edit self, id: Str, interval: Interval) {
  var start: Int = interval.start
  if not calendar.is_midnight(interval.start)
      and @span_at(id, interval.start - 1) is some((earlier_start, earlier))
      and earlier.load == interval.load {
    start = earlier_start
  }

  @spans.put((id, start), Span { end: interval.end, load: interval.load })
}

// The last span that starts at or before `at`, with its start.
fn History.span_at(self, id: Str, at: Int) -> (Int, Span)? {
  for row in @spans.all().under(id).through((id, at)).reversed().limit(1) {
    return (row.key().1, row.value())
  }

  none
}

// Whether all of this interval has been reported already, with the same load.
pub fn History.has(self, id: Str, interval: Interval) -> Bool {
  (first_start, _) = @span_at(id, interval.start) else return false
  for row in @spans.all().under(id).from((id, first_start)) {
    span = row.value()
    if span.load != interval.load { return false }
    if span.end >= interval.end { return true }
  }

  false
}

// Visits the load from `from` up to `until`, in order. `from` has to be a time that has been
// reported.
pub fn History.each_interval(self, id: Str, from: Time, until: Time, visit: fn(Interval)) {
  (first_start, _) = @span_at(id, from) else panic("the history has every reported second")
  for row in @spans.all().under(id).from((id, first_start)) {
    (start, span) = (max(row.key().1, from), row.value())
    if start >= until { return }
    visit(Interval { start, end: min(span.end, until), load: span.load })
  }
}

// The credits charged for the processor and for the disk, in the month that `until` is in. A charge
// at the month's first midnight belongs to the month before.
pub fn History.month_charges(self, id: Str, until: Time) -> (Credits, Credits) {
  charges = @charges.all().under(id).after((id, calendar.month_start(until))).values()
  (charges.sum(charge => charge.cpu_credits), charges.sum(charge => charge.disk_credits))
}

// The balances at the start of the first report, or of a later day that has some reported load.
pub fn History.opening(self, id: Str, at: Time) -> Balances {
  @openings.get((id, at)) else panic("the first report and each day save their opening balances")
}
