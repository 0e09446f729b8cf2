// Proves that it doesn't matter where a host cuts a steady interval. Nothing here is ever run.
part of reports

// The ledger, moved to `start` if this is its first report.
fn started(before: Ledger, start: Time) -> Ledger {
  var ledger = copy before
  if ledger.since is none { ledger.begin(start) }
  ledger
}

// Whether `past` lists the charges that `earlier` did, and those of `interval`, and no others.
spec fn adds_charges(
  past: History,
  earlier: History,
  id: Str,
  start: Ledger,
  interval: Interval,
) -> Bool {
  every database: Text, at: Int {
    listed = earlier.charges.row((database, at))
    past.charges.row((database, at))
      == if database == id {
        charge_after(start, interval.load, interval.end, at, listed)
      } else {
        listed
      }
  }
}

data Step { next: Ledger, charge: Charge? }

// To a proof, this is none if a total overflows.
fn step(start: Ledger, load: Load, end: Time) -> Step? {
  next = start.after_step(load, end)
  Step { next, charge: next.balances.charge_since(start.balances) }
}

// The ledger once `load` has been reported up to `end`, or none if a total overflows on the way.
spec fn ledger_after(start: Ledger, load: Load, end: Time) -> Ledger? {
  decreases max(end - start.until, 0)

  if start.until >= end or start.is_closed() { return start }
  ledger_after((try step(start, load, end)).next, load, end)
}

// The charge that's then listed for the time `at`, if `listed` was there before.
spec fn charge_after(start: Ledger, load: Load, end: Time, at: Int, listed: Charge?) -> Charge? {
  decreases max(end - start.until, 0)

  if start.until >= end or start.is_closed() { return listed }
  Step { next, charge } = try step(start, load, end)
  charge_after(next, load, end, at, if at == next.until { charge else listed } else { listed })
}

proof fn runs_split(start: Ledger, part: Ledger, load: Load, cut: Time, end: Time) {
  require cut < end, ledger_after(start, load, cut) == some(part)
  require ledger_after(start, load, end) is not none, ledger_after(part, load, end) is not none
  decreases max(end - start.until, 0)

  claim ledger_after(part, load, end) == ledger_after(start, load, end)
  claim every at: Int, listed: Charge? {
    charge_after(part, load, end, at, charge_after(start, load, cut, at, listed))
      == charge_after(start, load, end, at, listed)
  }

  if start.until < cut and not start.is_closed() and step(start, load, end) is some(first) {
    steps_split(start, load, cut, end)
    if first.next.until <= cut {
      runs_split(first.next, part, load, cut, end)
    } else {
      // The cut is inside the first step, so the first part is that one short step.
      prove step(start, load, cut)?.next == part
      prove every at: Int, listed: Charge? { charge_after(start, load, cut, at, listed) == listed }
    }
  }
}

// A cut either leaves the first step as it is, or makes two of it, and only the second charges.
proof fn steps_split(start: Ledger, load: Load, cut: Time, end: Time) {
  require start.until < cut < end, not start.is_closed()

  claim if step(start, load, end) is some(whole) and step(start, load, cut) is some(first) {
    if whole.next.until <= cut {
      first == whole
    } else {
      first.next.until == cut
        and not first.next.is_closed()
        and first.charge is none
        and if step(first.next, load, end) is some(second) { second == whole }
    }
  }

  ledger.splitting_changes_nothing(start, load, cut, end)
}

// A steady interval leaves the same ledger and the same listed charges whether it's sent whole or
// in two parts. The first part ends at `cut`, and the second may repeat some of it, from `resume`.
// If nothing is repeated, the parts are accepted just when the whole is.
pub fn splitting_changes_nothing(
  start: Ledger,
  past: History,
  id: Str,
  whole: Interval,
  cut: Time,
  resume: Time,
) -> ProofOnly<Bool> fails nothing {
  require whole.start < cut < whole.end, resume <= cut

  claim result

  var unsplit = Books { ledger: start, past: copy past }
  var split = Books { ledger: start, past: copy past }

  // allow(lost-edit): the two copies are only compared
  takes_whole = unsplit.accepts(id, whole)

  // allow(lost-edit): the two copies are only compared
  takes_first = split.accepts(id, Interval { ..whole, end: cut })
  spec part = split.ledger

  // An accepted first part of new time ends just at the cut, unless the database closes before it.
  prove if takes_first and whole.start >= start.until {
    part.until == cut or part.until < cut and part.is_closed()
  }

  takes_parts = takes_first and split.accepts(id, Interval { ..whole, start: resume })
  if not (takes_whole and takes_parts) {
    repeats = whole.start < start.until or resume < cut
    return proof_only(repeats or takes_whole == takes_parts)
  }

  proof runs_split(started(start, whole.start), part, whole.load, cut, whole.end)

  // Only the first part can be a first report, so the second goes on from where that one ended.
  prove started(part, resume) == part

  // The ledgers agree.
  prove split.ledger == unsplit.ledger

  // So do this database's charges, and no other's were touched.
  prove every at: Int {
    split.past.charges.row((id, at)) == unsplit.past.charges.row((id, at))
  }

  proof_only(split.agrees_with(unsplit))
}

data Books { ledger: Ledger, past: History }

spec fn Books.agrees_with(self, other: Books) -> Bool {
  @ledger == other.ledger and every database: Text, at: Int {
    @past.charges.row((database, at)) == other.past.charges.row((database, at))
  }
}

fn Books.accepts(edit self, id: Str, interval: Interval) -> Bool {
  apply(edit @ledger, edit @past, id, interval) catch _ { return false }
  true
}
