// Whether a change keeps each of the rules that `State.rules` names, in the same order.
part of state

fn opened(stored: Private<Database>) -> read Database {
  stored.read(private_rows.read_as(stored.owner)) else panic("an owner can read their row")
}

// Tests the earlier and the later ledger of each database that was edited.
fn all_edits(before: State, after: State, is_allowed: fn(Ledger, Ledger) -> Bool) -> Bool {
  after.databases.all_changes(before.databases, (_, was, now) => {
    (some(old_row), some(new_row)) = (was, now) else return true
    is_allowed(opened(old_row).ledger, opened(new_row).ledger)
  })
}

fn owners_stay(before: State, after: State) -> Bool {
  after.databases.all_changes(
    before.databases,
    (_, was, now) => was is none or now?.owner == was?.owner,
  )
}

fn only_owners_and_hosts_edit(before: State, after: State, user_id: Str, is_host: Bool) -> Bool {
  after.databases.all_changes(before.databases, (_, was, now) => {
    if is_host { was is not none } else { now?.owner == user_id }
  })
}

fn only_hosts_move_ledgers(before: State, after: State, is_host: Bool) -> Bool {
  all_edits(before, after, (earlier, later) => {
    if is_host { return earlier.until <= later.until }
    earlier.until == later.until and earlier.balances == later.balances
  })
}

// A customer's request applies from the next second, so that second can't have been metered.
fn ledgers_stay_behind_the_clock(before: State, after: State, clock: Moment) -> Bool {
  after.databases.all_changes(before.databases, (_, was, now) => {
    until = opened(now else return true).ledger.until
    until <= clock.seconds() or until == opened(was else return false).ledger.until
  })
}

// These three are tested together, since each pass over a change costs every report some time.
fn choices_are_allowed(before: State, after: State, is_host: Bool) -> Bool {
  all_edits(before, after, (earlier, later) => {
    only_customers_choose_plans(earlier, later, is_host)
      and only_customers_close(earlier, later, is_host)
      and closing_only_comes_sooner(earlier, later)
  })
}

// Even its customer can't change a closed database's plan.
fn only_customers_choose_plans(earlier: Ledger, later: Ledger, is_host: Bool) -> Bool {
  may_choose = not is_host and earlier.closes_at is none
  may_choose or earlier.current().plan == later.current().plan
}

fn only_customers_close(earlier: Ledger, later: Ledger, is_host: Bool) -> Bool {
  not is_host or earlier.closes_at == later.closes_at
}

// A closing is never undone, put off, or brought forward into time that has been reported.
fn closing_only_comes_sooner(earlier: Ledger, later: Ledger) -> Bool {
  was = earlier.closes_at else return true
  later.closes_at is some(at) and (at == was or later.until < at < was)
}

fn terms_fit_sizes(before: State, after: State) -> Bool {
  after.databases.all_changes(before.databases, (_, was, now) => {
    balances = opened(now else return true).ledger.balances
    balances.may_follow(opened(was else return balances.fits_size()).ledger.balances)
  })
}

fn charges_stay(before: State, after: State) -> Bool {
  after.history.charges.all_old_rows(before.history.charges, _ => false)
}

fn charges_add_up(before: State, after: State) -> Bool {
  listed = after.history.charges.total_change(before.history.charges, history.cents_of)
  listed == after.databases.total_change(before.databases, charged_cents)
}

fn charged_cents(stored: Private<Database>) -> Int { opened(stored).ledger.balances.charged_cents }

// A proof starts from any rows at all, so this lets off one that was over the limit. None is.
fn few_changes_wait(before: State, after: State) -> Bool {
  after.databases.all_changes(before.databases, (_, was, now) => {
    has_room_to_stop(now else return true) or not has_room_to_stop(was else return false)
  })
}

// Whether at most 101 changes of plan would be waiting if the overdraft were turned off now.
fn has_room_to_stop(stored: Private<Database>) -> Bool {
  ledger = opened(stored).ledger
  ledger.waiting_changes() <= if ledger.current().plan.overdraft { 100 } else { 101 }
}

const max_databases = 10_000

fn has_few_databases(after: State, user_id: Str) -> Bool {
  after.databases.count_by(it => it.customer, user_id) <= max_databases
}
