// The stored data, and the rules that every change to it has to pass.
import server/private_rows { Private }
import server/saved_state { Tx }
import server/store
import ./history { History }
import ./ledger { Ledger }

pub type Name = Text where 1 <= it.char_count() <= 100

pub data Database { name: Name, ledger: Ledger }

// A database that was saved before there were budgets has no count of this month's charges, so this
// finds them in its history. The next report saves the count.
pub fn Database.with_month_charges_counted(take self, id: Str, past: History) -> Database {
  if @ledger.knows_month_charges { return self }

  (cpu, disk) = past.month_charges(id, @ledger.until)
  Database { ..self, ledger: @ledger.with_month_charges(cpu, disk) }
}

pub type State {
  // By id. A row's owner is its customer. Anyone may sign up and add rows, and none is removed, so
  // they're kept on disk.
  pub databases: store.Table<Text, Private<Database>, store.OnDisk, DatabaseIndexes> =
    store.Table(),
  pub history: History = History.new(),
}

pub State is store.Tables

pub const storage = saved_state.Database<State>.new()

pub data DatabaseIndexes { customer: store.Index<Text> }

DatabaseIndexes is store.Indexes<Text, Private<Database>> {
  fn add_keys(edit self, _id: Text, stored: Private<Database>) { @customer.add(stored.owner) }
}

// The role of a caller who has one of HOST_TOKENS. No customer is ever given a role.
pub const host_role = 1

const max_databases = 10_000

fn opened(stored: Private<Database>) -> read Database {
  stored.read(private_rows.read_as(stored.owner)) else panic("an owner can read their row")
}

fn charged_cents(stored: Private<Database>) -> Int { opened(stored).ledger.balances.charged_cents }

// Whether at most 101 changes of plan would be waiting if the overdraft were turned off now.
fn has_room_to_stop(stored: Private<Database>) -> Bool {
  ledger = opened(stored).ledger
  ledger.waiting_changes() <= if ledger.current().plan.overdraft { 100 } else { 101 }
}

// Whether a closing has been brought forward, to a time that hasn't been reported.
fn closes_sooner(ledger: Ledger, earlier: Ledger) -> Bool {
  ledger.closes_at is some(at) and earlier.closes_at is some(was) and ledger.until < at < was
}

pub State is saved_state.Stored {
  keeps_members = true

  fn rules(before: State, after: State, edit tx: Tx) {
    // A new table won't compile until it's listed here.
    State { databases, history: past } = after

    is_host = tx.role >= host_role

    keeps_owner = databases.all_changes(before.databases, (_, was, now) => {
      was is none or now?.owner == was?.owner
    })

    kept_owner = tx.keeps_rule("a database is never removed, and never changes hands", keeps_owner)
    proved require kept_owner

    only_own = databases.all_changes(before.databases, (_, was, now) => {
      if is_host { was is not none } else { now?.owner == tx.user_id }
    })

    kept_only_own =
      tx.keeps_rule("a customer changes only their own databases, and a host adds none", only_own)
    proved require kept_only_own

    only_reports = databases.all_changes(before.databases, (_, was, now) => {
      (some(old_row), some(new_row)) = (was, now) else return true
      (earlier, later) = (opened(old_row), opened(new_row))
      if is_host { return earlier.ledger.until <= later.ledger.until }
      earlier.ledger.until == later.ledger.until
        and earlier.ledger.balances == later.ledger.balances
    })

    kept_only_reports = tx.keeps_rule("only a host moves a ledger, and only forward", only_reports)
    proved require kept_only_reports

    // A customer's request applies from the next second, so that second can't have been metered.
    only_past = databases.all_changes(before.databases, (_, was, now) => {
      until = opened(now else return true).ledger.until
      until <= tx.now.seconds() or until == opened(was else return false).ledger.until
    })

    kept_only_past = tx.keeps_rule("no ledger is moved past the server's clock", only_past)
    proved require kept_only_past

    keeps_choices = databases.all_changes(before.databases, (_, was, now) => {
      (some(old_row), some(new_row)) = (was, now) else return true
      (earlier, later) = (opened(old_row), opened(new_row))
      if not is_host and earlier.ledger.closes_at is none { return true }
      (earlier.ledger.closes_at == later.ledger.closes_at
          or (not is_host and closes_sooner(later.ledger, earlier.ledger)))
        and earlier.ledger.current().plan == later.ledger.current().plan
    })

    kept_choices =
      tx.keeps_rule("only a customer chooses a plan or closes, and closing is final", keeps_choices)
    proved require kept_choices

    fair_terms = databases.all_changes(before.databases, (_, was, now) => {
      balances = opened(now else return true).ledger.balances
      balances.may_follow(opened(was else return balances.fits_size()).ledger.balances)
    })

    kept_terms = tx.keeps_rule("a database is given only the terms of its size", fair_terms)
    proved require kept_terms

    charges_stay = past.charges.all_old_rows(before.history.charges, _ => false)
    kept_charges = tx.keeps_rule("a charge is never changed", charges_stay)
    proved require kept_charges

    listed = past.charges.total_change(before.history.charges, history.cents_of)
    totaled = databases.total_change(before.databases, charged_cents)
    kept_totals = tx.keeps_rule("the charges add up to the totals", listed == totaled)
    proved require kept_totals

    // A proof starts from any rows at all, so this lets off one that was over the limit. None is.
    few_waiting = databases.all_changes(before.databases, (_, was, now) => {
      has_room_to_stop(now else return true) or not has_room_to_stop(was else return false)
    })

    kept_few_waiting =
      tx.keeps_rule("at most 101 changes wait, with room to turn the overdraft off", few_waiting)
    proved require kept_few_waiting

    count = databases.count_by(it => it.customer, tx.user_id)
    tx.guard_rule(
      "a customer has at most 10,000 databases",
      count <= max_databases,
      message: "You have too many databases.",
    )
  }
}
