// The stored data, and the rules that every change to it has to pass.
part rules

import server/private_rows { Private }
import server/saved_state { Tx }
import server/store
import ./history { History }
import ./ledger { Ledger }

pub type Name = Text where 1 <= it.char_count() <= 100

pub data Database { name: Name, ledger: Ledger }

// A database that was saved before there were budgets has no count of this month's charges, so this
// finds them in its history. The next report saves the count.
pub fn Database.with_month_charges_counted(take self, id: Str, past: History) -> Database {
  if @ledger.knows_month_charges { return self }

  (cpu, disk) = past.month_charges(id, @ledger.until)
  Database { ..self, ledger: @ledger.with_month_charges(cpu, disk) }
}

pub type State {
  // By id. A row's owner is its customer. Anyone may sign up and add rows, and none is removed, so
  // they're kept on disk.
  pub databases: store.Table<Text, Private<Database>, store.OnDisk, DatabaseIndexes> =
    store.Table(),
  pub history: History = History.new(),
}

pub State is store.Tables

pub const storage = saved_state.Database<State>.new()

pub data DatabaseIndexes { customer: store.Index<Text> }

DatabaseIndexes is store.Indexes<Text, Private<Database>> {
  fn add_keys(edit self, _id: Text, stored: Private<Database>) { @customer.add(stored.owner) }
}

// The role of a caller who has one of HOST_TOKENS. No customer is ever given a role.
pub const host_role = 1

pub State is saved_state.Stored {
  keeps_members = true

  // Each rule has a function in rules.stet.
  fn rules(before: State, after: State, edit tx: Tx) {
    // A new table won't compile until it's listed here.
    State { databases: _, history: _ } = after

    is_host = tx.role >= host_role

    kept_owner = tx.keeps_rule(
      "a database is never removed, and never changes hands",
      owners_stay(before, after),
    )
    proved require kept_owner

    kept_only_own = tx.keeps_rule(
      "a customer changes only their own databases, and a host adds none",
      only_owners_and_hosts_edit(before, after, tx.user_id, is_host),
    )
    proved require kept_only_own

    kept_only_reports = tx.keeps_rule(
      "only a host moves a ledger, and only forward",
      only_hosts_move_ledgers(before, after, is_host),
    )
    proved require kept_only_reports

    kept_only_past = tx.keeps_rule(
      "no ledger is moved past the server's clock",
      ledgers_stay_behind_the_clock(before, after, tx.now),
    )
    proved require kept_only_past

    kept_choices = tx.keeps_rule(
      "only a customer chooses a plan or closes, and a closing only comes sooner",
      choices_are_allowed(before, after, is_host),
    )
    proved require kept_choices

    kept_terms = tx.keeps_rule(
      "a database is given only the terms of its size",
      terms_fit_sizes(before, after),
    )
    proved require kept_terms

    kept_charges = tx.keeps_rule("a charge is never changed", charges_stay(before, after))
    proved require kept_charges

    kept_totals = tx.keeps_rule("the charges add up to the totals", charges_add_up(before, after))
    proved require kept_totals

    kept_few_waiting = tx.keeps_rule(
      "at most 101 changes wait, with room to turn the overdraft off",
      few_changes_wait(before, after),
    )
    proved require kept_few_waiting

    tx.guard_rule(
      "a customer has at most 10,000 databases",
      has_few_databases(after, tx.user_id),
      message: "You have too many databases.",
    )
  }
}
