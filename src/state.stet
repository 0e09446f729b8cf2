// The stored data, and the rules that every change to it has to pass.
import server/private_rows { Private }
import server/saved_state { Tx }
import server/store
import ./ledger { Ledger }

pub type Name = Text where 1 <= it.char_count() <= 100

pub data Database { name: Name, ledger: Ledger }

pub type State {
  // By id. A row's owner is its customer.
  pub databases: store.Table<Text, Private<Database>, store.InMemory, DatabaseIndexes> =
    store.Table(),
}

pub State is store.Tables

pub const storage = saved_state.Database<State>.new()

pub data DatabaseIndexes { customer: store.Index<Text> }

DatabaseIndexes is store.Indexes<Text, Private<Database>> {
  fn add_keys(edit self, _id: Text, stored: Private<Database>) { @customer.add(stored.owner) }
}

const max_databases = 10_000

pub State is saved_state.Stored {
  keeps_members = true

  fn rules(before: State, after: State, edit tx: Tx) {
    // A new table won't compile until it's listed here.
    State { databases } = after

    only_own = databases.all_changes(before.databases, (_, was, now) => {
      now?.owner == tx.user_id and (was is none or was?.owner == tx.user_id)
    })

    tx.guard_rule("a customer changes only their own databases, and removes none", only_own)

    count = databases.count_by(it => it.customer, tx.user_id)
    tx.guard_rule(
      "a customer has at most 10,000 databases",
      count <= max_databases,
      message: "You have too many databases.",
    )
  }
}
