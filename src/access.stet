// Who may see which database. Handlers look inside rows only through these functions, so each
// database that they get has its month's charges counted, however long ago it was saved.
import error
import server/http { SignedIn, Staff }
import server/private_rows { Private, Reader }
import server/saved_state { Tx }
import ./history { History }
import ./state { Database, State }

// A signed-in customer, who sees only their own databases.
pub check Customer { reader: Reader }

pub fn customer(caller: SignedIn<Text>) -> Customer {
  claim if succeeds { result.reader.owner == caller.id }

  if caller.role >= state.host_role { fail error.forbidden(code: "not_a_customer") }
  Customer { reader: private_rows.read_as(caller.id) }
}

// The customer that a change is made for. The proofs of the store's rules go by `tx`, and not by
// the route's caller.
pub fn customer_in(tx: Tx) -> Customer {
  claim if succeeds {
    result.reader.owner == tx.user_id and tx.role < state.host_role
  }

  if tx.role >= state.host_role { fail error.forbidden(code: "not_a_customer") }
  Customer { reader: private_rows.read_as(tx.user_id) }
}

// A host's route has checked this already, but a proof of the store's rules doesn't know that.
pub fn require_host(tx: Tx) {
  if tx.role < state.host_role { fail error.forbidden() }
}

pub fn Customer.id(self) -> Str { @reader.owner }

pub fn Customer.read(self, id: Str, stored: Private<Database>, past: History) -> Database? {
  claim (result is not none) == (stored.owner == @reader.owner)

  (try stored.read(@reader)).with_month_charges_counted(id, past)
}

// The database as it's stored. Someone else's gets 404, as if it didn't exist.
fn Customer.find(self, saved: State, id: Str) -> Database {
  claim succeeds == (saved.databases.row(id)?.owner == @reader.owner)

  // The proofs of the store's rules build on this.
  claim if succeeds {
    saved.databases.row(id) is some(stored)
      and stored.read(@reader) is some(found)
      and identical(found, result)
  }

  error.found(error.found(saved.databases.get(id)).read(@reader))
}

pub fn Customer.require_own(self, saved: State, id: Str) {
  claim succeeds == (saved.databases.row(id)?.owner == @reader.owner)

  _ = @find(saved, id)
}

pub fn Customer.open(self, saved: State, id: Str) -> Database {
  claim succeeds == (saved.databases.row(id)?.owner == @reader.owner)

  @find(saved, id).with_month_charges_counted(id, saved.history)
}

// Saves a change to a database, and returns what `open` would then. The change is made to the row
// as it's stored, since only a host may alter its balances, even to add the month's charges.
pub fn Customer.update<E>(
  self,
  edit saved: State,
  id: Str,
  change: fn(edit Database) fails E,
) -> Database {
  var database = @find(saved, id)
  change(edit database)
  saved.databases.put(id, Private(@id(), database))
  database.with_month_charges_counted(id, saved.history)
}

type Opening = opened(Database) | refused(error.Error)

fn Customer.try_to_open(self, saved: State, id: Str) -> Opening {
  :opened(@open(saved, id) catch refusal { return :refused(refusal) })
}

// Adding, changing or removing someone else's database makes no difference to what a customer gets
// from `open`, or to how they're refused. Nothing calls this: it's here to be proved.
pub fn others_stay_hidden(
  edit saved: State,
  viewer: Customer,
  asked_id: Str,
  other_id: Str,
  other: Private<Database>?,
) -> ProofOnly<Bool> fails nothing {
  claim result

  if saved.databases.get(other_id)?.owner == viewer.id() or other?.owner == viewer.id() {
    return proof_only(true)
  }

  before = viewer.try_to_open(saved, asked_id)
  if other is some(row) {
    saved.databases.put(other_id, row)
  } else {
    saved.databases.remove(other_id)
  }

  after = viewer.try_to_open(saved, asked_id)
  proof_only(identical(before, after))
}

// Hosts are the provider's own machines, and a database may move between them, so any host may see
// any database.
pub fn read_as_host(
  _host: Staff<Text>,
  id: Str,
  stored: Private<Database>,
  past: History,
) -> Database {
  found = stored.read(private_rows.read_as(stored.owner)) else panic("an owner can read their row")
  found.with_month_charges_counted(id, past)
}
