// Who may see which database. Handlers look inside rows only through these functions.
import error
import server/http { SignedIn, Staff }
import server/private_rows { Private, Reader }
import server/saved_state { Tx }
import ./state { Database, State }

// A signed-in customer, who sees only their own databases.
pub check Customer { reader: Reader }

pub fn customer(caller: SignedIn<Text>) -> Customer {
  claim if succeeds { result.reader.owner == caller.id }

  if caller.role >= state.host_role { fail error.forbidden(code: "not_a_customer") }
  Customer { reader: private_rows.read_as(caller.id) }
}

// The customer that a change is made for. The proofs of the store's rules go by `tx`, and not by
// the route's caller.
pub fn customer_in(tx: Tx) -> Customer {
  claim if succeeds {
    result.reader.owner == tx.user_id and tx.role < state.host_role
  }

  if tx.role >= state.host_role { fail error.forbidden(code: "not_a_customer") }
  Customer { reader: private_rows.read_as(tx.user_id) }
}

// A host's route has checked this already, but a proof of the store's rules doesn't know that.
pub fn require_host(tx: Tx) {
  if tx.role < state.host_role { fail error.forbidden() }
}

pub fn Customer.id(self) -> Str { @reader.owner }

pub fn Customer.read(self, stored: Private<Database>) -> Database? {
  claim (result is not none) == (stored.owner == @reader.owner)

  stored.read(@reader)
}

// Someone else's database gets 404, as if it didn't exist.
pub fn Customer.open(self, saved: State, id: Str) -> Database {
  error.found(@read(error.found(saved.databases.get(id))))
}

// Hosts are the provider's own machines, and a database may move between them, so any host may see
// any database.
pub fn read_as_host(_host: Staff<Text>, stored: Private<Database>) -> Database {
  stored.read(private_rows.read_as(stored.owner)) else panic("an owner can read their row")
}
