// Who may see which database. Handlers look inside rows only through these functions.
import error
import server/http { SignedIn }
import server/private_rows { Private, Reader }
import ./state { Database, State }

// A signed-in customer, who sees only their own databases.
pub check Customer { reader: Reader }

pub fn customer(caller: SignedIn<Text>) -> Customer {
  claim if succeeds { result.reader.owner == caller.id }

  Customer { reader: private_rows.read_as(caller.id) }
}

pub fn Customer.read(self, stored: Private<Database>) -> Database? {
  claim (result is not none) == (stored.owner == @reader.owner)

  stored.read(@reader)
}

// Someone else's database gets 404, as if it didn't exist.
pub fn Customer.open(self, state: State, id: Str) -> Database {
  error.found(@read(error.found(state.databases.get(id))))
}
