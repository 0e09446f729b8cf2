// The routes that customers call.
import json { Json }
import server/http { Created, Reply, Request, Response, SignedIn }
import server/private_rows { Private }
import server/verbs { Verbs }
import ./sizes { DatabaseSize, Plan }
import ./state { storage, Database, Name }

pub fn add_routes(edit router: http.Router<Text>) { router.write("POST /databases", create) }

data NewDatabase is Json { name: Name, size: DatabaseSize, overdraft: Bool = false }
data DatabaseView is Json { id: Text, name: Text, size: DatabaseSize, overdraft: Bool }

fn create(caller: SignedIn<Text>, request: Request, new: NewDatabase) -> Response {
  storage.write(request, caller, (state, tx) => {
    id = tx.new_id()
    database = Database { name: new.name, plan: Plan { size: new.size, overdraft: new.overdraft } }
    state.databases.insert(id, Private(tx.user_id, database))
    Created(DatabaseView { id, name: new.name, size: new.size, overdraft: new.overdraft }).respond()
  })
}
