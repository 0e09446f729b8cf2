// The routes that customers call.
import error
import json { Json }
import server/http { Anyone, Created, Reply, Request, Response, SignedIn }
import server/private_rows { Private }
import server/verbs { Verbs }
import ./access
import ./calendar { Time }
import ./forecast { Forecast }
import ./ledger { Ledger }
import ./meter { TopSpeed }
import ./replay { Comparison, Question }
import ./sizes { Budget, DatabaseSize, Plan }
import ./state { storage, Database, Name }
import ./views { ChargePage, DatabaseView, PageWanted }

pub fn add_routes(edit router: http.Router<Text>) {
  router.write("POST /databases", create)
  router.read("GET /databases", list)
  router.read("GET /databases/:id", show)
  router.write("PATCH /databases/:id", change)
  router.write("DELETE /databases/:id", close)
  router.read("GET /databases/:id/charges", charges)
  router.read("GET /databases/:id/forecast", show_forecast)
  router.read("GET /databases/:id/replay", show_replay)
  router.read("GET /sizes", (_: Anyone) => views.catalog())
}

// A database may have been running before it's registered, and its host can report that load too.
const max_backfill = 90 * calendar.day

// What a customer chooses when they register a database, and may change later.
data Choices is Json {
  name: Name,
  size: DatabaseSize,
  overdraft: Bool = false,
  cpu_budget_cents: Budget? = none,
  disk_budget_cents: Budget? = none,
  cpu_top_speed: TopSpeed? = none,
  disk_top_speed: TopSpeed? = none,
}

fn Choices.of(database: Database) -> Choices {
  Plan { size, overdraft, cpu_budget_cents, disk_budget_cents, cpu_top_speed, disk_top_speed } =
    database.ledger.current().plan
  Choices {
    name: database.name,
    size,
    overdraft,
    cpu_budget_cents,
    disk_budget_cents,
    cpu_top_speed,
    disk_top_speed,
  }
}

fn Choices.plan(self) -> Plan {
  Choices {
    size,
    overdraft,
    cpu_budget_cents,
    disk_budget_cents,
    cpu_top_speed,
    disk_top_speed,
    ..,
  } = self

  Plan { size, overdraft, cpu_budget_cents, disk_budget_cents, cpu_top_speed, disk_top_speed }
}

fn create(caller: SignedIn<Text>, request: Request, new: Choices) -> Response {
  storage.write(request, caller, (state, tx) => {
    customer = access.customer_in(tx)
    id = tx.new_id()
    earliest = calendar.second_of(tx.now) - max_backfill
    database = Database { name: new.name, ledger: Ledger(new.plan(), earliest) }
    state.databases.insert(id, Private(customer.id(), database))
    Created(views.database_view(id, database)).respond()
  })
}

data DatabasePage { databases: List<DatabaseView>, next: Text? }
DatabasePage is Json { writes_null = true }

fn list(caller: SignedIn<Text>, request: Request, wanted: PageWanted) -> DatabasePage {
  storage.read(request, state => {
    customer = access.customer(caller)
    rows = state.databases.all_with_key(it => it.customer, customer.id())
    page = rows.page(wanted.from, wanted.limit, (id, stored) => {
      views.database_view(id, try customer.read(id, stored, state.history))
    })

    DatabasePage { databases: page.items, next: page.next }
  })
}

fn show(caller: SignedIn<Text>, request: Request, id: Str) -> DatabaseView {
  storage.read(request, state => {
    views.database_view(id, access.customer(caller).open(state, id))
  })
}

// Changes of plan pile up only while a database's host isn't reporting. Turning the overdraft off
// can make it one more, but only once, since turning it on again needs room.
const max_waiting_changes = 100

fn choose_plan(edit ledger: Ledger, plan: Plan, now: Time) {
  // However many changes are waiting, a customer may keep their plan, or just stop borrowing. Any
  // other choice is refused just if it leaves more than 100.
  spec had = (old ledger).chosen_plan()
  claim if plan == had or plan == Plan { ..had, overdraft: false } {
    succeeds
  } else {
    succeeds == (ledger.waiting_changes() <= 100)
  }

  // A choice that's accepted applies to every second after both `now` and the reports.
  claim if succeeds {
    every at: Int {
      if at > now and at > ledger.until { ledger.plan_at(at) == plan }
    }
  }

  earlier = ledger.current().plan
  needs_room = plan != earlier and plan != Plan { ..earlier, overdraft: false }
  ledger.change_plan(plan, now)
  if needs_room and ledger.waiting_changes() > max_waiting_changes {
    fail error.conflict("wait for its host to report", code: "too_many_changes")
  }
}

fn change(
  caller: SignedIn<Text>,
  request: Request,
  id: Str,
  patch: http.Patch<Choices>,
) -> Response {
  storage.write(request, caller, (state, tx) => {
    changed = access.customer_in(tx).update(edit state, id, database => {
      if database.ledger.closes_at is not none {
        fail error.conflict("it's closed", code: "closed")
      }

      chosen = patch.applied_to(Choices.of(database))
      database.name = chosen.name
      choose_plan(edit database.ledger, chosen.plan(), calendar.second_of(tx.now))
    })

    http.json_of(200, views.database_view(id, changed))
  })
}

// The database stays listed, with its history and its charges.
fn close(caller: SignedIn<Text>, request: Request, id: Str) -> Response {
  storage.write(request, caller, (state, tx) => {
    closed = access.customer_in(tx)
      .update(edit state, id, database => { database.ledger.close(calendar.second_of(tx.now)) })

    http.json_of(200, views.database_view(id, closed))
  })
}

fn charges(caller: SignedIn<Text>, request: Request, id: Str, wanted: PageWanted) -> ChargePage {
  // Charges aren't private rows, so only this check keeps them from other customers.
  claim before views.charge_page(_, listed, _) {
    access.Customer.require_own(_, _, listed) returned _
  }

  storage.read(request, state => {
    access.customer(caller).require_own(state, id)
    views.charge_page(state.history, id, wanted)
  })
}

fn show_forecast(caller: SignedIn<Text>, request: Request, id: Str) -> Forecast {
  storage.read(request, state => {
    database = access.customer(caller).open(state, id)
    forecast.for_database(id, database, state.history)
  })
}

fn show_replay(
  caller: SignedIn<Text>,
  request: Request,
  id: Str,
  question: Question,
) -> Comparison {
  storage.read(request, state => {
    database = access.customer(caller).open(state, id)
    replay.compare_sizes(id, database, state.history, question)
  })
}
