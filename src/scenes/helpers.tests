// What the scenes share. A scene runs the real server on a simulated network, disk and clock.
import json
import time
import server/access_test { Customer }
import server/scenarios { Reply, TestClient, anonymous, as_user, move_clock }
import ../balances { Load }
import ../calendar { day }
import ../main
import ../sizes { Plan }
import ../workloads { Routine }

with scenarios

// Times

// A scene starts just after 09:00 on 2027-03-01. Its times count seconds from midnight 28 days
// earlier, which is the start of February.
const origin = 1_801_440_000

pub const hour = 3_600
pub const november = -92 * day
pub const december = -62 * day
pub const january = -31 * day
pub const january_7 = january + 6 * day
pub const opening = 28 * day + 9 * hour

pub fn at(seconds: Int) -> Text { "{calendar.timestamp(origin + seconds)}" }

// When a scene's clock is, in its own seconds.
pub fn clock() -> Int { Clock.now().seconds() - origin }

// Sets the server's clock to this many hours into the day that a scene starts on.
pub fn set_clock(hours: Int) { move_clock_to(28 * day + hours * hour) }

fn move_clock_to(seconds: Int) { move_clock(Duration.from_seconds(seconds - clock())) }

// The server and its callers

const host_token = "a-token-for-the-first-host"

pub fn with_server(scene: fn()) { with_files([], scene) }

fn with_files(files: [(Str, [u8])], scene: fn()) {
  scenarios.run(main.main, settings: ["HOST_TOKENS=rack1:{host_token}"], files: files, scene)
}

pub fn host() -> TestClient {
  as_user("rack1").with_header("authorization", "Bearer {host_token}")
}

fn enter(route: Str, name: Str) -> TestClient {
  as_user(name).with_login(anonymous().post(route, "name={name}&password={name}+password", :form))
}

pub fn sign_up(name: Str) -> TestClient { enter("/join", name) }

// Databases

pub const nano = Plan { size: :nano, overdraft: false }
pub const micro = Plan { size: :micro, overdraft: false }
pub const borrowing_nano = Plan { ..nano, overdraft: true }

// Registers a database that's named after its customer, and returns its id.
pub fn register(customer: TestClient, plan: Plan) -> Text {
  var body = json.object().put("name", customer.name).put("size", plan.size.name)
  body = body.put("overdraft", plan.overdraft)
  if plan.cpu_budget_cents is some(cents) { body = body.put("cpu_budget_cents", cents) }
  if plan.disk_budget_cents is some(cents) { body = body.put("disk_budget_cents", cents) }
  if plan.cpu_top_speed is some(speed) { body = body.put("cpu_top_speed", speed) }
  if plan.disk_top_speed is some(speed) { body = body.put("disk_top_speed", speed) }
  customer.post("/databases", body.finish()).text_at("id")
}

// Runs a scene with Ann and the id of her new database. The clock is first put back to `on`.
pub fn with_database(plan: Plan, on: Int? = none, scene: fn(TestClient, Text)) {
  with_server(() => {
    if on is some(date) { move_clock_to(date) }
    ann = sign_up("ann")
    scene(ann, register(ann, plan))
  })
}

// The store's files, as the last build without budgets saved them. Ann has a nano with an
// overdraft, which was flat out for the first hour of 1 and of 4 January, and at its baseline
// between those.
const before_budgets = embed "../../test/before-budgets/"

// Runs a scene on those files, with Ann and the id of her database.
pub fn with_database_from_before_budgets(scene: fn(TestClient, Text)) {
  paths = before_budgets.map(((name, _)) => "data/{name}")
  with_files(List.filled_by(paths.size, i => (paths[i][..], before_budgets[i].1)), () => {
    ann = enter("/login", "ann")
    scene(ann, ann.get("/databases").text_at("databases.0.id"))
  })
}

// A customer with a database and some charges, for the tests that find each route by themselves.
pub fn set_up_customer(name: Str) -> Customer {
  (owner, spare) = (sign_up(name), enter("/login", name))
  id = register(owner, borrowing_nano)
  _ = report(id, 25 * day, 28 * day, 500, 500)
  Customer {
    people: [owner],
    staff: [host()],
    staff_only: ["/host/*"],
    leavers: [(spare, spare.new_request("POST", "/logout", ""))],
  }
}

// Resizes a nano to micro and back in turn, each time in a second of its own.
pub fn pile_up_changes(customer: TestClient, id: Str, count: Int, apart: Duration = 1s) {
  for i in 0..count {
    body = if i % 2 == 0 { `{"size":"micro"}` } else { `{"size":"nano"}` }
    expect customer.patch("/databases/{id}", body).status() == 200
    move_clock(apart)
  }
}

// Reports

pub fn interval(start: Int, end: Int, cpu: Int, disk: Int) -> Text {
  json.object()
    .put("start", at(start))
    .put("end", at(end))
    .put("cpu", cpu)
    .put("disk", disk)
    .finish()
}

pub fn report_all(id: Str, intervals: List<Text>) -> Reply {
  host().post("/host/databases/{id}/reports", `{"intervals":[` + intervals.join(",") + "]}")
}

pub fn report(id: Str, start: Int, end: Int, cpu: Int, disk: Int) -> Reply {
  report_all(id, [interval(start, end, cpu, disk)])
}

pub fn report_daily(id: Str, start: Int, end: Int, routine: Routine) -> Reply {
  report_all(id, routine.intervals(origin + start, origin + end).map(part => {
    interval(part.start - origin, part.end - origin, part.load.cpu, part.load.disk)
  }))
}

pub const quiet = Load { cpu: 20, disk: 20 }

pub const office_hours = Routine {
  parts: [(9 * hour, quiet), (17 * hour, Load { ..quiet, cpu: 320 }), (day, quiet)],
}

// A nano with 30 quiet days that end at a midnight. Ten days before the end it has some spikes, one
// after another, each given as its seconds, its `cpu` and its `disk`.
pub fn quiet_month(customer: TestClient, spikes: [(Int, Int, Int)]) -> Text {
  id = register(customer, nano)
  var until = 18 * day, intervals: List<Text> = [interval(-2 * day, until, 20, 20)]
  for (seconds, cpu, disk) in spikes {
    intervals.push(interval(until, until + seconds, cpu, disk))
    until += seconds
  }

  expect report_all(id, intervals + [interval(until, 28 * day, 20, 20)]).status() == 200
  id
}

// Replies

// A field of a reply, in a scene's own seconds.
pub fn time_at(reply: Reply, field: Str) -> Int? {
  if reply.json_at(field) == "null" { return none }
  (time.parse(reply.text_at(field)) else panic("it's a time")).seconds() - origin
}

pub fn is_too_many(reply: Reply) -> Bool {
  reply.status() == 409 and reply.text_at("error") == "too_many_changes"
}

// All the processor credits that a database has borrowed, and not earned back.
pub fn borrowed(shown: Reply) -> Int { shown.int_at("cpu.overdraft") + shown.int_at("cpu.charged") }

// Whether a nano that has no credits borrows, if it's flat out from `start` to `end`.
pub fn borrows(customer: TestClient, id: Str, start: Int, end: Int) -> Bool {
  expect report(id, 28 * day, start, 1_000, 0).status() == 200
  before = borrowed(customer.get("/databases/{id}"))
  expect report(id, start, end, 1_000, 0).status() == 200
  borrowed(customer.get("/databases/{id}")) > before
}

// For a nano with no budget, which was flat out for the first hour of 1 and of 4 January.
pub fn expect_earlier_charges_to_count(ann: TestClient, id: Str) {
  (path, advice) = ("/databases/{id}", "/host/databases/{id}")
  shown = ann.get(path)
  expect shown.int_at("cpu.charged") == 1_440_000 and shown.int_at("cpu.overdraft") == 3_240_000
  expect shown.json_at("cpu_budget_cents") == "null" and shown.json_at("cpu.can_borrow") == "null"
  expect shown.json_at("cpu_top_speed") == "null" and shown.json_at("disk_top_speed") == "null"

  expect ann.patch(path, `{"cpu_budget_cents":20}`).int_at("cpu.can_borrow") == 120_000
  for (client, list) in [(ann, "/databases"), (host(), "/host/databases")] {
    expect client.get(list).int_at("databases.0.cpu.can_borrow") == 120_000
    expect client.get("{list}/{id}").int_at("cpu.can_borrow") == 120_000
  }

  expect ann.get("{path}/forecast").text_at("cpu.at_peak.throttle_at") == "2027-01-04T01:02:13Z"

  lowered = ann.patch(path, `{"cpu_budget_cents":10}`)
  expect lowered.int_at("cpu.can_borrow") == 0 and lowered.int_at("cpu.overdraft") == 3_240_000
  expect host().get(advice).int_at("cpu.limit") == 100
  expect ann.patch(path, `{"cpu_budget_cents":null}`).json_at("cpu.can_borrow") == "null"
}
