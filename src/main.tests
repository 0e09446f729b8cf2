// These tests run the real server on a simulated network, disk and clock.
import json
import server/access_test { Customer }
import server/request_search
import server/scenarios { TestClient, anonymous, as_user, kill, start }

with scenarios

fn with_server(scene: fn()) { scenarios.run(main, scene) }

fn enter(route: Str, name: Str) -> TestClient {
  as_user(name).with_login(anonymous().post(route, "name={name}&password={name}+password", :form))
}

fn sign_up(name: Str) -> TestClient { enter("/join", name) }

test "a database is created once for each idempotency key, even after a crash" {
  with_server(() => {
    ann = sign_up("ann").with_header("idempotency-key", "k")
    first = ann.post("/databases", `{"name":"shop","size":"micro"}`)
    expect first.status() == 201 and first.json_at("overdraft") == "false"

    kill()
    start([])
    expect ann.post("/databases", `{"name":"shop","size":"micro"}`).body == first.body
  })
}

test "a database needs a customer, a name and a size that's on offer" {
  with_server(() => {
    ann = sign_up("ann")
    expect anonymous().post("/databases", `{"name":"shop","size":"micro"}`).status() == 401
    expect ann.post("/databases", `{"name":"","size":"micro"}`).status() == 400
    expect ann.post("/databases", `{"name":"shop","size":"vast"}`).status() == 400
  })
}

fn create(customer: TestClient, size: Str, overdraft: Bool) -> Text {
  body = json.object().put("name", customer.name).put("size", size).put("overdraft", overdraft)
  customer.post("/databases", body.finish()).text_at("id")
}

test "a new database has its starter credits, and only its customer sees it" {
  with_server(() => {
    (ann, bo) = (sign_up("ann"), sign_up("bo"))
    id = create(ann, "micro", overdraft: false)
    shown = ann.get("/databases/{id}")
    expect shown.int_at("cpu.starter") == 1_800_000 and shown.int_at("cpu.savings") == 0
    expect shown.int_at("disk.starter") == 1_000_000 and shown.int_at("disk.baseline") == 250
    expect bo.get("/databases/{id}").status() == 404
    expect bo.get("/databases").int_at("databases.size") == 0
  })
}

test "databases are listed in pages" {
  with_server(() => {
    ann = sign_up("ann")
    for _ in 0..3 { _ = create(ann, "nano", overdraft: false) }
    first = ann.get("/databases?limit=2")
    second = ann.get("/databases?limit=2&from={first.text_at("next")}")
    expect first.int_at("databases.size") == 2 and second.int_at("databases.size") == 1
    expect second.json_at("next") == "null"
  })
}

// The next tests find each route by themselves.
fn set_up_customer(name: Str) -> Customer {
  (owner, spare) = (sign_up(name), enter("/login", name))
  _ = create(owner, "nano", overdraft: true)
  Customer { people: [owner], leavers: [(spare, spare.new_request("POST", "/logout", ""))] }
}

test "each route keeps customers apart" {
  set_time_limit(5m)
  access_test.run(with_server, set_up_customer)
}

test "no sequence of requests breaks a rule" (seed: request_search.Seed) {
  request_search.run(with_server, seed, set_up_customer)
}
