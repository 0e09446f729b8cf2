// Registering databases, and what's shown of them, their charges and the sizes.
import server/scenarios { anonymous, kill, start }
import ../calendar { day }
import ../sizes { Plan }
import ./helpers {
  borrowing_nano, december, host, interval, january_7, micro, nano, register, report, report_all,
  sign_up, with_database, with_server,
}

with scenarios

test "anyone can see the sizes" {
  with_server(() => {
    expect anonymous().get("/sizes").json_at("sizes.1.cpu")
      == `{"baseline":200,"peak":2000,"cap":17280000,"starter":1800000,"overdraft_credits_per_cent":240000}`
    expect anonymous().get("/sizes").json_at("sizes.1.disk")
      == `{"baseline":250,"peak":3000,"cap":5400000,"starter":1000000,"overdraft_credits_per_cent":200000}`
  })
}

test "a database is created once for each idempotency key, even after a crash" {
  with_server(() => {
    ann = sign_up("ann").with_header("idempotency-key", "k")
    first = ann.post("/databases", `{"name":"shop","size":"micro"}`)
    expect first.status() == 201 and first.json_at("overdraft") == "false"

    kill()
    start([])
    expect ann.post("/databases", `{"name":"shop","size":"micro"}`).body == first.body
  })
}

test "a database needs a customer, a name and a size that's on offer" {
  with_server(() => {
    ann = sign_up("ann")
    expect anonymous().post("/databases", `{"name":"shop","size":"micro"}`).status() == 401
    expect ann.post("/databases", `{"name":"","size":"micro"}`).status() == 400
    expect ann.post("/databases", `{"name":"shop","size":"vast"}`).status() == 400
  })
}

test "a budget is a whole number up to 1,000,000, a top speed one from 1 to 10,000,000, or null" {
  (setting, least, most) = each(("budget_cents", 0, 1_000_000), ("top_speed", 1, 10_000_000))
  plan = Plan { ..borrowing_nano, cpu_budget_cents: 100, disk_budget_cents: 50, cpu_top_speed: 400 }
  with_database(plan, (ann, id) => {
    (path, field) = ("/databases/{id}", "{each("cpu", "disk")}_{setting}")
    body = `{"name":"other","size":"nano","FIELD":VALUE}`.replace("FIELD", field)
    before = ann.get("/databases").body
    for value in ["-1", "{least - 1}", "{most + 1}", "1.5", `"100"`, "true", "[]", "\{}"] {
      expect ann.post("/databases", body.replace("VALUE", value)).status() == 400
      expect ann.patch(path, body.replace("VALUE", value)).status() == 400
    }

    expect ann.patch(path, `{"overdraft":null}`).status() == 400
    expect ann.get("/databases").body == before
    for value in ["{least}", "{most}", "null", "null"] {
      expect ann.post("/databases", body.replace("VALUE", value)).json_at(field) == value
      expect ann.patch(path, body.replace("VALUE", value)).json_at(field) == value
    }
  })
}

test "a new database has its starter credits, and only its customer sees it" {
  with_server(() => {
    (ann, bo) = (sign_up("ann"), sign_up("bo"))
    id = register(ann, micro)
    shown = ann.get("/databases/{id}")
    expect shown.int_at("cpu.starter") == 1_800_000 and shown.int_at("cpu.savings") == 0
    expect shown.int_at("disk.starter") == 1_000_000 and shown.int_at("disk.baseline") == 250
    expect bo.get("/databases/{id}").status() == 404
    expect bo.get("/databases").int_at("databases.size") == 0
  })
}

test "databases are listed in pages" {
  with_server(() => {
    ann = sign_up("ann")
    for _ in 0..3 { _ = register(ann, nano) }
    first = ann.get("/databases?limit=2")
    second = ann.get("/databases?limit=2&from={first.text_at("next")}")
    expect first.int_at("databases.size") == 2 and second.int_at("databases.size") == 1
    expect second.json_at("next") == "null"
  })
}

test "a customer is shown each figure of both meters, and each part of a charge" {
  with_database(Plan { size: :micro, overdraft: true }, (ann, id) => {
    _ = report_all(id, [
      interval(0, 2 * day, 300, 400),
      interval(2 * day, 2 * day + 10, 2_500, 3_020),
    ])
    shown = ann.get("/databases/{id}")
    expect shown.json_at("cpu")
      == `{"baseline":200,"peak":2000,"cap":17280000,"starter":0,"savings":0,"overdraft":8658000,`
        + `"due_at_midnight":8640000,"charged":6840000,"slowed_seconds":10,"unserved":5000,`
        + `"can_borrow":null}`
    expect shown.json_at("disk")
      == `{"baseline":250,"peak":3000,"cap":5400000,"starter":0,"savings":0,"overdraft":12987500,`
        + `"due_at_midnight":12960000,"charged":11960000,"slowed_seconds":10,"unserved":200,`
        + `"can_borrow":null}`
    expect ann.get("/databases/{id}/charges").json_at("charges")
      == `[{"at":"2027-02-03T00:00:00Z","cpu_credits":6840000,"disk_credits":11960000,"cents":87}]`
  })
}

test "each midnight's charge is listed for the customer and for the provider" {
  with_database(borrowing_nano, (ann, id) => {
    _ = report(id, 0, 3 * day, 200, 100)
    listed = ann.get("/databases/{id}/charges")
    expect listed.json_at("charges")
      == `[`
        + `{"at":"2027-02-04T00:00:00Z","cpu_credits":8640000,"disk_credits":0,"cents":36},`
        + `{"at":"2027-02-03T00:00:00Z","cpu_credits":6840000,"disk_credits":0,"cents":28}]`
    expect host().get("/host/databases/{id}/charges").body == listed.body
    expect ann.get("/databases/{id}").int_at("charged_cents") == 64
    expect sign_up("bo").get("/databases/{id}/charges").status() == 404
  })
}

test "charges are listed in pages, which a later charge doesn't shift" {
  with_database(borrowing_nano, on: january_7, (ann, id) => {
    (client, path) =
      each((ann, "/databases/{id}/charges"), (host(), "/host/databases/{id}/charges"))
    _ = report(id, december, december + 4 * day, 200, 20)
    first = client.get("{path}?limit=2")
    expect first.json_at("charges")
      == `[`
        + `{"at":"2026-12-05T00:00:00Z","cpu_credits":8640000,"disk_credits":0,"cents":36},`
        + `{"at":"2026-12-04T00:00:00Z","cpu_credits":8640000,"disk_credits":0,"cents":36}]`

    expect report(id, december + 4 * day, december + 5 * day, 200, 20).status() == 200
    second = client.get("{path}?limit=2&from={first.text_at("next")}")
    expect second.json_at("charges")
      == `[{"at":"2026-12-03T00:00:00Z","cpu_credits":6840000,"disk_credits":0,"cents":28}]`
    expect second.json_at("next") == "null"

    for (limit, status) in [(0, 400), (1, 200), (200, 200), (201, 400)] {
      expect client.get("{path}?limit={limit}").status() == status
    }
  })
}
