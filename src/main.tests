// These tests run the real server on a simulated network, disk and clock.
import json
import tasks
import server/access_test
import server/request_search
import server/scenarios { anonymous, kill, move_clock, start, wait }
import server/two_worlds
import ./calendar { day }
import ./sizes { Plan }
import ./scenes/helpers {
  borrowing_nano, clock, december, expect_earlier_charges_to_count, host, hour, interval, january,
  january_7, micro, nano, register, report, report_all, set_up_customer, sign_up, with_database,
  with_database_from_before_budgets, with_server,
}

with scenarios

test "a database borrows up to its budget, and can borrow again what it earns back" {
  with_database(Plan { ..borrowing_nano, cpu_budget_cents: 100 }, on: january_7, (ann, id) => {
    path = "/databases/{id}"
    busy = report(id, december, december + hour, 1_000, 20)
    expect busy.int_at("cpu.limit") == 1_000 and busy.json_at("cpu.throttle") == "false"
    expect busy.text_at("cpu.throttle_at") == "2026-12-01T07:57:46Z"
    for shown in [busy, ann.get(path)] {
      expect shown.int_at("cpu.can_borrow") == 22_560_000
      expect shown.json_at("disk.can_borrow") == "null"
    }

    expect ann.get(path).int_at("cpu.overdraft") == 1_440_000

    nearly = report(id, december, december + 7 * hour + 57 * 60 + 46, 1_000, 20)
    expect nearly.int_at("cpu.can_borrow") == 600 and nearly.int_at("cpu.limit") == 700
    expect nearly.json_at("cpu.throttle") == "true"

    spent = report(id, december, december + 12 * hour, 1_000, 20)
    expect spent.int_at("cpu.can_borrow") == 0 and spent.int_at("cpu.limit") == 100
    expect ann.get(path).int_at("cpu.slowed_seconds") == 14_534

    rested = report(id, december + 12 * hour, december + 13 * hour, 0, 20)
    expect rested.int_at("cpu.can_borrow") == 360_000 and rested.int_at("cpu.limit") == 1_000
  })
}

test "a runaway database is charged just its two budgets, and gets them again the next month" {
  plan = Plan { ..borrowing_nano, cpu_budget_cents: 100, disk_budget_cents: 50 }
  with_database(plan, on: january_7, (ann, id) => {
    advice = report(id, december, january, 1_000, 1_000)
    expect advice.int_at("cpu.can_borrow") == 24_000_000
    expect advice.int_at("disk.can_borrow") == 10_000_000
    expect advice.text_at("cpu.throttle_at") == "2027-01-01T07:24:26Z"
    expect advice.text_at("disk.throttle_at") == "2027-01-01T03:05:11Z"
    expect ann.get("/databases/{id}/charges").json_at("charges")
      == `[{"at":"2026-12-03T00:00:00Z","cpu_credits":24000000,"disk_credits":10000000,"cents":150}]`

    shown = ann.get("/databases/{id}")
    expect shown.int_at("cpu.slowed_seconds") == 2_649_734
    expect shown.int_at("disk.slowed_seconds") == 2_666_178
  })
}

test "a month's last charge belongs to it, and what's still owed counts against the next" {
  with_database(Plan { ..borrowing_nano, cpu_budget_cents: 100 }, on: january_7, (ann, id) => {
    _ = report_all(id, [
      interval(january - 26 * hour, january - 22 * hour, 1_000, 20),
      interval(january - 22 * hour, january, 100, 20),
    ])

    expect ann.get("/databases/{id}/charges").json_at("charges")
      == `[{"at":"2027-01-01T00:00:00Z","cpu_credits":4680000,"disk_credits":0,"cents":19}]`
    shown = ann.get("/databases/{id}")
    expect shown.int_at("cpu.overdraft") == 6_480_000
    expect shown.int_at("cpu.can_borrow") == 17_520_000
  })
}

test "the month's charges count against a budget that's set after them" {
  with_database(borrowing_nano, on: january_7, (ann, id) => {
    _ = report_all(id, [
      interval(january, january + hour, 1_000, 20),
      interval(january + hour, january + 3 * day, 100, 20),
      interval(january + 3 * day, january + 3 * day + hour, 1_000, 20),
    ])

    expect_earlier_charges_to_count(ann, id)
  })
}

test "the month's charges count even if they were saved before there were budgets" {
  with_database_from_before_budgets((ann, id) => {
    expect_earlier_charges_to_count(ann, id)

    // They're counted once, beside the later charges, and only until the month ends.
    _ = ann.patch("/databases/{id}", `{"cpu_budget_cents":100}`)
    for (until, can_borrow) in [
      (january + 3 * day + 2 * hour, 19_320_000),
      (-1, 19_320_000),
      (0, 24_000_000),
    ] {
      advice = report(id, january + 3 * day + hour, until, 100, 20)
      expect advice.int_at("cpu.can_borrow") == can_borrow
      kill()
      start([])
      expect ann.get("/databases/{id}").int_at("cpu.can_borrow") == can_borrow
    }
  })
}

test "budgets are kept through a resize, and while the overdraft is off" {
  plan = Plan { ..borrowing_nano, cpu_budget_cents: 100, disk_budget_cents: 50 }
  with_database(plan, on: january_7, (ann, id) => {
    for (body, can_borrow) in [
      (`{"overdraft":false}`, (0, 0)),
      (`{"size":"micro"}`, (0, 0)),
      (`{"overdraft":true}`, (24_000_000, 10_000_000)),
    ] {
      shown = ann.patch("/databases/{id}", body)
      expect shown.int_at("cpu_budget_cents") == 100 and shown.int_at("disk_budget_cents") == 50
      expect (shown.int_at("cpu.can_borrow"), shown.int_at("disk.can_borrow")) == can_borrow
      wait(1s)
    }
  })
}

test "two budgets and a report that arrive together all count" {
  with_database(Plan { ..borrowing_nano, cpu_budget_cents: 100 }, on: january_7, (ann, id) => {
    statuses = simulate(only: [], () => tasks.map_index(3, i => match i {
      0 => report(id, january, january + 3 * day, 1_000, 20).status()
      1 => ann.patch("/databases/{id}", `{"cpu_budget_cents":101}`).status()
      else => ann.patch("/databases/{id}", `{"disk_budget_cents":1}`).status()
    }))

    shown = ann.get("/databases/{id}")
    expect statuses == [200, 200, 200] and shown.int_at("charged_cents") == 100
    expect shown.int_at("cpu.can_borrow") == 240_000 and shown.int_at("disk.can_borrow") == 200_000
  })
}

test "a top speed makes credits last, and the load above it is held back" {
  with_database(Plan { ..nano, cpu_top_speed: 400 }, on: january_7, (ann, id) => {
    path = "/databases/{id}"
    new = ann.get(path)
    expect new.int_at("cpu_top_speed") == 400 and new.json_at("disk_top_speed") == "null"
    expect new.int_at("cpu.peak") == 1_000

    advice = host().get("/host/databases/{id}")
    expect advice.int_at("cpu.limit") == 400 and advice.json_at("cpu.throttle") == "true"
    expect advice.int_at("disk.limit") == 1_000 and advice.json_at("disk.throttle") == "false"

    expect report(id, december, december + hour, 1_000, 20).text_at("cpu.throttle_at")
      == "2026-12-01T01:40:00Z"
    busy = ann.get(path)
    expect busy.int_at("cpu.starter") == 720_000 and busy.int_at("cpu.unserved") == 2_160_000
    expect busy.int_at("cpu.slowed_seconds") == 3_600

    kill()
    start([])
    expect report(id, december, december + 2 * hour, 1_000, 20).int_at("cpu.limit") == 100
    spent = ann.get(path)
    expect spent.int_at("cpu.starter") == 0 and spent.int_at("cpu.unserved") == 4_680_000
  })
}

test "a load at the top speed isn't slowed, and one just above it is" {
  with_database(Plan { ..nano, cpu_top_speed: 400 }, on: january_7, (ann, id) => {
    _ = report(id, december, december + hour, 400, 20)
    level = ann.get("/databases/{id}")
    expect level.int_at("cpu.starter") == 720_000
    expect level.int_at("cpu.unserved") == 0 and level.int_at("cpu.slowed_seconds") == 0

    _ = report(id, december + hour, december + hour + 60, 401, 20)
    above = ann.get("/databases/{id}")
    expect above.int_at("cpu.starter") == 702_000
    expect above.int_at("cpu.unserved") == 60 and above.int_at("cpu.slowed_seconds") == 60
  })
}

test "a top speed makes a budget last" {
  plan = Plan { ..borrowing_nano, cpu_top_speed: 400, cpu_budget_cents: 100 }
  with_database(plan, on: january_7, (ann, id) => {
    advice = report(id, december, december + 2 * hour, 1_000, 20)
    expect advice.int_at("cpu.can_borrow") == 23_640_000 and advice.int_at("cpu.limit") == 400
    expect advice.text_at("cpu.throttle_at") == "2026-12-01T23:53:20Z"
    expect ann.get("/databases/{id}").int_at("cpu.overdraft") == 360_000
  })
}

test "an overdraft with no budget is held to the top speed" {
  with_database(Plan { ..borrowing_nano, cpu_top_speed: 400 }, on: january_7, (ann, id) => {
    advice = report(id, december, december + 2 * day, 1_000, 20)
    expect advice.int_at("cpu.limit") == 400 and advice.json_at("cpu.throttle") == "true"
    expect advice.json_at("cpu.throttle_at") == "null"
    expect ann.get("/databases/{id}/charges").json_at("charges")
      == `[{"at":"2026-12-03T00:00:00Z","cpu_credits":24120000,"disk_credits":0,"cents":100}]`
  })
}

test "the disk's top speed holds back only the disk" {
  with_database(Plan { ..nano, disk_top_speed: 300 }, on: january_7, (ann, id) => {
    advice = report(id, december, december + hour, 500, 1_000)
    expect advice.int_at("cpu.limit") == 1_000 and advice.int_at("disk.limit") == 300
    expect advice.text_at("disk.throttle_at") == "2026-12-01T01:23:20Z"

    shown = ann.get("/databases/{id}")
    expect shown.int_at("cpu.starter") == 360_000 and shown.int_at("cpu.unserved") == 0
    expect shown.int_at("disk.starter") == 280_000 and shown.int_at("disk.unserved") == 2_520_000
  })
}

test "a top speed is kept through a resize, and counts only where it's below the peak" {
  with_database(Plan { ..nano, cpu_top_speed: 1_500 }, on: january_7, (ann, id) => {
    for (body, top_speed, peak, limit, throttle) in [
      (`{"name":"other"}`, "1500", 1_000, 1_000, "false"),
      (`{"size":"micro"}`, "1500", 2_000, 1_500, "true"),
      (`{"cpu_top_speed":null}`, "null", 2_000, 2_000, "false"),
    ] {
      shown = ann.patch("/databases/{id}", body)
      expect shown.json_at("cpu_top_speed") == top_speed and shown.int_at("cpu.peak") == peak
      advice = host().get("/host/databases/{id}")
      expect advice.int_at("cpu.limit") == limit and advice.json_at("cpu.throttle") == throttle
    }
  })
}

test "a top speed never throttles a database below its baseline, even after a resize" {
  (top_speed, size, baseline) = each((50, "nano", 100), (400, "medium", 800))
  with_database(Plan { ..borrowing_nano, cpu_top_speed: top_speed }, on: january_7, (ann, id) => {
    path = "/databases/{id}"
    expect ann.patch(path, json.object().put("size", size).finish()).status() == 200
    set_at = clock() + 1
    move_clock(2h)
    advice = report(id, set_at, set_at + hour, 1_000, 20)
    expect advice.int_at("cpu.limit") == baseline and advice.json_at("cpu.throttle") == "true"

    shown = ann.get(path)
    expect shown.int_at("cpu_top_speed") == top_speed
    expect shown.int_at("cpu.unserved") == (1_000 - baseline) * hour
    expect shown.int_at("cpu.starter") == 1_800_000 and shown.int_at("cpu.overdraft") == 0
  })
}

test "two top speeds and a report that arrive together all count" {
  with_database(Plan { ..nano, cpu_top_speed: 400 }, on: january_7, (ann, id) => {
    statuses = simulate(only: [], () => tasks.map_index(3, i => match i {
      0 => report(id, december, december + hour, 1_000, 20).status()
      1 => ann.patch("/databases/{id}", `{"cpu_top_speed":500}`).status()
      else => ann.patch("/databases/{id}", `{"disk_top_speed":300}`).status()
    }))

    advice = host().get("/host/databases/{id}")
    expect statuses == [200, 200, 200] and advice.int_at("cpu.credits") == 720_000
    expect advice.int_at("cpu.limit") == 500 and advice.int_at("disk.limit") == 300
  })
}

test "only a host reports, and only a customer has databases" {
  with_database(micro, (ann, id) => {
    body = `{"intervals":[` + interval(0, 60, 0, 0) + "]}"
    expect ann.post("/host/databases/{id}/reports", body).status() == 403
    expect anonymous().post("/host/databases/{id}/reports", body).status() == 401
    expect host().post("/databases", `{"name":"shop","size":"micro"}`).status() == 403
    expect host().get("/host/databases").text_at("databases.0.id") == id
  })
}

// The next tests find each route by themselves.
test "each route keeps customers apart" {
  set_time_limit(5m)
  access_test.run(with_server, set_up_customer)
}

test "no sequence of requests breaks a rule" (seed: request_search.Seed) {
  request_search.run(with_server, seed, set_up_customer)
}

test "nobody else can tell that Ann has a database" {
  set_time_limit(5m)
  two_worlds.run(with_server, worlds => {
    (ann, bo) = (sign_up("ann"), set_up_customer("bo").people[0])
    _ = worlds.secretly(
      owner: ann,
      outsiders: [bo, anonymous()],
      () => ann.post("/databases", `{"name":"shop","size":"micro"}`),
    )
  })
}

test "nobody else can tell what Ann's database has run, been charged or been changed to" {
  set_time_limit(5m)
  two_worlds.run(with_server, worlds => {
    (ann, bo) = (sign_up("ann"), set_up_customer("bo").people[0])
    id = register(ann, borrowing_nano)
    _ = worlds.secretly(owner: ann, outsiders: [bo, anonymous()], () => {
      expect report(id, 24 * day, 28 * day, 700, 900).status() == 200
      expect ann.patch("/databases/{id}", `{"name":"secret","size":"large"}`).status() == 200
      ann.delete("/databases/{id}")
    })

    worlds.also_get(["/databases?limit=1", "/databases/{id}/replay?days=1&overdraft=false"])
  })
}
