// These tests run the real server on a simulated network, disk and clock.
import json
import tasks
import server/access_test
import server/request_search
import server/scenarios { anonymous, kill, move_clock, start, wait }
import server/two_worlds
import ./calendar { day }
import ./sizes { Plan }
import ./scenes/helpers {
  at, borrowing_nano, clock, december, expect_earlier_charges_to_count, host, hour, interval,
  january, january_7, micro, nano, register, report, report_all, set_up_customer, sign_up,
  with_database, with_database_from_before_budgets, with_server,
}

with scenarios

test "a database is created once for each idempotency key, even after a crash" {
  with_server(() => {
    ann = sign_up("ann").with_header("idempotency-key", "k")
    first = ann.post("/databases", `{"name":"shop","size":"micro"}`)
    expect first.status() == 201 and first.json_at("overdraft") == "false"

    kill()
    start([])
    expect ann.post("/databases", `{"name":"shop","size":"micro"}`).body == first.body
  })
}

test "a database needs a customer, a name and a size that's on offer" {
  with_server(() => {
    ann = sign_up("ann")
    expect anonymous().post("/databases", `{"name":"shop","size":"micro"}`).status() == 401
    expect ann.post("/databases", `{"name":"","size":"micro"}`).status() == 400
    expect ann.post("/databases", `{"name":"shop","size":"vast"}`).status() == 400
  })
}

test "a new database has its starter credits, and only its customer sees it" {
  with_server(() => {
    (ann, bo) = (sign_up("ann"), sign_up("bo"))
    id = register(ann, micro)
    shown = ann.get("/databases/{id}")
    expect shown.int_at("cpu.starter") == 1_800_000 and shown.int_at("cpu.savings") == 0
    expect shown.int_at("disk.starter") == 1_000_000 and shown.int_at("disk.baseline") == 250
    expect bo.get("/databases/{id}").status() == 404
    expect bo.get("/databases").int_at("databases.size") == 0
  })
}

test "databases are listed in pages" {
  with_server(() => {
    ann = sign_up("ann")
    for _ in 0..3 { _ = register(ann, nano) }
    first = ann.get("/databases?limit=2")
    second = ann.get("/databases?limit=2&from={first.text_at("next")}")
    expect first.int_at("databases.size") == 2 and second.int_at("databases.size") == 1
    expect second.json_at("next") == "null"
  })
}

test "each midnight's charge is listed for the customer and for the provider" {
  with_database(borrowing_nano, (ann, id) => {
    _ = report(id, 0, 3 * day, 200, 100)
    listed = ann.get("/databases/{id}/charges")
    expect listed.json_at("charges")
      == `[`
        + `{"at":"2027-02-04T00:00:00Z","cpu_credits":8640000,"disk_credits":0,"cents":36},`
        + `{"at":"2027-02-03T00:00:00Z","cpu_credits":6840000,"disk_credits":0,"cents":28}]`
    expect host().get("/host/databases/{id}/charges").body == listed.body
    expect ann.get("/databases/{id}").int_at("charged_cents") == 64
    expect sign_up("bo").get("/databases/{id}/charges").status() == 404
  })
}

test "a customer is shown each figure of both meters, and each part of a charge" {
  with_database(Plan { size: :micro, overdraft: true }, (ann, id) => {
    _ = report_all(id, [
      interval(0, 2 * day, 300, 400),
      interval(2 * day, 2 * day + 10, 2_500, 3_020),
    ])
    shown = ann.get("/databases/{id}")
    expect shown.json_at("cpu")
      == `{"baseline":200,"peak":2000,"cap":17280000,"starter":0,"savings":0,"overdraft":8658000,`
        + `"due_at_midnight":8640000,"charged":6840000,"slowed_seconds":10,"unserved":5000,`
        + `"can_borrow":null}`
    expect shown.json_at("disk")
      == `{"baseline":250,"peak":3000,"cap":5400000,"starter":0,"savings":0,"overdraft":12987500,`
        + `"due_at_midnight":12960000,"charged":11960000,"slowed_seconds":10,"unserved":200,`
        + `"can_borrow":null}`
    expect ann.get("/databases/{id}/charges").json_at("charges")
      == `[{"at":"2027-02-03T00:00:00Z","cpu_credits":6840000,"disk_credits":11960000,"cents":87}]`
  })
}

test "a host is told when to throttle, and when to stop" {
  with_database(nano, (ann, id) => {
    busy = report(id, 0, 1_000, 1_000, 100)
    expect busy.json_at("cpu")
      == `{"throttle":false,"limit":1000,"baseline":100,"credits":900000,`
        + `"throttle_at":"2027-02-01T00:33:20Z","can_borrow":0}`
    expect busy.json_at("disk.throttle_at") == "null"

    spent = report(id, 1_000, 3_000, 1_000, 100)
    expect spent.json_at("cpu.throttle") == "true" and spent.int_at("cpu.limit") == 100
    expect spent.json_at("disk.throttle") == "false" and spent.int_at("disk.limit") == 1_000

    expect report(id, 3_000, 3_060, 0, 100).json_at("cpu.throttle") == "false"
    expect report(id, 3_060, 4_000, 1_000, 100).json_at("cpu.throttle") == "true"

    _ = ann.patch("/databases/{id}", `{"overdraft":true}`)
    expect host().get("/host/databases/{id}").json_at("overdraft") == "true"
    expect host().get("/host/databases/{id}").json_at("cpu")
      == `{"throttle":false,"limit":1000,"baseline":100,"credits":0,"throttle_at":null,"can_borrow":null}`
  })
}

test "a forecast says when credits run out at the latest, the average and the highest load" {
  with_database(nano, (ann, id) => {
    expect ann.get("/databases/{id}/forecast").json_at("cpu.at_peak.runs_out_at") == "null"

    // The average is over the last 24 hours, and counts the spike only up to the peak.
    end = 2 * day + 864
    _ = report_all(id, [interval(0, 2 * day, 100, 0), interval(2 * day, end, 5_000, 40)])
    shown = ann.get("/databases/{id}/forecast")
    expect shown.text_at("as_of") == at(end) and shown.int_at("cpu.credits") == 1_022_400
    expect shown.text_at("cpu.at_latest_load.runs_out_at") == at(end + 1_136)
    expect shown.int_at("cpu.at_average_load.load") == 109
    expect shown.text_at("cpu.at_average_load.runs_out_at") == at(end + 113_600)
    expect shown.json_at("disk.at_latest_load")
      == `{"load":40,"runs_out_at":null,"throttle_at":null}`
    expect shown.int_at("disk.at_average_load.load") == 1
    expect shown.text_at("disk.at_peak.throttle_at") == at(end + 3_511)
    expect shown.text_at("disk.at_peak.runs_out_at") == at(end + 3_511)

    _ = ann.delete("/databases/{id}")
    expect ann.get("/databases/{id}/forecast").json_at("cpu.at_peak.runs_out_at") == "null"
  })
}

test "advice and forecasts are on a new plan at once, while it waits for late reports" {
  with_database(micro, (ann, id) => {
    end = 2 * day + 1_000
    _ = report_all(id, [interval(0, 2 * day, 0, 0), interval(2 * day, end, 1_200, 1_250)])
    (forecast, advice) = ("/databases/{id}/forecast", "/host/databases/{id}")
    expect ann.get(forecast).text_at("cpu.at_latest_load.runs_out_at") == at(end + 18_080)
    expect host().get(advice).text_at("disk.throttle_at") == at(end + 5_400)

    // Savings are trimmed to nano's caps, and no load counts above its peaks.
    _ = ann.patch("/databases/{id}", `{"size":"nano"}`)
    smaller = ann.get(forecast)
    expect smaller.text_at("as_of") == at(end)
    expect smaller.int_at("cpu.credits") == 9_440_000
      and smaller.int_at("disk.credits") == 2_160_000
    expect smaller.text_at("cpu.at_latest_load.runs_out_at") == at(end + 10_488)
    expect smaller.text_at("disk.at_peak.runs_out_at") == at(end + 2_400)
    expect smaller.int_at("cpu.at_average_load.load") == 12
    expect smaller.int_at("disk.at_average_load.load") == 12
    expect host().get(advice).text_at("cpu.throttle_at") == at(end + 10_488)
    expect host().get(advice).text_at("disk.throttle_at") == at(end + 2_400)

    // A second change waits behind the first, so what the first trims doesn't come back.
    wait(1m)
    _ = ann.patch("/databases/{id}", `{"size":"medium","overdraft":true}`)
    larger = ann.get(forecast)
    expect larger.text_at("cpu.at_latest_load.runs_out_at") == at(end + 23_600)
    expect larger.text_at("disk.at_latest_load.runs_out_at") == at(end + 8_640)
    expect larger.int_at("cpu.at_peak.load") == 4_000
    expect larger.int_at("cpu.at_average_load.load") == 14
    expect larger.int_at("disk.at_average_load.load") == 15
    expect host().get(advice).json_at("cpu")
      == `{"throttle":false,"limit":4000,"baseline":800,"credits":9440000,"throttle_at":null,`
        + `"can_borrow":null}`

    // Late load is still metered on micro, where this spends 1,000 starter credits a second.
    _ = report(id, end, end + 100, 1_200, 0)
    expect ann.get(forecast).int_at("cpu.credits") == 9_340_000
  })
}

test "anyone can see the sizes" {
  with_server(() => {
    expect anonymous().get("/sizes").json_at("sizes.1.cpu")
      == `{"baseline":200,"peak":2000,"cap":17280000,"starter":1800000,"overdraft_credits_per_cent":240000}`
    expect anonymous().get("/sizes").json_at("sizes.1.disk")
      == `{"baseline":250,"peak":3000,"cap":5400000,"starter":1000000,"overdraft_credits_per_cent":200000}`
  })
}

test "a database borrows up to its budget, and can borrow again what it earns back" {
  with_database(Plan { ..borrowing_nano, cpu_budget_cents: 100 }, on: january_7, (ann, id) => {
    path = "/databases/{id}"
    busy = report(id, december, december + hour, 1_000, 20)
    expect busy.int_at("cpu.limit") == 1_000 and busy.json_at("cpu.throttle") == "false"
    expect busy.text_at("cpu.throttle_at") == "2026-12-01T07:57:46Z"
    for shown in [busy, ann.get(path)] {
      expect shown.int_at("cpu.can_borrow") == 22_560_000
      expect shown.json_at("disk.can_borrow") == "null"
    }

    expect ann.get(path).int_at("cpu.overdraft") == 1_440_000

    nearly = report(id, december, december + 7 * hour + 57 * 60 + 46, 1_000, 20)
    expect nearly.int_at("cpu.can_borrow") == 600 and nearly.int_at("cpu.limit") == 700
    expect nearly.json_at("cpu.throttle") == "true"

    spent = report(id, december, december + 12 * hour, 1_000, 20)
    expect spent.int_at("cpu.can_borrow") == 0 and spent.int_at("cpu.limit") == 100
    expect ann.get(path).int_at("cpu.slowed_seconds") == 14_534

    rested = report(id, december + 12 * hour, december + 13 * hour, 0, 20)
    expect rested.int_at("cpu.can_borrow") == 360_000 and rested.int_at("cpu.limit") == 1_000
  })
}

test "a runaway database is charged just its two budgets, and gets them again the next month" {
  plan = Plan { ..borrowing_nano, cpu_budget_cents: 100, disk_budget_cents: 50 }
  with_database(plan, on: january_7, (ann, id) => {
    advice = report(id, december, january, 1_000, 1_000)
    expect advice.int_at("cpu.can_borrow") == 24_000_000
    expect advice.int_at("disk.can_borrow") == 10_000_000
    expect advice.text_at("cpu.throttle_at") == "2027-01-01T07:24:26Z"
    expect advice.text_at("disk.throttle_at") == "2027-01-01T03:05:11Z"
    expect ann.get("/databases/{id}/charges").json_at("charges")
      == `[{"at":"2026-12-03T00:00:00Z","cpu_credits":24000000,"disk_credits":10000000,"cents":150}]`

    shown = ann.get("/databases/{id}")
    expect shown.int_at("cpu.slowed_seconds") == 2_649_734
    expect shown.int_at("disk.slowed_seconds") == 2_666_178
  })
}

test "a month's last charge belongs to it, and what's still owed counts against the next" {
  with_database(Plan { ..borrowing_nano, cpu_budget_cents: 100 }, on: january_7, (ann, id) => {
    _ = report_all(id, [
      interval(january - 26 * hour, january - 22 * hour, 1_000, 20),
      interval(january - 22 * hour, january, 100, 20),
    ])

    expect ann.get("/databases/{id}/charges").json_at("charges")
      == `[{"at":"2027-01-01T00:00:00Z","cpu_credits":4680000,"disk_credits":0,"cents":19}]`
    shown = ann.get("/databases/{id}")
    expect shown.int_at("cpu.overdraft") == 6_480_000
    expect shown.int_at("cpu.can_borrow") == 17_520_000
  })
}

test "the time of throttling allows for each new month's budget" {
  with_database(Plan { ..borrowing_nano, cpu_budget_cents: 100 }, on: january_7, (ann, id) => {
    (path, advice) = ("/databases/{id}", "/host/databases/{id}")
    expect host().get(advice).json_at("cpu.throttle_at") == "null"

    _ = report(id, december + 14 * day, december + 14 * day + hour, 110, 20)
    shown = ann.get("{path}/forecast")
    expect shown.text_at("cpu.at_latest_load.runs_out_at") == "2026-12-17T02:00:00Z"
    expect shown.text_at("cpu.at_average_load.throttle_at") == "2027-01-27T18:40:00Z"
    expect shown.text_at("cpu.at_peak.throttle_at") == "2026-12-15T08:57:06Z"
    expect shown.json_at("disk.at_peak.throttle_at") == "null"

    for (cents, expected) in [
      (100, `"2027-01-27T18:40:00Z"`),
      (115, `"2027-01-31T22:40:00Z"`),
      (116, "null"),
    ] {
      _ = ann.patch(path, json.object().put("cpu_budget_cents", cents).finish())
      expect ann.get("{path}/forecast").json_at("cpu.at_latest_load.throttle_at") == expected
      expect host().get(advice).json_at("cpu.throttle_at") == expected
    }

    _ = ann.delete(path)
    expect ann.get("{path}/forecast").json_at("cpu.at_peak.throttle_at") == "null"
  })
}

test "the month's charges count against a budget that's set after them" {
  with_database(borrowing_nano, on: january_7, (ann, id) => {
    _ = report_all(id, [
      interval(january, january + hour, 1_000, 20),
      interval(january + hour, january + 3 * day, 100, 20),
      interval(january + 3 * day, january + 3 * day + hour, 1_000, 20),
    ])

    expect_earlier_charges_to_count(ann, id)
  })
}

test "the month's charges count even if they were saved before there were budgets" {
  with_database_from_before_budgets((ann, id) => {
    expect_earlier_charges_to_count(ann, id)

    // They're counted once, beside the later charges, and only until the month ends.
    _ = ann.patch("/databases/{id}", `{"cpu_budget_cents":100}`)
    for (until, can_borrow) in [
      (january + 3 * day + 2 * hour, 19_320_000),
      (-1, 19_320_000),
      (0, 24_000_000),
    ] {
      advice = report(id, january + 3 * day + hour, until, 100, 20)
      expect advice.int_at("cpu.can_borrow") == can_borrow
      kill()
      start([])
      expect ann.get("/databases/{id}").int_at("cpu.can_borrow") == can_borrow
    }
  })
}

test "a budget is a whole number of cents up to 1,000,000, or null" {
  plan = Plan { ..borrowing_nano, cpu_budget_cents: 100, disk_budget_cents: 50 }
  with_database(plan, on: january_7, (ann, id) => {
    (path, field) = ("/databases/{id}", each("cpu_budget_cents", "disk_budget_cents"))
    body = `{"name":"other","size":"nano","FIELD":CENTS}`.replace("FIELD", field)
    before = ann.get("/databases").body
    for cents in ["-1", "1000001", "1.5", `"100"`, "true", "[]", "\{}"] {
      expect ann.post("/databases", body.replace("CENTS", cents)).status() == 400
      expect ann.patch(path, body.replace("CENTS", cents)).status() == 400
    }

    expect ann.patch(path, `{"overdraft":null}`).status() == 400
    expect ann.get("/databases").body == before
    for cents in ["0", "1000000", "null", "null"] {
      expect ann.post("/databases", body.replace("CENTS", cents)).json_at(field) == cents
      expect ann.patch(path, body.replace("CENTS", cents)).json_at(field) == cents
    }
  })
}

test "budgets are kept through a resize, and while the overdraft is off" {
  plan = Plan { ..borrowing_nano, cpu_budget_cents: 100, disk_budget_cents: 50 }
  with_database(plan, on: january_7, (ann, id) => {
    for (body, can_borrow) in [
      (`{"overdraft":false}`, (0, 0)),
      (`{"size":"micro"}`, (0, 0)),
      (`{"overdraft":true}`, (24_000_000, 10_000_000)),
    ] {
      shown = ann.patch("/databases/{id}", body)
      expect shown.int_at("cpu_budget_cents") == 100 and shown.int_at("disk_budget_cents") == 50
      expect (shown.int_at("cpu.can_borrow"), shown.int_at("disk.can_borrow")) == can_borrow
      wait(1s)
    }
  })
}

test "two budgets and a report that arrive together all count" {
  with_database(Plan { ..borrowing_nano, cpu_budget_cents: 100 }, on: january_7, (ann, id) => {
    statuses = simulate(only: [], () => tasks.map_index(3, i => match i {
      0 => report(id, january, january + 3 * day, 1_000, 20).status()
      1 => ann.patch("/databases/{id}", `{"cpu_budget_cents":101}`).status()
      else => ann.patch("/databases/{id}", `{"disk_budget_cents":1}`).status()
    }))

    shown = ann.get("/databases/{id}")
    expect statuses == [200, 200, 200] and shown.int_at("charged_cents") == 100
    expect shown.int_at("cpu.can_borrow") == 240_000 and shown.int_at("disk.can_borrow") == 200_000
  })
}

test "a top speed makes credits last, and the load above it is held back" {
  with_database(Plan { ..nano, cpu_top_speed: 400 }, on: january_7, (ann, id) => {
    path = "/databases/{id}"
    new = ann.get(path)
    expect new.int_at("cpu_top_speed") == 400 and new.json_at("disk_top_speed") == "null"
    expect new.int_at("cpu.peak") == 1_000

    advice = host().get("/host/databases/{id}")
    expect advice.int_at("cpu.limit") == 400 and advice.json_at("cpu.throttle") == "true"
    expect advice.int_at("disk.limit") == 1_000 and advice.json_at("disk.throttle") == "false"

    expect report(id, december, december + hour, 1_000, 20).text_at("cpu.throttle_at")
      == "2026-12-01T01:40:00Z"
    busy = ann.get(path)
    expect busy.int_at("cpu.starter") == 720_000 and busy.int_at("cpu.unserved") == 2_160_000
    expect busy.int_at("cpu.slowed_seconds") == 3_600

    kill()
    start([])
    expect report(id, december, december + 2 * hour, 1_000, 20).int_at("cpu.limit") == 100
    spent = ann.get(path)
    expect spent.int_at("cpu.starter") == 0 and spent.int_at("cpu.unserved") == 4_680_000
  })
}

test "a load at the top speed isn't slowed, and one just above it is" {
  with_database(Plan { ..nano, cpu_top_speed: 400 }, on: january_7, (ann, id) => {
    _ = report(id, december, december + hour, 400, 20)
    level = ann.get("/databases/{id}")
    expect level.int_at("cpu.starter") == 720_000
    expect level.int_at("cpu.unserved") == 0 and level.int_at("cpu.slowed_seconds") == 0

    _ = report(id, december + hour, december + hour + 60, 401, 20)
    above = ann.get("/databases/{id}")
    expect above.int_at("cpu.starter") == 702_000
    expect above.int_at("cpu.unserved") == 60 and above.int_at("cpu.slowed_seconds") == 60
  })
}

test "a top speed makes a budget last" {
  plan = Plan { ..borrowing_nano, cpu_top_speed: 400, cpu_budget_cents: 100 }
  with_database(plan, on: january_7, (ann, id) => {
    advice = report(id, december, december + 2 * hour, 1_000, 20)
    expect advice.int_at("cpu.can_borrow") == 23_640_000 and advice.int_at("cpu.limit") == 400
    expect advice.text_at("cpu.throttle_at") == "2026-12-01T23:53:20Z"
    expect ann.get("/databases/{id}").int_at("cpu.overdraft") == 360_000
  })
}

test "an overdraft with no budget is held to the top speed" {
  with_database(Plan { ..borrowing_nano, cpu_top_speed: 400 }, on: january_7, (ann, id) => {
    advice = report(id, december, december + 2 * day, 1_000, 20)
    expect advice.int_at("cpu.limit") == 400 and advice.json_at("cpu.throttle") == "true"
    expect advice.json_at("cpu.throttle_at") == "null"
    expect ann.get("/databases/{id}/charges").json_at("charges")
      == `[{"at":"2026-12-03T00:00:00Z","cpu_credits":24120000,"disk_credits":0,"cents":100}]`
  })
}

test "the disk's top speed holds back only the disk" {
  with_database(Plan { ..nano, disk_top_speed: 300 }, on: january_7, (ann, id) => {
    advice = report(id, december, december + hour, 500, 1_000)
    expect advice.int_at("cpu.limit") == 1_000 and advice.int_at("disk.limit") == 300
    expect advice.text_at("disk.throttle_at") == "2026-12-01T01:23:20Z"

    shown = ann.get("/databases/{id}")
    expect shown.int_at("cpu.starter") == 360_000 and shown.int_at("cpu.unserved") == 0
    expect shown.int_at("disk.starter") == 280_000 and shown.int_at("disk.unserved") == 2_520_000
  })
}

test "a top speed is kept through a resize, and counts only where it's below the peak" {
  with_database(Plan { ..nano, cpu_top_speed: 1_500 }, on: january_7, (ann, id) => {
    for (body, top_speed, peak, limit, throttle) in [
      (`{"name":"other"}`, "1500", 1_000, 1_000, "false"),
      (`{"size":"micro"}`, "1500", 2_000, 1_500, "true"),
      (`{"cpu_top_speed":null}`, "null", 2_000, 2_000, "false"),
    ] {
      shown = ann.patch("/databases/{id}", body)
      expect shown.json_at("cpu_top_speed") == top_speed and shown.int_at("cpu.peak") == peak
      advice = host().get("/host/databases/{id}")
      expect advice.int_at("cpu.limit") == limit and advice.json_at("cpu.throttle") == throttle
    }
  })
}

test "a top speed never throttles a database below its baseline, even after a resize" {
  (top_speed, size, baseline) = each((50, "nano", 100), (400, "medium", 800))
  with_database(Plan { ..borrowing_nano, cpu_top_speed: top_speed }, on: january_7, (ann, id) => {
    path = "/databases/{id}"
    expect ann.patch(path, json.object().put("size", size).finish()).status() == 200
    set_at = clock() + 1
    move_clock(2h)
    advice = report(id, set_at, set_at + hour, 1_000, 20)
    expect advice.int_at("cpu.limit") == baseline and advice.json_at("cpu.throttle") == "true"

    shown = ann.get(path)
    expect shown.int_at("cpu_top_speed") == top_speed
    expect shown.int_at("cpu.unserved") == (1_000 - baseline) * hour
    expect shown.int_at("cpu.starter") == 1_800_000 and shown.int_at("cpu.overdraft") == 0
  })
}

test "a forecast uses the top speed for the average load, the peak and every time" {
  with_database(Plan { ..nano, cpu_top_speed: 400 }, on: january_7, (ann, id) => {
    _ = report(id, december, december + hour, 1_000, 20)
    shown = ann.get("/databases/{id}/forecast")
    for (outlook, load) in [("at_latest_load", 1_000), ("at_average_load", 400), ("at_peak", 400)] {
      expect shown.int_at("cpu.{outlook}.load") == load
      expect shown.text_at("cpu.{outlook}.runs_out_at") == "2026-12-01T01:40:00Z"
      expect shown.text_at("cpu.{outlook}.throttle_at") == "2026-12-01T01:40:00Z"
    }
  })
}

test "a forecast is on a new top speed at once, and on the baseline if that's higher" {
  with_database(Plan { ..borrowing_nano, disk_budget_cents: 1 }, on: january_7, (ann, id) => {
    end = december + 2_000
    _ = report_all(id, [
      interval(december, end - 1_000, 20, 100),
      interval(end - 1_000, end, 20, 700),
    ])
    _ = ann.patch("/databases/{id}", `{"cpu_top_speed":10,"disk_top_speed":300}`)
    shown = ann.get("/databases/{id}/forecast")
    expect shown.int_at("disk.at_average_load.load") == 200
    expect shown.int_at("disk.at_peak.load") == 300
    expect shown.text_at("disk.at_latest_load.runs_out_at") == at(end + 2_000)
    expect shown.text_at("disk.at_latest_load.throttle_at") == at(end + 3_000)

    expect shown.int_at("cpu.at_average_load.load") == 20
    expect shown.json_at("cpu.at_peak") == `{"load":100,"runs_out_at":null,"throttle_at":null}`
  })
}

test "a top speed is a whole number from 1 to 10,000,000, or null" {
  with_database(Plan { ..nano, cpu_top_speed: 400 }, on: january_7, (ann, id) => {
    (path, field) = ("/databases/{id}", each("cpu_top_speed", "disk_top_speed"))
    body = `{"name":"other","size":"nano","FIELD":SPEED}`.replace("FIELD", field)
    before = ann.get("/databases").body
    for speed in ["0", "-1", "10000001", "400.5", `"400"`, "true", "[]", "\{}"] {
      expect ann.post("/databases", body.replace("SPEED", speed)).status() == 400
      expect ann.patch(path, body.replace("SPEED", speed)).status() == 400
    }

    expect ann.get("/databases").body == before
    for speed in ["1", "10000000", "null"] {
      expect ann.post("/databases", body.replace("SPEED", speed)).json_at(field) == speed
      expect ann.patch(path, body.replace("SPEED", speed)).json_at(field) == speed
    }
  })
}

test "two top speeds and a report that arrive together all count" {
  with_database(Plan { ..nano, cpu_top_speed: 400 }, on: january_7, (ann, id) => {
    statuses = simulate(only: [], () => tasks.map_index(3, i => match i {
      0 => report(id, december, december + hour, 1_000, 20).status()
      1 => ann.patch("/databases/{id}", `{"cpu_top_speed":500}`).status()
      else => ann.patch("/databases/{id}", `{"disk_top_speed":300}`).status()
    }))

    advice = host().get("/host/databases/{id}")
    expect statuses == [200, 200, 200] and advice.int_at("cpu.credits") == 720_000
    expect advice.int_at("cpu.limit") == 500 and advice.int_at("disk.limit") == 300
  })
}

test "only a host reports, and only a customer has databases" {
  with_database(micro, (ann, id) => {
    body = `{"intervals":[` + interval(0, 60, 0, 0) + "]}"
    expect ann.post("/host/databases/{id}/reports", body).status() == 403
    expect anonymous().post("/host/databases/{id}/reports", body).status() == 401
    expect host().post("/databases", `{"name":"shop","size":"micro"}`).status() == 403
    expect host().get("/host/databases").text_at("databases.0.id") == id
  })
}

// The next tests find each route by themselves.
test "each route keeps customers apart" {
  set_time_limit(5m)
  access_test.run(with_server, set_up_customer)
}

test "no sequence of requests breaks a rule" (seed: request_search.Seed) {
  request_search.run(with_server, seed, set_up_customer)
}

test "nobody else can tell that Ann has a database" {
  set_time_limit(5m)
  two_worlds.run(with_server, worlds => {
    (ann, bo) = (sign_up("ann"), set_up_customer("bo").people[0])
    _ = worlds.secretly(
      owner: ann,
      outsiders: [bo, anonymous()],
      () => ann.post("/databases", `{"name":"shop","size":"micro"}`),
    )
  })
}

test "nobody else can tell what Ann's database has run, been charged or been changed to" {
  set_time_limit(5m)
  two_worlds.run(with_server, worlds => {
    (ann, bo) = (sign_up("ann"), set_up_customer("bo").people[0])
    id = register(ann, borrowing_nano)
    _ = worlds.secretly(owner: ann, outsiders: [bo, anonymous()], () => {
      expect report(id, 24 * day, 28 * day, 700, 900).status() == 200
      expect ann.patch("/databases/{id}", `{"name":"secret","size":"large"}`).status() == 200
      ann.delete("/databases/{id}")
    })

    worlds.also_get(["/databases?limit=1", "/databases/{id}/replay?days=1&overdraft=false"])
  })
}
