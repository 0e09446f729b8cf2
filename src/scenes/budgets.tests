// How budgets limit borrowing and charges.
import tasks
import server/scenarios { kill, start, wait }
import ../calendar { day }
import ../sizes { Plan }
import ./helpers {
  borrowing_nano, december, expect_earlier_charges_to_count, hour, interval, january, january_7,
  report, report_all, with_database, with_database_from_before_budgets,
}

with scenarios

test "a database borrows up to its budget, and can borrow again what it earns back" {
  with_database(Plan { ..borrowing_nano, cpu_budget_cents: 100 }, on: january_7, (ann, id) => {
    path = "/databases/{id}"
    busy = report(id, december, december + hour, 1_000, 20)
    expect busy.int_at("cpu.limit") == 1_000 and busy.json_at("cpu.throttle") == "false"
    expect busy.text_at("cpu.throttle_at") == "2026-12-01T07:57:46Z"
    for shown in [busy, ann.get(path)] {
      expect shown.int_at("cpu.can_borrow") == 22_560_000
      expect shown.json_at("disk.can_borrow") == "null"
    }

    expect ann.get(path).int_at("cpu.overdraft") == 1_440_000

    nearly = report(id, december, december + 7 * hour + 57 * 60 + 46, 1_000, 20)
    expect nearly.int_at("cpu.can_borrow") == 600 and nearly.int_at("cpu.limit") == 700
    expect nearly.json_at("cpu.throttle") == "true"

    spent = report(id, december, december + 12 * hour, 1_000, 20)
    expect spent.int_at("cpu.can_borrow") == 0 and spent.int_at("cpu.limit") == 100
    expect ann.get(path).int_at("cpu.slowed_seconds") == 14_534

    rested = report(id, december + 12 * hour, december + 13 * hour, 0, 20)
    expect rested.int_at("cpu.can_borrow") == 360_000 and rested.int_at("cpu.limit") == 1_000
  })
}

test "a runaway database is charged just its two budgets, and gets them again the next month" {
  plan = Plan { ..borrowing_nano, cpu_budget_cents: 100, disk_budget_cents: 50 }
  with_database(plan, on: january_7, (ann, id) => {
    advice = report(id, december, january, 1_000, 1_000)
    expect advice.int_at("cpu.can_borrow") == 24_000_000
    expect advice.int_at("disk.can_borrow") == 10_000_000
    expect advice.text_at("cpu.throttle_at") == "2027-01-01T07:24:26Z"
    expect advice.text_at("disk.throttle_at") == "2027-01-01T03:05:11Z"
    expect ann.get("/databases/{id}/charges").json_at("charges")
      == `[{"at":"2026-12-03T00:00:00Z","cpu_credits":24000000,"disk_credits":10000000,"cents":150}]`

    shown = ann.get("/databases/{id}")
    expect shown.int_at("cpu.slowed_seconds") == 2_649_734
    expect shown.int_at("disk.slowed_seconds") == 2_666_178
  })
}

test "a month's last charge belongs to it, and what's still owed counts against the next" {
  with_database(Plan { ..borrowing_nano, cpu_budget_cents: 100 }, on: january_7, (ann, id) => {
    _ = report_all(id, [
      interval(january - 26 * hour, january - 22 * hour, 1_000, 20),
      interval(january - 22 * hour, january, 100, 20),
    ])

    expect ann.get("/databases/{id}/charges").json_at("charges")
      == `[{"at":"2027-01-01T00:00:00Z","cpu_credits":4680000,"disk_credits":0,"cents":19}]`
    shown = ann.get("/databases/{id}")
    expect shown.int_at("cpu.overdraft") == 6_480_000
    expect shown.int_at("cpu.can_borrow") == 17_520_000
  })
}

test "the month's charges count against a budget that's set after them" {
  with_database(borrowing_nano, on: january_7, (ann, id) => {
    _ = report_all(id, [
      interval(january, january + hour, 1_000, 20),
      interval(january + hour, january + 3 * day, 100, 20),
      interval(january + 3 * day, january + 3 * day + hour, 1_000, 20),
    ])

    expect_earlier_charges_to_count(ann, id)
  })
}

test "the month's charges count even if they were saved before there were budgets" {
  with_database_from_before_budgets((ann, id) => {
    expect_earlier_charges_to_count(ann, id)

    // They're counted once, beside the later charges, and only until the month ends.
    _ = ann.patch("/databases/{id}", `{"cpu_budget_cents":100}`)
    for (until, can_borrow) in [
      (january + 3 * day + 2 * hour, 19_320_000),
      (-1, 19_320_000),
      (0, 24_000_000),
    ] {
      advice = report(id, january + 3 * day + hour, until, 100, 20)
      expect advice.int_at("cpu.can_borrow") == can_borrow
      kill()
      start([])
      expect ann.get("/databases/{id}").int_at("cpu.can_borrow") == can_borrow
    }
  })
}

test "a database that was saved before there were budgets can be replayed and closed" {
  with_database_from_before_budgets((ann, id) => {
    path = "/databases/{id}"
    expect ann.patch(path, `{"cpu_budget_cents":20}`).status() == 200
    shown = ann.get("{path}/replay")
    expect shown.text_at("from") == "2027-01-01T01:00:00Z"
    expect shown.int_at("sizes.0.cpu.charged") == 1_440_000
    expect shown.int_at("sizes.0.cpu.overdraft_left") == 3_240_000
    expect shown.int_at("sizes.0.cpu.shortfall") == 3_240_000
    expect shown.json_at("sizes.0.keeps_up") == "false" and shown.text_at("recommended") == "micro"

    expect ann.delete(path).int_at("cpu.can_borrow") == 120_000
  })
}

test "budgets are kept through a resize, and while the overdraft is off" {
  plan = Plan { ..borrowing_nano, cpu_budget_cents: 100, disk_budget_cents: 50 }
  with_database(plan, on: january_7, (ann, id) => {
    for (body, can_borrow) in [
      (`{"overdraft":false}`, (0, 0)),
      (`{"size":"micro"}`, (0, 0)),
      (`{"overdraft":true}`, (24_000_000, 10_000_000)),
    ] {
      shown = ann.patch("/databases/{id}", body)
      expect shown.int_at("cpu_budget_cents") == 100 and shown.int_at("disk_budget_cents") == 50
      expect (shown.int_at("cpu.can_borrow"), shown.int_at("disk.can_borrow")) == can_borrow
      wait(1s)
    }
  })
}

test "two budgets and a report that arrive together all count" {
  with_database(Plan { ..borrowing_nano, cpu_budget_cents: 100 }, on: january_7, (ann, id) => {
    statuses = simulate(only: [], () => tasks.map_index(3, i => match i {
      0 => report(id, january, january + 3 * day, 1_000, 20).status()
      1 => ann.patch("/databases/{id}", `{"cpu_budget_cents":101}`).status()
      else => ann.patch("/databases/{id}", `{"disk_budget_cents":1}`).status()
    }))

    shown = ann.get("/databases/{id}")
    expect statuses == [200, 200, 200] and shown.int_at("charged_cents") == 100
    expect shown.int_at("cpu.can_borrow") == 240_000 and shown.int_at("disk.can_borrow") == 200_000
  })
}
