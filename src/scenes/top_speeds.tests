// How top speeds hold load back.
import json
import tasks
import server/scenarios { kill, move_clock, start }
import ../calendar { day }
import ../sizes { Plan }
import ./helpers {
  borrowing_nano, clock, december, host, hour, january_7, nano, report, with_database,
}

with scenarios

test "a top speed makes credits last, and the load above it is held back" {
  with_database(Plan { ..nano, cpu_top_speed: 400 }, on: january_7, (ann, id) => {
    path = "/databases/{id}"
    new = ann.get(path)
    expect new.int_at("cpu_top_speed") == 400 and new.json_at("disk_top_speed") == "null"
    expect new.int_at("cpu.peak") == 1_000

    advice = host().get("/host/databases/{id}")
    expect advice.int_at("cpu.limit") == 400 and advice.json_at("cpu.throttle") == "true"
    expect advice.int_at("disk.limit") == 1_000 and advice.json_at("disk.throttle") == "false"

    expect report(id, december, december + hour, 1_000, 20).text_at("cpu.throttle_at")
      == "2026-12-01T01:40:00Z"
    busy = ann.get(path)
    expect busy.int_at("cpu.starter") == 720_000 and busy.int_at("cpu.unserved") == 2_160_000
    expect busy.int_at("cpu.slowed_seconds") == 3_600

    kill()
    start([])
    expect report(id, december, december + 2 * hour, 1_000, 20).int_at("cpu.limit") == 100
    spent = ann.get(path)
    expect spent.int_at("cpu.starter") == 0 and spent.int_at("cpu.unserved") == 4_680_000
  })
}

test "a load at the top speed isn't slowed, and one just above it is" {
  with_database(Plan { ..nano, cpu_top_speed: 400 }, on: january_7, (ann, id) => {
    _ = report(id, december, december + hour, 400, 20)
    level = ann.get("/databases/{id}")
    expect level.int_at("cpu.starter") == 720_000
    expect level.int_at("cpu.unserved") == 0 and level.int_at("cpu.slowed_seconds") == 0

    _ = report(id, december + hour, december + hour + 60, 401, 20)
    above = ann.get("/databases/{id}")
    expect above.int_at("cpu.starter") == 702_000
    expect above.int_at("cpu.unserved") == 60 and above.int_at("cpu.slowed_seconds") == 60
  })
}

test "a top speed makes a budget last" {
  plan = Plan { ..borrowing_nano, cpu_top_speed: 400, cpu_budget_cents: 100 }
  with_database(plan, on: january_7, (ann, id) => {
    advice = report(id, december, december + 2 * hour, 1_000, 20)
    expect advice.int_at("cpu.can_borrow") == 23_640_000 and advice.int_at("cpu.limit") == 400
    expect advice.text_at("cpu.throttle_at") == "2026-12-01T23:53:20Z"
    expect ann.get("/databases/{id}").int_at("cpu.overdraft") == 360_000
  })
}

test "an overdraft with no budget is held to the top speed" {
  with_database(Plan { ..borrowing_nano, cpu_top_speed: 400 }, on: january_7, (ann, id) => {
    advice = report(id, december, december + 2 * day, 1_000, 20)
    expect advice.int_at("cpu.limit") == 400 and advice.json_at("cpu.throttle") == "true"
    expect advice.json_at("cpu.throttle_at") == "null"
    expect ann.get("/databases/{id}/charges").json_at("charges")
      == `[{"at":"2026-12-03T00:00:00Z","cpu_credits":24120000,"disk_credits":0,"cents":100}]`
  })
}

test "the disk's top speed holds back only the disk" {
  with_database(Plan { ..nano, disk_top_speed: 300 }, on: january_7, (ann, id) => {
    advice = report(id, december, december + hour, 500, 1_000)
    expect advice.int_at("cpu.limit") == 1_000 and advice.int_at("disk.limit") == 300
    expect advice.text_at("disk.throttle_at") == "2026-12-01T01:23:20Z"

    shown = ann.get("/databases/{id}")
    expect shown.int_at("cpu.starter") == 360_000 and shown.int_at("cpu.unserved") == 0
    expect shown.int_at("disk.starter") == 280_000 and shown.int_at("disk.unserved") == 2_520_000
  })
}

test "a top speed is kept through a resize, and counts only where it's below the peak" {
  with_database(Plan { ..nano, cpu_top_speed: 1_500 }, on: january_7, (ann, id) => {
    for (body, top_speed, peak, limit, throttle) in [
      (`{"name":"other"}`, "1500", 1_000, 1_000, "false"),
      (`{"size":"micro"}`, "1500", 2_000, 1_500, "true"),
      (`{"cpu_top_speed":null}`, "null", 2_000, 2_000, "false"),
    ] {
      shown = ann.patch("/databases/{id}", body)
      expect shown.json_at("cpu_top_speed") == top_speed and shown.int_at("cpu.peak") == peak
      advice = host().get("/host/databases/{id}")
      expect advice.int_at("cpu.limit") == limit and advice.json_at("cpu.throttle") == throttle
    }
  })
}

test "a top speed never throttles a database below its baseline, even after a resize" {
  (top_speed, size, baseline) = each((50, "nano", 100), (400, "medium", 800))
  with_database(Plan { ..borrowing_nano, cpu_top_speed: top_speed }, on: january_7, (ann, id) => {
    path = "/databases/{id}"
    expect ann.patch(path, json.object().put("size", size).finish()).status() == 200
    set_at = clock() + 1
    move_clock(2h)
    advice = report(id, set_at, set_at + hour, 1_000, 20)
    expect advice.int_at("cpu.limit") == baseline and advice.json_at("cpu.throttle") == "true"

    shown = ann.get(path)
    expect shown.int_at("cpu_top_speed") == top_speed
    expect shown.int_at("cpu.unserved") == (1_000 - baseline) * hour
    expect shown.int_at("cpu.starter") == 1_800_000 and shown.int_at("cpu.overdraft") == 0
  })
}

test "two top speeds and a report that arrive together all count" {
  with_database(Plan { ..nano, cpu_top_speed: 400 }, on: january_7, (ann, id) => {
    statuses = simulate(only: [], () => tasks.map_index(3, i => match i {
      0 => report(id, december, december + hour, 1_000, 20).status()
      1 => ann.patch("/databases/{id}", `{"cpu_top_speed":500}`).status()
      else => ann.patch("/databases/{id}", `{"disk_top_speed":300}`).status()
    }))

    advice = host().get("/host/databases/{id}")
    expect statuses == [200, 200, 200] and advice.int_at("cpu.credits") == 720_000
    expect advice.int_at("cpu.limit") == 500 and advice.int_at("disk.limit") == 300
  })
}
