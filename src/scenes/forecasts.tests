// Advice for hosts, and forecasts for customers.
import json
import server/scenarios { wait }
import ../calendar { day }
import ../sizes { Plan }
import ./helpers {
  at, borrowing_nano, december, host, hour, interval, january_7, micro, nano, report, report_all,
  with_database,
}

with scenarios

test "a host is told when to throttle, and when to stop" {
  with_database(nano, (ann, id) => {
    busy = report(id, 0, 1_000, 1_000, 100)
    expect busy.json_at("cpu")
      == `{"throttle":false,"limit":1000,"baseline":100,"credits":900000,`
        + `"throttle_at":"2027-02-01T00:33:20Z","can_borrow":0}`
    expect busy.json_at("disk.throttle_at") == "null"

    spent = report(id, 1_000, 3_000, 1_000, 100)
    expect spent.json_at("cpu.throttle") == "true" and spent.int_at("cpu.limit") == 100
    expect spent.json_at("disk.throttle") == "false" and spent.int_at("disk.limit") == 1_000

    expect report(id, 3_000, 3_060, 0, 100).json_at("cpu.throttle") == "false"
    expect report(id, 3_060, 4_000, 1_000, 100).json_at("cpu.throttle") == "true"

    _ = ann.patch("/databases/{id}", `{"overdraft":true}`)
    expect host().get("/host/databases/{id}").json_at("overdraft") == "true"
    expect host().get("/host/databases/{id}").json_at("cpu")
      == `{"throttle":false,"limit":1000,"baseline":100,"credits":0,"throttle_at":null,"can_borrow":null}`
  })
}

test "a forecast says when credits run out at the latest, the average and the highest load" {
  with_database(nano, (ann, id) => {
    expect ann.get("/databases/{id}/forecast").json_at("cpu.at_peak.runs_out_at") == "null"

    // The average is over the last 24 hours, and counts the spike only up to the peak.
    end = 2 * day + 864
    _ = report_all(id, [interval(0, 2 * day, 100, 0), interval(2 * day, end, 5_000, 40)])
    shown = ann.get("/databases/{id}/forecast")
    expect shown.text_at("as_of") == at(end) and shown.int_at("cpu.credits") == 1_022_400
    expect shown.text_at("cpu.at_latest_load.runs_out_at") == at(end + 1_136)
    expect shown.int_at("cpu.at_average_load.load") == 109
    expect shown.text_at("cpu.at_average_load.runs_out_at") == at(end + 113_600)
    expect shown.json_at("disk.at_latest_load")
      == `{"load":40,"runs_out_at":null,"throttle_at":null}`
    expect shown.int_at("disk.at_average_load.load") == 1
    expect shown.text_at("disk.at_peak.throttle_at") == at(end + 3_511)
    expect shown.text_at("disk.at_peak.runs_out_at") == at(end + 3_511)

    _ = ann.delete("/databases/{id}")
    expect ann.get("/databases/{id}/forecast").json_at("cpu.at_peak.runs_out_at") == "null"
  })
}

test "advice and forecasts are on a new plan at once, while it waits for late reports" {
  with_database(micro, (ann, id) => {
    end = 2 * day + 1_000
    _ = report_all(id, [interval(0, 2 * day, 0, 0), interval(2 * day, end, 1_200, 1_250)])
    (forecast, advice) = ("/databases/{id}/forecast", "/host/databases/{id}")
    expect ann.get(forecast).text_at("cpu.at_latest_load.runs_out_at") == at(end + 18_080)
    expect host().get(advice).text_at("disk.throttle_at") == at(end + 5_400)

    // Savings are trimmed to nano's caps, and no load counts above its peaks.
    _ = ann.patch("/databases/{id}", `{"size":"nano"}`)
    smaller = ann.get(forecast)
    expect smaller.text_at("as_of") == at(end)
    expect smaller.int_at("cpu.credits") == 9_440_000
      and smaller.int_at("disk.credits") == 2_160_000
    expect smaller.text_at("cpu.at_latest_load.runs_out_at") == at(end + 10_488)
    expect smaller.text_at("disk.at_peak.runs_out_at") == at(end + 2_400)
    expect smaller.int_at("cpu.at_average_load.load") == 12
    expect smaller.int_at("disk.at_average_load.load") == 12
    expect host().get(advice).text_at("cpu.throttle_at") == at(end + 10_488)
    expect host().get(advice).text_at("disk.throttle_at") == at(end + 2_400)

    // A second change waits behind the first, so what the first trims doesn't come back.
    wait(1m)
    _ = ann.patch("/databases/{id}", `{"size":"medium","overdraft":true}`)
    larger = ann.get(forecast)
    expect larger.text_at("cpu.at_latest_load.runs_out_at") == at(end + 23_600)
    expect larger.text_at("disk.at_latest_load.runs_out_at") == at(end + 8_640)
    expect larger.int_at("cpu.at_peak.load") == 4_000
    expect larger.int_at("cpu.at_average_load.load") == 14
    expect larger.int_at("disk.at_average_load.load") == 15
    expect host().get(advice).json_at("cpu")
      == `{"throttle":false,"limit":4000,"baseline":800,"credits":9440000,"throttle_at":null,`
        + `"can_borrow":null}`

    // Late load is still metered on micro, where this spends 1,000 starter credits a second.
    _ = report(id, end, end + 100, 1_200, 0)
    expect ann.get(forecast).int_at("cpu.credits") == 9_340_000
  })
}

test "the time of throttling allows for each new month's budget" {
  with_database(Plan { ..borrowing_nano, cpu_budget_cents: 100 }, on: january_7, (ann, id) => {
    (path, advice) = ("/databases/{id}", "/host/databases/{id}")
    expect host().get(advice).json_at("cpu.throttle_at") == "null"

    _ = report(id, december + 14 * day, december + 14 * day + hour, 110, 20)
    shown = ann.get("{path}/forecast")
    expect shown.text_at("cpu.at_latest_load.runs_out_at") == "2026-12-17T02:00:00Z"
    expect shown.text_at("cpu.at_average_load.throttle_at") == "2027-01-27T18:40:00Z"
    expect shown.text_at("cpu.at_peak.throttle_at") == "2026-12-15T08:57:06Z"
    expect shown.json_at("disk.at_peak.throttle_at") == "null"

    for (cents, expected) in [
      (100, `"2027-01-27T18:40:00Z"`),
      (115, `"2027-01-31T22:40:00Z"`),
      (116, "null"),
    ] {
      _ = ann.patch(path, json.object().put("cpu_budget_cents", cents).finish())
      expect ann.get("{path}/forecast").json_at("cpu.at_latest_load.throttle_at") == expected
      expect host().get(advice).json_at("cpu.throttle_at") == expected
    }

    _ = ann.delete(path)
    expect ann.get("{path}/forecast").json_at("cpu.at_peak.throttle_at") == "null"
  })
}

test "a forecast uses the top speed for the average load, the peak and every time" {
  with_database(Plan { ..nano, cpu_top_speed: 400 }, on: january_7, (ann, id) => {
    _ = report(id, december, december + hour, 1_000, 20)
    shown = ann.get("/databases/{id}/forecast")
    for (outlook, load) in [("at_latest_load", 1_000), ("at_average_load", 400), ("at_peak", 400)] {
      expect shown.int_at("cpu.{outlook}.load") == load
      expect shown.text_at("cpu.{outlook}.runs_out_at") == "2026-12-01T01:40:00Z"
      expect shown.text_at("cpu.{outlook}.throttle_at") == "2026-12-01T01:40:00Z"
    }
  })
}

test "a forecast is on a new top speed at once, and on the baseline if that's higher" {
  with_database(Plan { ..borrowing_nano, disk_budget_cents: 1 }, on: january_7, (ann, id) => {
    end = december + 2_000
    _ = report_all(id, [
      interval(december, end - 1_000, 20, 100),
      interval(end - 1_000, end, 20, 700),
    ])
    _ = ann.patch("/databases/{id}", `{"cpu_top_speed":10,"disk_top_speed":300}`)
    shown = ann.get("/databases/{id}/forecast")
    expect shown.int_at("disk.at_average_load.load") == 200
    expect shown.int_at("disk.at_peak.load") == 300
    expect shown.text_at("disk.at_latest_load.runs_out_at") == at(end + 2_000)
    expect shown.text_at("disk.at_latest_load.throttle_at") == at(end + 3_000)

    expect shown.int_at("cpu.at_average_load.load") == 20
    expect shown.json_at("cpu.at_peak") == `{"load":100,"runs_out_at":null,"throttle_at":null}`
  })
}
