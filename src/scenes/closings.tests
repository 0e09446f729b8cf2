// Closing a database.
import tasks
import server/scenarios { wait }
import ../calendar { day }
import ./helpers {
  at, borrowing_nano, clock, host, hour, opening, report, set_clock, time_at, with_database,
}

with scenarios

test "a closed database is charged what it owes once its last load is reported" {
  with_database(borrowing_nano, (ann, id) => {
    closed = ann.delete("/databases/{id}")
    closed_at = clock() + 1
    expect closed.text_at("closed_at") == at(closed_at)
    expect host().get("/host/databases/{id}").text_at("closed_at") == at(closed_at)
    expect ann.patch("/databases/{id}", `{"size":"large"}`).text_at("error") == "closed"

    wait(2h)
    expect ann.delete("/databases/{id}").text_at("closed_at") == at(closed_at)
    for _ in 0..2 {
      expect report(id, closed_at - hour, closed_at + 60, 1_000, 0).status() == 200
    }

    expect report(id, closed_at + 60, closed_at + 120, 1_000, 0).status() == 200
    listed = ann.get("/databases/{id}/charges")
    expect listed.int_at("charges.size") == 1 and listed.int_at("charges.0.cents") == 6
    expect listed.text_at("charges.0.at") == at(closed_at)
  })
}

test "a database that's closed before its first report is never metered, and has no replay" {
  with_database(borrowing_nano, (ann, id) => {
    path = "/databases/{id}"
    set_clock(10)
    _ = ann.delete(path)
    set_clock(12)
    advice = report(id, opening + hour + 1_800, opening + 2 * hour + 1_800, 1_000, 20)
    expect advice.status() == 200 and advice.text_at("reported_until") == "2027-03-01T10:00:01Z"
    expect ann.get(path).int_at("cpu.starter") == 1_800_000
    expect ann.get("{path}/charges").json_at("charges") == "[]"

    replayed = ann.get("{path}/replay")
    for field in ["from", "until", "recommended"] { expect replayed.json_at(field) == "null" }
    expect replayed.json_at("sizes") == "[]" and replayed.text_at("reason") == "too_little_history"
  })
}

test "a closing that was made on a fast clock can be brought forward, and not put off" {
  with_database(borrowing_nano, (ann, id) => {
    for (hours, closed_at) in [(11, "11:00:01"), (10, "10:00:01"), (12, "10:00:01")] {
      set_clock(hours)
      closed = ann.delete("/databases/{id}")
      expect closed.status() == 200 and closed.text_at("closed_at") == "2027-03-01T{closed_at}Z"
    }

    expect report(id, opening + 1, opening + 2 * hour + 1, 1_000, 20).status() == 200
    expect ann.get("/databases/{id}/charges").json_at("charges")
      == `[{"at":"2027-03-01T10:00:01Z","cpu_credits":1440000,"disk_credits":0,"cents":6}]`
  })
}

test "closing again brings a closing forward only with a new idempotency key" {
  with_database(borrowing_nano, (ann, id) => {
    path = "/databases/{id}"
    for (hours, key, closed_at) in [
      (11, "first", "2027-03-01T11:00:01Z"),
      (10, "first", "2027-03-01T11:00:01Z"),
      (10, "second", "2027-03-01T10:00:01Z"),
    ] {
      set_clock(hours)
      expect ann.with_header("idempotency-key", key).delete(path).text_at("closed_at") == closed_at
      expect ann.get(path).text_at("closed_at") == closed_at
    }
  })
}

test "a change whose time is after the closing never applies, and is still shown as waiting" {
  with_database(borrowing_nano, (ann, id) => {
    path = "/databases/{id}"
    set_clock(11)
    _ = ann.patch(path, `{"size":"micro"}`)
    set_clock(10)
    _ = ann.delete(path)
    set_clock(12)
    expect report(id, opening + 1, opening + 3 * hour, 1_000, 20).status() == 200
    expect ann.get("{path}/charges").json_at("charges")
      == `[{"at":"2027-03-01T10:00:01Z","cpu_credits":1440000,"disk_credits":0,"cents":6}]`

    shown = ann.get(path)
    expect shown.text_at("closed_at") == "2027-03-01T10:00:01Z"
    expect shown.text_at("reported_until") == "2027-03-01T10:00:01Z"
    expect shown.text_at("size") == "micro"
    expect shown.text_at("plan_applies_at") == "2027-03-01T11:00:01Z"
  })
}

test "a report, a change of plan and a closing that arrive together all count" {
  with_database(borrowing_nano, (ann, id) => {
    statuses = simulate(only: [], () => tasks.map_index(3, i => match i {
      0 => report(id, 0, 3 * day, 200, 100).status()
      1 => ann.patch("/databases/{id}", `{"size":"large"}`).status()
      else => ann.delete("/databases/{id}").status()
    }))

    // The change of plan is refused if the closing came first.
    shown = ann.get("/databases/{id}")
    expect statuses
      == if shown.text_at("size") == "large" { [200, 200, 200] } else { [200, 409, 200] }
    expect shown.int_at("charged_cents") == 64 and shown.json_at("closed_at") != "null"
  })
}

test "a closing that's brought forward as a report arrives is charged once" {
  with_database(borrowing_nano, (ann, id) => {
    set_clock(11)
    _ = ann.delete("/databases/{id}")
    set_clock(10)
    statuses = simulate(only: [], () => tasks.map_index(3, i => match i {
      0 => report(id, opening, opening + hour, 1_000, 20).status()
      else => ann.delete("/databases/{id}").status()
    }))

    closed_at = time_at(ann.get("/databases/{id}"), "closed_at") else panic("it's closed")
    expect statuses == [200, 200, 200] and opening + hour < closed_at <= clock() + 1

    set_clock(12)
    expect report(id, opening, clock(), 1_000, 20).status() == 200
    listed = ann.get("/databases/{id}/charges")
    expect listed.int_at("charges.size") == 1 and listed.text_at("charges.0.at") == at(closed_at)
    expect listed.int_at("charges.0.cpu_credits") == 900 * (closed_at - opening) - 1_800_000
  })
}
