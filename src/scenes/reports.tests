// The load that hosts report: what's accepted, and that it counts just once.
import tasks
import server/scenarios { kill, send_sigterm, start, wait }
import ../calendar { day }
import ../sizes { Plan }
import ./helpers {
  at, borrowing_nano, clock, december, host, hour, interval, january_7, micro, nano, opening,
  register, report, report_all, sign_up, with_database, with_server,
}

with scenarios

test "reports move both balances, and survive a crash" {
  with_database(micro, (ann, id) => {
    expect ann.get("/databases/{id}").json_at("reported_until") == "null"
    expect report_all(id, [interval(0, 60, 50, 1_250), interval(60, 120, 1_200, 50)]).status()
      == 200

    kill()
    start([])
    shown = ann.get("/databases/{id}")
    expect shown.text_at("reported_until") == "2027-02-01T00:02:00Z"
    expect shown.int_at("cpu.savings") == 9_000 and shown.int_at("cpu.starter") == 1_740_000
    expect shown.int_at("disk.savings") == 12_000 and shown.int_at("disk.starter") == 940_000
  })
}

test "a report that's refused changes nothing" {
  with_database(Plan { size: :micro, overdraft: true }, (ann, id) => {
    expect report(id, -63 * day, 0, 0, 0).text_at("error") == "too_old"
    _ = report(id, 0, 60, 0, 0)
    before = ann.get("/databases/{id}").body

    expect report(id, 61, 120, 0, 0).text_at("error") == "gap"
    expect report(id, 30, 120, 1, 0).text_at("error") == "overlap"
    expect report(id, 30, 120, 0, 1).text_at("error") == "overlap"
    expect report(id, 60, opening + hour, 0, 0).text_at("error") == "in_the_future"
    expect report(id, 60, 60, 0, 0).status() == 400 and report(id, 60, 59, 0, 0).status() == 400
    expect report(id, 60, 120, -1, 0).status() == 400
    expect report(id, 60, 120, 0, 10_000_001).status() == 400
    expect report_all(id, []).status() == 400
    expect report_all(id, [interval(60, 70, 0, 0), interval(80, 90, 0, 0)]).status() == 400
    expect report_all(id, [interval(60, 70, 0, 0).replace(":10Z", ":10.5Z")]).status() == 400
    expect report("unknown", 60, 120, 0, 0).status() == 404
    expect ann.get("/databases/{id}").body == before
  })
}

test "reports may reach back 90 days and ahead 30 seconds, in batches of up to 1,000" {
  with_database(nano, (_, id) => {
    earliest = clock() - 90 * day
    expect report(id, earliest - 1, 0, 0, 0).text_at("error") == "too_old"

    seconds = List.filled_by(1_001, i => interval(earliest + i, earliest + i + 1, 0, 0))
    expect report_all(id, seconds).status() == 400
    expect report_all(id, seconds[..1_000]).status() == 200

    expect report(id, earliest, clock() + 31, 0, 0).text_at("error") == "in_the_future"
    expect report(id, earliest, clock() + 30, 0, 0).status() == 200
  })
}

test "a repeated report counts once, however it's cut up" {
  with_database(micro, (ann, id) => {
    _ = report_all(id, [interval(day - 60, day + 60, 0, 0), interval(day + 60, day + 90, 100, 0)])
    before = ann.get("/databases/{id}").body
    expect report(id, day - 60, day + 60, 0, 0).status() == 200
    expect report(id, day + 10, day + 20, 0, 0).status() == 200
    expect report(id, day + 10, day + 61, 0, 0).text_at("error") == "overlap"
    expect report(id, day - 61, day, 0, 0).text_at("error") == "overlap"
    expect ann.get("/databases/{id}").body == before

    // Only the last ten seconds are new.
    expect report(id, day + 60, day + 100, 100, 0).status() == 200
    expect ann.get("/databases/{id}").int_at("cpu.savings") == 120 * 200 + 40 * 100
  })
}

test "a report's times mean the same in any time zone" {
  with_database(borrowing_nano, on: january_7, (ann, id) => {
    in_paris =
      `{"start":"2026-12-01T01:00:00+01:00","end":"2026-12-01T02:00:00+01:00","cpu":50,"disk":20}`
    expect report_all(id, [in_paris]).status() == 200
    shown = ann.get("/databases/{id}")
    expect shown.text_at("reported_until") == "2026-12-01T01:00:00Z"
    expect shown.int_at("cpu.savings") == 180_000

    expect report(id, december, december + hour, 50, 20).status() == 200
    expect ann.get("/databases/{id}").body == shown.body
  })
}

test "a batch that fails partway is saved not at all" {
  with_database(micro, (_, id) => {
    _ = report_all(id, [interval(0, 60, 0, 0), interval(60, 120, 1, 0)])
    batch = [interval(0, 60, 0, 0), interval(60, 120, 2, 0), interval(120, 180, 0, 0)]
    expect report_all(id, batch).status() == 409
    expect host().get("/host/databases/{id}").text_at("reported_until") == at(120)
  })
}

test "splitting changes nothing, even if a host's clock is fast and a customer acts between the parts" {
  with_server(() => {
    ann = sign_up("ann")
    (whole, split) = (register(ann, borrowing_nano), register(ann, borrowing_nano))
    (first, cut, end) = (clock() - hour, clock() + each(0, 1, 30), clock() + 90)
    expect report(split, first, cut, 1_000, 1_000).status() == 200

    (method, body) =
      each(("PATCH", `{"overdraft":false}`), ("PATCH", `{"size":"large"}`), ("DELETE", ""))
    for id in [whole, split] {
      expect ann.call(method, "/databases/{id}", body).status() == 200
    }

    wait(2m)
    expect report(split, cut, end, 1_000, 1_000).status() == 200
    expect report(whole, first, end, 1_000, 1_000).status() == 200
    for page in ["", "/charges"] {
      expect ann.get("/databases/{split}{page}").body.replace(split, whole)
        == ann.get("/databases/{whole}{page}").body
    }
  })
}

test "when two hosts report different loads for one minute, only one counts" {
  with_database(micro, (ann, id) => {
    statuses =
      simulate(only: [], () => tasks.map_index(2, i => report(id, 0, 60, i * 100, 0).status()))
    expect statuses.has(200) and statuses.has(409)
    expected = if statuses[0] == 200 { 12_000 } else { 6_000 }
    expect ann.get("/databases/{id}").int_at("cpu.savings") == expected
  })
}

test "a report that's waiting for the clock at a shutdown isn't acknowledged, and can be sent again" {
  with_database(nano, (_, id) => {
    end = clock() + 30
    (waiting, _) = tasks.all(
      () => report(id, 0, end, 0, 0),
      () => {
        _ = tasks.sleep(1s)
        send_sigterm()
      },
    )

    expect waiting.status() == 503
    start([])
    expect host().get("/host/databases/{id}").json_at("reported_until") == "null"
    expect report(id, 0, end, 0, 0).text_at("reported_until") == at(end)
  })
}

// This runs many times, with a crash, a power loss or a disk fault at each write in turn.
test "whatever fails, an acknowledged report is kept and a retry isn't charged twice" {
  set_time_limit(5m)
  with_database(borrowing_nano, (ann, id) => {
    replies = simulate(() => tasks.map_index(2, _ => report(id, 0, 3 * day, 200, 100)))
    if replies.any(reply => reply.end is :status(200)) {
      expect ann.get("/databases/{id}").text_at("reported_until") == at(3 * day)
    }

    expect report(id, 0, 3 * day, 200, 100).status() == 200
    expect ann.get("/databases/{id}").int_at("charged_cents") == 64
    expect ann.get("/databases/{id}/charges").int_at("charges.size") == 2
  })
}
