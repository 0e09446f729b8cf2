// Replays, and the size that they recommend.
import json
import server/scenarios
import ../balances { Load }
import ../calendar { day }
import ../sizes { Plan }
import ../workloads { daily_job }
import ./helpers {
  at, borrowing_nano, december, hour, interval, january, january_7, micro, nano, november,
  office_hours, quiet, quiet_month, register, report, report_all, report_daily, sign_up,
  with_database, with_server,
}

with scenarios

test "a replay recommends nothing until it has a day of history" {
  with_database(Plan { size: :large, overdraft: false }, (ann, id) => {
    path = "/databases/{id}/replay"
    expect ann.get(path).text_at("reason") == "too_little_history"

    _ = report(id, hour, hour + day - 1, 300, 10)
    expect ann.get(path).json_at("recommended") == "null"
      and ann.get(path).int_at("sizes.size") == 6

    _ = report(id, hour, hour + day, 300, 10)
    expect ann.get(path).text_at("recommended") == "small"
    expect ann.get(path).text_at("current") == "large" and ann.get(path).text_at("from") == at(hour)

    _ = report(id, hour + day, hour + day + 1, 300, 20_000)
    expect ann.get(path).text_at("recommended") == "small"
    expect ann.get("{path}?allowed_slow_seconds=0").text_at("reason") == "none_keeps_up"
    expect ann.get("{path}?allowed_slow_seconds=0").text_at("recommended") == "xlarge"
    expect ann.get("{path}?allowed_slow_seconds=1").text_at("recommended") == "small"
    expect ann.get("{path}?days=0").status() == 400 and ann.get("{path}?days=91").status() == 400
  })
}

test "the largest size is recommended if every size is slowed all month" {
  with_database(borrowing_nano, (ann, id) => {
    _ = report(id, -2 * day, 28 * day, 9_000, 20)
    replayed = ann.get("/databases/{id}/replay")
    for i in 0..6 {
      expect replayed.int_at("sizes.{i}.cpu.slowed_seconds") == 30 * day
    }

    expect replayed.int_at("allowed_slow_seconds") == 259
    expect replayed.text_at("recommended") == "xlarge"
    expect replayed.text_at("reason") == "none_keeps_up"
  })
}

test "a replay goes back 30 days unless it's asked for another number" {
  with_database(nano, (ann, id) => {
    _ = report(id, -10 * day, 28 * day, 0, 0)
    expect ann.get("/databases/{id}/replay").text_at("from") == at(-2 * day)
    expect ann.get("/databases/{id}/replay?days=90").text_at("from") == at(-10 * day)
  })
}

test "a short history is replayed for its whole days, or all of it if there are none" {
  with_database(nano, on: january_7, (ann, id) => {
    path = "/databases/{id}/replay"
    _ = report(id, november, november + 23 * hour, 150, 20)
    early = ann.get(path)
    expect early.text_at("from") == at(november) and early.json_at("recommended") == "null"
    expect early.int_at("sizes.0.cpu.shortfall") == 4_140_000

    _ = report(id, november, november + 36 * hour, 150, 20)
    later = ann.get(path)
    expect later.text_at("from") == "2026-11-01T12:00:00Z"
    expect later.int_at("sizes.0.cpu.slowed_seconds") == 86_400
    expect later.int_at("sizes.0.cpu.shortfall") == 4_320_000
    expect later.text_at("recommended") == "micro"
  })
}

test "a nightly job is recommended the same size at midnight and just after it has run" {
  with_database(nano, on: january_7, (ann, id) => {
    path = "/databases/{id}/replay"
    nightly_job = daily_job(hour, Load { ..quiet, cpu: 1_000 }, Load { ..quiet, cpu: 60 })
    _ = report_daily(id, november, january, nightly_job)
    expect ann.get(path).text_at("recommended") == "nano"

    _ = report_daily(id, january, january + hour, nightly_job)
    for (query, from, allowed, cents) in [
      ("", "2026-12-02T01:00:00Z", 259, 720),
      ("?days=1", "2026-12-31T01:00:00Z", 8, 24),
    ] {
      shown = ann.get("{path}{query}")
      expect shown.text_at("recommended") == "nano" and shown.text_at("from") == from
      expect shown.int_at("allowed_slow_seconds") == allowed
      expect shown.int_at("sizes.0.size_cents") == cents
      expect shown.int_at("sizes.0.cpu.shortfall") == 0
      expect shown.int_at("sizes.0.cpu.slowed_seconds") == 0
    }
  })
}

test "one slow second in a quiet month doesn't pick the size, unless none is allowed" {
  with_server(() => {
    ann = sign_up("ann")
    path = "/databases/{quiet_month(ann, [(1, 20, 13_000)])}/replay"
    usual = ann.get(path)
    expect usual.text_at("recommended") == "nano"
    expect usual.text_at("reason") == "cheapest_that_keeps_up"
    expect usual.int_at("allowed_slow_seconds") == 259
    expect usual.int_at("sizes.0.long_run_cents") == 720
    expect usual.int_at("sizes.0.disk.slowed_seconds") == 1
    expect ann.get("{path}?allowed_slow_seconds=259").body == usual.body

    strict = ann.get("{path}?allowed_slow_seconds=0")
    expect strict.int_at("allowed_slow_seconds") == 0
    expect strict.text_at("recommended") == "xlarge" and strict.text_at("reason") == "none_keeps_up"
  })
}

test "a month allows 259 slow seconds, for the processor and the disk separately" {
  with_server(() => {
    ann = sign_up("ann")
    recommended = [[(259, 20, 2_000)], [(260, 20, 2_000)]].map(
      spikes => ann.get("/databases/{quiet_month(ann, spikes)}/replay").text_at("recommended")
    )
    expect recommended == ["nano", "micro"]

    both = quiet_month(ann, [(259, 1_500, 20), (259, 20, 2_000)])
    expect ann.get("/databases/{both}/replay").text_at("recommended") == "nano"
  })
}

test "the slow seconds that are allowed follow the time that's replayed" {
  with_database(nano, (ann, id) => {
    path = "/databases/{id}/replay"
    expect ann.get(path).int_at("allowed_slow_seconds") == 0
    expect ann.get("{path}?allowed_slow_seconds=60").int_at("allowed_slow_seconds") == 60

    _ = report(id, 0, 2 * day, 20, 20)
    expect ann.get(path).int_at("allowed_slow_seconds") == 17

    _ = report(id, 2 * day, 2 * day + 12 * hour, 20, 20)
    expect ann.get("{path}?days=1").text_at("from") == at(day + 12 * hour)
    expect ann.get("{path}?days=1").int_at("allowed_slow_seconds") == 8
  })
}

test "a replay refuses an allowance that's empty or negative, but takes an empty overdraft" {
  with_server(() => {
    ann = sign_up("ann")
    path = "/databases/{register(ann, borrowing_nano)}/replay"
    expect ann.get("{path}?allowed_slow_seconds={each("", "-1")}").status() == 400
    expect ann.get("{path}?overdraft=").json_at("overdraft") == "true"
    expect ann.get("{path}?overdraft=false").json_at("overdraft") == "false"
  })
}

test "a replay of recent days starts with what was saved before it" {
  with_database(nano, (ann, id) => {
    _ = report_all(id, [
      interval(0, day, 900, 0),
      interval(day, 3 * day + 9 * hour, 0, 0),
      interval(3 * day + 9 * hour, 3 * day + 11 * hour, 1_000, 0),
      interval(3 * day + 11 * hour, 4 * day + 9 * hour, 0, 0),
    ])

    // Two idle days paid for the burst, though they're before the window.
    recent = ann.get("/databases/{id}/replay?days=1")
    expect recent.text_at("from") == at(3 * day + 9 * hour)
      and recent.text_at("recommended") == "nano"
    expect recent.int_at("sizes.0.cpu.credits_left")
      == ann.get("/databases/{id}").int_at("cpu.savings")
    expect ann.get("/databases/{id}/replay").text_at("recommended") == "large"

    borrowing = ann.get("/databases/{id}/replay?overdraft=true")
    expect borrowing.int_at("sizes.0.cpu.slowed_seconds") == 0
    expect borrowing.int_at("sizes.0.charged_cents") == 244
  })
}

test "a replay gives a larger size the savings that it would have built up" {
  with_server(() => {
    ann = sign_up("ann")
    (on_nano, on_micro) = (register(ann, nano), register(ann, micro))
    nightly_job = daily_job(600, Load { cpu: 1_900, disk: 0 }, Load { cpu: 150, disk: 0 })
    for id in [on_nano, on_micro] {
      expect report_daily(id, -12 * day, 28 * day, nightly_job).status() == 200
    }

    expect ann.get("/databases/{on_micro}").int_at("cpu.slowed_seconds") == 0

    replayed = ann.get("/databases/{on_nano}/replay")
    expect replayed.text_at("recommended") == "micro"
    expect replayed.int_at("sizes.1.cpu.slowed_seconds") == 0
  })
}

test "a replay doesn't charge a larger size for what a smaller one borrowed" {
  with_database(borrowing_nano, (ann, id) => {
    _ = report(id, 0, 28 * day, 750, 0)
    replayed = ann.get("/databases/{id}/replay?days=1")
    expect replayed.text_at("recommended") == "medium"
    expect replayed.int_at("sizes.0.charged_cents") == 234
    expect replayed.int_at("sizes.3.charged_cents") == 0
  })
}

test "each size starts from the real balances, a week before the days that are replayed" {
  with_database(nano, (ann, id) => {
    _ = report_all(id, [interval(0, 19 * day, 100, 0), interval(19 * day, 28 * day, 190, 0)])

    // On day 20 the nano had spent its starter credits. A micro saves 10 a second from then on.
    replayed = ann.get("/databases/{id}/replay?days=1")
    expect replayed.text_at("from") == at(27 * day) and replayed.int_at("sizes.1.size_cents") == 48
    expect replayed.int_at("sizes.1.cpu.credits_left") == 8 * day * 10
  })
}

test "starter credits that a top speed or a larger size saved don't make a size look big enough" {
  with_database(nano, on: january_7, (ann, plain) => {
    held = register(ann, Plan { ..nano, disk_top_speed: 200 })
    (first_job, second_job) = (november + 10 * day, december + 20 * day)
    for id in [plain, held, register(ann, Plan { size: :medium, overdraft: false })] {
      _ = report_all(id, [
        interval(november, first_job, 20, 20),
        interval(first_job, first_job + 3_000, 20, 1_000),
        interval(first_job + 3_000, december, 20, 20),
      ])

      first = ann.get("/databases/{id}/replay")
      expect first.int_at("sizes.0.disk.slowed_seconds") == 0
      expect first.text_at("recommended") == "nano"

      _ = report_all(id, [
        interval(december, second_job, 20, 20),
        interval(second_job, second_job + 3_000, 20, 1_000),
        interval(second_job + 3_000, december + 30 * day, 20, 20),
      ])

      second = ann.get("/databases/{id}/replay")
      expect second.int_at("sizes.0.disk.slowed_seconds") == 600
      expect second.int_at("sizes.0.disk.unserved") == 540_000
      expect second.int_at("sizes.0.cpu.credits_left") == 8_640_000
      expect second.text_at("recommended") == "micro"
    }
  })
}

test "a replay holds every size to the budgets, which its month may have used up already" {
  plan = Plan { ..borrowing_nano, cpu_budget_cents: 100, disk_budget_cents: 50 }
  with_database(plan, on: january_7, (ann, id) => {
    path = "/databases/{id}/replay?days=10"
    expect ann.get(path).int_at("cpu_budget_cents") == 100

    _ = report(id, december, january, 1_000, 1_000)
    shown = ann.get(path)
    expect shown.int_at("cpu_budget_cents") == 100 and shown.int_at("disk_budget_cents") == 50
    expect shown.int_at("sizes.0.charged_cents") == 0
    expect shown.int_at("sizes.0.cpu.slowed_seconds") == 10 * day
    expect shown.int_at("sizes.3.cpu.slowed_seconds") == 10 * day
    expect shown.json_at("sizes.0.keeps_up") == "false" and shown.text_at("recommended") == "large"
  })
}

test "a replay with a budget starts a week before the month, and without the real size's charges" {
  with_database(Plan { ..borrowing_nano, disk_budget_cents: 100 }, on: january_7, (ann, id) => {
    _ = report_all(id, [
      interval(november, november + day, 190, 1_000),
      interval(november + day, december - hour, 190, 100),
      interval(december - hour, december, 190, 1_000),
      interval(december, december + 10 * day, 190, 100),
    ])

    // A micro starts on 24 November, or with no overdraft a week before `from`. It earns 10 a
    // second, and the first day's go to the real nano's debt.
    path = "/databases/{id}/replay"
    for (query, days_saved) in [("days=1", 16), ("days=1&overdraft=false", 7)] {
      expect ann.get("{path}?{query}").int_at("sizes.1.cpu.credits_left") == days_saved * day * 10
    }

    // The real nano had no budget left for November's last hour, but the replay's does.
    expect ann.get("/databases/{id}").int_at("disk.charged") == 20_000_000
    expect ann.get("{path}?days=10").int_at("sizes.0.disk.charged") == 900 * hour
  })
}

test "a short replay gets only its share of a month's budget" {
  with_database(Plan { ..borrowing_nano, cpu_budget_cents: 100 }, on: january_7, (ann, id) => {
    path = "/databases/{id}/replay"
    _ = report(id, december, december + 2 * day, 104, 20)
    for (cents, recommended) in [(46, "micro"), (47, "nano")] {
      _ = ann.patch("/databases/{id}", json.object().put("cpu_budget_cents", cents).finish())
      shown = ann.get(path)
      expect shown.int_at("sizes.0.cpu.shortfall") == 691_200
      expect shown.int_at("sizes.0.cpu.slowed_seconds") == 0
      expect shown.text_at("recommended") == recommended
    }

    without = ann.get("{path}?overdraft=false")
    expect without.text_at("recommended") == "micro" and without.int_at("cpu_budget_cents") == 47
    expect without.json_at("disk_budget_cents") == "null"
  })
}

test "a size keeps up on charges of just its share of a budget, and not on a credit more" {
  with_database(Plan { ..borrowing_nano, disk_budget_cents: 32 }, on: january_7, (ann, id) => {
    // Four days' share is 800,000 credits. The idle days leave no shortfall.
    extra = each(0, 1)
    _ = report_all(id, [
      interval(december, december + 2_000, 20, 1_000),
      interval(december + 2_000, december + 2_001, 20, 100 + extra),
      interval(december + 2_001, december + 2 * day, 20, 100),
      interval(december + 2 * day, december + 4 * day, 20, 0),
    ])

    shown = ann.get("/databases/{id}/replay")
    expect shown.int_at("sizes.0.disk.charged") == 800_000 + extra
    expect shown.int_at("sizes.0.disk.shortfall") == 0
    expect shown.text_at("recommended") == if extra == 0 { "nano" } else { "micro" }
  })
}

test "a replay shows the throttling of a month that it starts partway through" {
  with_database(Plan { ..borrowing_nano, cpu_budget_cents: 220 }, on: january_7, (ann, id) => {
    _ = report(id, november, january + 6 * day, 120, 20)
    expect ann.get("/databases/{id}").int_at("cpu.slowed_seconds") == 124_800

    shown = ann.get("/databases/{id}/replay")
    expect shown.text_at("from") == "2026-12-08T00:00:00Z"
    expect shown.int_at("sizes.0.cpu.slowed_seconds") == 124_800
    expect shown.int_at("sizes.0.cpu.unserved") == 2_496_000
    expect shown.int_at("sizes.0.cpu.charged") == 49_344_000
    expect shown.int_at("sizes.0.cpu.shortfall") == 51_840_000
    expect shown.int_at("sizes.0.charged_cents") == 200
    expect shown.json_at("sizes.0.keeps_up") == "false" and shown.text_at("recommended") == "micro"
  })
}

test "a size keeps up only if its budget would last for 32 days" {
  (cents, keeps_up, recommended) = each((230, "false", "micro"), (231, "true", "nano"))
  with_database(Plan { ..borrowing_nano, cpu_budget_cents: cents }, on: january_7, (ann, id) => {
    _ = report(id, november, december + 14 * day, 120, 20)
    shown = ann.get("/databases/{id}/replay")
    expect shown.int_at("sizes.0.cpu.slowed_seconds") == 0
    expect shown.int_at("sizes.0.cpu.charged") == 51_840_000
    expect shown.int_at("sizes.0.cpu.shortfall") == 51_840_000
    expect shown.int_at("sizes.0.long_run_cents") == 936
    expect shown.json_at("sizes.0.keeps_up") == keeps_up
    expect shown.text_at("recommended") == recommended
  })
}

test "a size that's within its share of a budget doesn't keep up if that budget throttles it" {
  with_database(Plan { ..borrowing_nano, cpu_budget_cents: 240 }, on: january_7, (ann, id) => {
    _ = report_daily(id, november, january + 6 * day, office_hours)
    expect ann.get("/databases/{id}").int_at("cpu.slowed_seconds") == 19_638

    shown = ann.get("/databases/{id}/replay")
    expect shown.int_at("sizes.0.cpu.slowed_seconds") == 19_638
    expect shown.int_at("sizes.0.cpu.charged") == 47_520_000
    expect shown.int_at("sizes.0.cpu.shortfall") == 51_840_000
    expect shown.text_at("recommended") == "micro"
  })
}

test "a budget's throttling of an uneven load doesn't show if it isn't in the days replayed" {
  with_database(Plan { ..borrowing_nano, cpu_budget_cents: 240 }, on: january_7, (ann, id) => {
    _ = report_daily(id, november, december + 14 * day, office_hours)
    shown = ann.get("/databases/{id}/replay")
    expect shown.text_at("from") == "2026-11-15T00:00:00Z"
    expect shown.int_at("sizes.0.cpu.slowed_seconds") == 0
    expect shown.int_at("sizes.0.cpu.charged") == 51_840_000
    expect shown.int_at("sizes.0.cpu.shortfall") == 51_840_000
    expect shown.int_at("sizes.0.charged_cents") == 210
    expect shown.int_at("sizes.0.long_run_cents") == 936
    expect shown.text_at("recommended") == "nano"
  })
}

test "a replay tries each size with no top speed" {
  with_database(Plan { ..nano, cpu_top_speed: 400 }, on: january_7, (ann, id) => {
    free = register(ann, nano)
    job = daily_job(1_800, Load { ..quiet, cpu: 1_000 }, otherwise: quiet)
    for reported in [id, free] {
      expect report_daily(reported, december, december + 2 * day, job).status() == 200
    }

    expect ann.get("/databases/{id}").int_at("cpu.slowed_seconds") == 3_600

    shown = ann.get("/databases/{id}/replay")
    expect shown.int_at("sizes.0.cpu.slowed_seconds") == 0
    expect shown.json_at("sizes.0.keeps_up") == "true" and shown.text_at("recommended") == "nano"
    expect shown.body == ann.get("/databases/{free}/replay").body.replace(free, id)
  })
}

test "a replay has no top speed in the week before it either" {
  plan = Plan { ..nano, cpu_top_speed: 400, disk_top_speed: 300 }
  with_database(plan, on: january_7, (ann, id) => {
    _ = report_all(id, [
      interval(december, december + 1_000, 1_000, 1_000),
      interval(december + 1_000, december + 2 * day, 100, 100),
    ])

    shown = ann.get("/databases/{id}/replay?days=1")
    expect shown.text_at("from") == at(december + day)
    expect shown.int_at("sizes.0.cpu.credits_left") == 900_000
    expect shown.int_at("sizes.0.disk.credits_left") == 100_000
  })
}
