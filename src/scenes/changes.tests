// Changes of plan: when they apply, on a right or a wrong clock, and how many may wait.
import json
import tasks
import server/scenarios { kill, move_clock, start, wait }
import ../calendar { day }
import ../sizes { Plan }
import ./helpers {
  at, borrowed, borrowing_nano, borrows, clock, host, hour, is_too_many, january_7, nano, opening,
  pile_up_changes, report, set_clock, time_at, with_database,
}

with scenarios

test "turning the overdraft off doesn't reach back to load that hasn't been reported yet" {
  with_database(borrowing_nano, (ann, id) => {
    changed = ann.patch("/databases/{id}", `{"overdraft":false}`)
    expect changed.json_at("overdraft") == "false" and changed.text_at("size") == "nano"

    off_at = clock() + 1
    wait(2h)
    expect report(id, off_at - hour, off_at + hour, 1_000, 0).status() == 200
    shown = ann.get("/databases/{id}")
    expect shown.int_at("cpu.overdraft") == 1_440_000 and shown.int_at("cpu.slowed_seconds") == hour
  })
}

test "a budget applies from the next second, and not to load that hasn't been reported yet" {
  with_database(borrowing_nano, on: january_7, (ann, id) => {
    expect ann.patch("/databases/{id}", `{"cpu_budget_cents":0}`).status() == 200
    set_at = clock() + 1
    move_clock(2h)
    expect report(id, set_at - hour, set_at + hour, 1_000, 20).status() == 200
    shown = ann.get("/databases/{id}")
    expect shown.int_at("cpu.overdraft") == 1_440_000 and shown.int_at("cpu.slowed_seconds") == hour
  })
}

test "a top speed applies from the next second, and not to load that hasn't been reported yet" {
  with_database(nano, on: january_7, (ann, id) => {
    expect ann.patch("/databases/{id}", `{"cpu_top_speed":400}`).status() == 200
    set_at = clock()
    move_clock(1h)
    expect report(id, set_at - hour, set_at + 600, 500, 20).status() == 200
    shown = ann.get("/databases/{id}")
    expect shown.int_at("cpu.starter") == 179_900 and shown.int_at("cpu.unserved") == 59_900
    expect shown.int_at("cpu.slowed_seconds") == 599
  })
}

test "a later edit doesn't undo a change of plan that's still waiting" {
  with_database(borrowing_nano, (ann, id) => {
    for edited in [`{"overdraft":false}`, `{"size":"micro"}`, `{"name":"renamed"}`] {
      expect ann.patch("/databases/{id}", edited).status() == 200
      wait(1m)
    }

    shown = ann.get("/databases/{id}")
    expect shown.text_at("name") == "renamed" and shown.text_at("size") == "micro"
    expect shown.json_at("overdraft") == "false"
  })
}

test "a change of plan or a closing doesn't wait behind a change that was made on a wrong clock" {
  with_database(borrowing_nano, (ann, id) => {
    move_clock(24h)
    expect ann.patch("/databases/{id}", `{"size":"micro"}`).status() == 200
    move_clock(-24h)

    stopping = each("PATCH", "DELETE")
    expect ann.call(stopping, "/databases/{id}", `{"overdraft":false}`).status() == 200
    stopped_at = clock() + 1
    wait(26h)
    expect report(id, stopped_at, stopped_at + 25 * hour, 1_000, 0).status() == 200
    shown = ann.get("/databases/{id}")
    expect shown.int_at("cpu.overdraft") == 0 and shown.int_at("cpu.charged") == 0
  })
}

test "a change that was made on a fast clock is shown as waiting, and can be brought forward" {
  with_database(borrowing_nano, (ann, id) => {
    path = "/databases/{id}"
    expect ann.get(path).json_at("plan_applies_at") == "null"

    set_clock(11)
    expect ann.patch(path, `{"overdraft":false}`).text_at("plan_applies_at")
      == "2027-03-01T11:00:01Z"
    set_clock(10)
    expect ann.get(path).text_at("plan_applies_at") == "2027-03-01T11:00:01Z"
    expect ann.patch(path, `{"overdraft":false}`).text_at("plan_applies_at")
      == "2027-03-01T10:00:01Z"

    off_at = clock() + 1
    set_clock(12)
    expect report(id, off_at, off_at + hour, 1_000, 20).status() == 200
    shown = ann.get(path)
    expect shown.int_at("cpu.overdraft") == 0 and shown.int_at("cpu.slowed_seconds") == 1_600
    expect shown.json_at("plan_applies_at") == "null"
  })
}

test "choosing the old plan again drops a change that was made on a fast clock" {
  with_database(borrowing_nano, (ann, id) => {
    path = "/databases/{id}"
    set_clock(11)
    expect ann.patch(path, `{"size":"micro"}`).text_at("plan_applies_at") == "2027-03-01T11:00:01Z"
    set_clock(10)
    expect ann.patch(path, `{"size":"nano"}`).json_at("plan_applies_at") == "null"

    set_clock(12)
    expect report(id, opening + hour, opening + 3 * hour, 0, 20).status() == 200
    expect ann.get(path).int_at("cpu.savings") == 720_000
  })
}

type ClockHour = Int where 1 <= it <= 5
type Wish = borrow | stop_borrowing | close
type Wishes = List<(ClockHour, Wish)> where it.size <= 6

test "however the clock jumps, I'm shown when my choices apply, and asking again mends them" (
  wishes: Wishes,
) {
  set_time_limit(120s)
  with_database(borrowing_nano, (ann, id) => {
    path = "/databases/{id}"
    expect report(id, 27 * day, 28 * day, 1_000, 0).status() == 200

    var closes_at: Int? = none
    for (hours, wish) in wishes {
      set_clock(hours)
      next_second = clock() + 1
      if wish == :close {
        closes_at = min(closes_at else next_second, next_second)
        expect ann.delete(path).text_at("closed_at") == at(closes_at else next_second)
      } else if closes_at is none {
        changed = ann.patch(path, json.object().put("overdraft", wish == :borrow).finish())
        expect (time_at(changed, "plan_applies_at") else next_second) <= next_second
      }
    }

    // The plan that's shown is the one that's metered from just the time that's shown.
    set_clock(7)
    shown = ann.get(path)
    (may_borrow, end) = (shown.json_at("overdraft") == "true", closes_at else (28 * day + 6 * hour))
    applies_at = time_at(shown, "plan_applies_at")
    if applies_at is some(start) and start <= end {
      expect borrows(ann, id, start - 1, start) != may_borrow
      expect ann.get(path).json_at("plan_applies_at") == "null"
    }

    start = applies_at else (28 * day + 1)
    if start < end { expect borrows(ann, id, start, end) == may_borrow }
    if closes_at is not none { expect not borrows(ann, id, end, end + hour) }
  })
}

test "at most 100 changes of plan wait for a report" {
  with_database(nano, (ann, id) => {
    for i in 0..=100 {
      changed = ann.patch("/databases/{id}", json.object().put("overdraft", i % 2 == 0).finish())
      expect changed.status() == if i < 100 { 200 } else { 409 }
      wait(1s)
    }

    _ = report(id, opening, clock(), 0, 0)
    expect ann.patch("/databases/{id}", `{"overdraft":true}`).status() == 200
  })
}

test "the overdraft can be turned off while 100 changes are waiting" {
  with_database(borrowing_nano, (ann, id) => {
    (path, reported) = ("/databases/{id}", clock())
    expect report(id, reported - day, reported, 1_000, 20).status() == 200
    pile_up_changes(ann, id, 100)

    unchanged = ann.get(path).body
    expect is_too_many(ann.patch(path, `{"name":"other","size":"micro","overdraft":false}`))
    expect ann.get(path).body == unchanged

    expect ann.patch(path, `{"overdraft":false}`).status() == 200
    off_at = clock() + 1
    advice = host().get("/host/databases/{id}")
    expect advice.json_at("overdraft") == "false" and advice.int_at("cpu.limit") == 100

    wait(1s)
    expect ann.patch(path, `{"name":"shop"}`).text_at("name") == "shop"
    expect ann.patch(path, `{"overdraft":false}`).status() == 200
    expect is_too_many(ann.patch(path, `{"overdraft":true}`))
    expect is_too_many(ann.patch(path, `{"size":"micro"}`))

    kill()
    start([])
    wait(2m)
    expect report(id, reported, off_at, 1_000, 20).status() == 200
    before = ann.get(path)
    expect report(id, off_at, off_at + 60, 1_000, 20).status() == 200
    after = ann.get(path)
    expect borrowed(after) == borrowed(before)
    expect before.int_at("cpu.slowed_seconds") == 0 and after.int_at("cpu.slowed_seconds") == 60
    expect before.int_at("cpu.unserved") == 0 and after.int_at("cpu.unserved") == 54_000
    expect ann.patch(path, `{"overdraft":true}`).status() == 200
  })
}

test "a change of budget or of top speed needs room among the waiting changes" {
  (setting, plan) = each(
    ("budget_cents", Plan { ..borrowing_nano, cpu_budget_cents: 400 }),
    ("top_speed", Plan { ..borrowing_nano, cpu_top_speed: 400 }),
  )

  with_database(plan, (ann, id) => {
    path = "/databases/{id}"
    pile_up_changes(ann, id, 100)
    for body in [
      `{"cpu_SETTING":300}`,
      `{"cpu_SETTING":500}`,
      `{"cpu_SETTING":null}`,
      `{"disk_SETTING":500}`,
      `{"cpu_SETTING":300,"overdraft":false}`,
    ] {
      expect is_too_many(ann.patch(path, body.replace("SETTING", setting)))
    }

    expect ann.patch(path, json.object().put("cpu_{setting}", 400).finish()).status() == 200
    stopped = ann.patch(path, `{"overdraft":false}`)
    expect stopped.status() == 200 and stopped.int_at("cpu_{setting}") == 400
  })
}

// What a customer asks for, and how the clock then moves. It moves two minutes at a time, since the
// store's time stands still through a step back of up to one.
data Edit { is_micro: Bool?, overdraft: Bool?, then: ClockMove }
type ClockMove = stays | goes_on | is_set_back
type Edits = List<Edit> where it.size <= 8
type Room = Int where 0 <= it <= 2

test "whatever is asked for near the limit, just the right changes are refused, and borrowing stops" (
  room: Room,
  edits: Edits,
) {
  set_time_limit(120s)
  with_database(borrowing_nano, (ann, id) => {
    (path, reported, piled) = ("/databases/{id}", clock(), 100 - room)
    expect report(id, reported - day, reported, 1_000, 0).status() == 200
    pile_up_changes(ann, id, piled, apart: 2m)

    // The plan that it was registered with, and then each change, with the second it was made in.
    var plans = List.filled_by(piled + 1, i => (reported + (i - 1) * 120, (i % 2 == 1, true)))
    for asked in edits {
      (was_micro, could_borrow) = plans[plans.size - 1].1
      plan = (asked.is_micro else was_micro, asked.overdraft else could_borrow)
      var next = plans.filter(((made, _)) => made < clock())
      if next[next.size - 1].1 != plan { next.push((clock(), plan)) }

      var body = json.object().put("name", "shop")
      if asked.is_micro is some(is_micro) {
        body = body.put("size", if is_micro { "micro" } else { "nano" })
      }

      if asked.overdraft is some(overdraft) { body = body.put("overdraft", overdraft) }
      reply = ann.patch(path, body.finish())
      if next.size - 1 <= 100 or plan == (was_micro, could_borrow) or plan == (was_micro, false) {
        expect reply.status() == 200
        plans = next
      } else {
        expect is_too_many(reply)
      }

      expect plans.size - 1 <= 101
      match asked.then {
        :stays => {}
        :goes_on => move_clock(2m)
        :is_set_back => move_clock(-2m)
      }
    }

    expect ann.patch(path, `{"overdraft":false}`).status() == 200
    off_at = clock() + 1
    move_clock(2m)
    expect report(id, reported, off_at, 1_000, 0).status() == 200
    owed = borrowed(ann.get(path))
    expect report(id, off_at, off_at + 60, 1_000, 0).status() == 200
    expect borrowed(ann.get(path)) == owed
  })
}

test "of the requests that arrive together at the limit, just those that stop the borrowing count" {
  with_database(borrowing_nano, (ann, id) => {
    pile_up_changes(ann, id, 100)
    bodies = [`{"overdraft":false}`, `{"size":"micro"}`, `{"overdraft":false}`]
    statuses = simulate(only: [], () => {
      tasks.map_index(3, i => ann.patch("/databases/{id}", bodies[i]).status())
    })

    shown = ann.get("/databases/{id}")
    expect statuses == [200, 409, 200]
    expect shown.text_at("size") == "nano" and shown.json_at("overdraft") == "false"

    expect ann.delete("/databases/{id}").status() == 200
    expect ann.patch("/databases/{id}", `{"overdraft":false}`).text_at("error") == "closed"
  })
}
