// These tests break each rule in `State.rules` on purpose. The routes never do, so nothing else
// would notice if a rule were weakened or removed.

import ./balances
import ./calendar
import ./sizes { Plan }

const clock = 3 * calendar.day

// Whether the rules let `user_id` make this edit, when Ann has one database, whose id is "0".
fn is_allowed(user_id: Str, make_edit: fn(edit State), overdraft: Bool = false) -> Bool {
  var before = State {}
  put_database(edit before, "ann", 0, overdraft: overdraft)
  role = if user_id == "host" { host_role } else { 0 }
  var after = copy before, tx = saved_state.fake_tx(user_id, Moment.from_seconds(clock), role)
  make_edit(edit after)
  saved_state.run_rules(before, after, edit tx)
  tx.broken_rule is none
}

fn put_database(
  edit state: State,
  owner: Str,
  id: Int,
  take name: Name = "shop",
  overdraft: Bool = false,
) {
  database = Database { name, ledger: Ledger(Plan { size: :nano, overdraft }, 100) }
  state.databases.put("{id}", Private(owner, database))
}

test "a customer changes only their own databases, and removes none" {
  expect is_allowed("ann", state => put_database(edit state, "ann", 0, "renamed"))
  expect not is_allowed("bo", state => put_database(edit state, "ann", 0, "renamed"))
  expect not is_allowed("bo", state => put_database(edit state, "bo", 0))
  expect not is_allowed("bo", state => put_database(edit state, "ann", 1))
  expect not is_allowed("ann", state => state.databases.remove("0"))
}

test "a host adds no database, and gives none away" {
  expect not is_allowed("host", state => put_database(edit state, "host", 1))
  expect not is_allowed("host", state => put_database(edit state, "bo", 0))
}

fn put_ledger(edit state: State, size: sizes.DatabaseSize, until: calendar.Time) {
  ledger = Ledger(Plan { size, overdraft: false }, until)
  state.databases.put("0", Private("ann", Database { name: "shop", ledger }))
}

test "only a host moves a ledger, and only forward" {
  expect is_allowed("host", state => put_ledger(edit state, :nano, 101))
  expect not is_allowed("host", state => put_ledger(edit state, :nano, 99))
  expect not is_allowed("ann", state => put_ledger(edit state, :nano, 101))
  expect not is_allowed("ann", state => put_ledger(edit state, :large, 100))
}

test "no ledger is moved past the server's clock" {
  expect is_allowed("host", state => put_ledger(edit state, :nano, clock))
  expect not is_allowed("host", state => put_ledger(edit state, :nano, clock + 1))
}

fn edit_ledger(edit state: State, change: fn(edit Ledger)) {
  var database = copy opened(state.databases.get("0") else panic("Ann has a database"))
  change(edit database.ledger)
  state.databases.put("0", Private("ann", database))
}

const borrowing = Plan { size: :nano, overdraft: true }

test "only a customer chooses a plan or closes" {
  user_id = each("ann", "host")
  expect is_allowed(user_id, state => edit_ledger(edit state, ledger => ledger.close(200)))
    == (user_id == "ann")
  expect is_allowed(
    user_id,
    state => edit_ledger(edit state, ledger => ledger.change_plan(borrowing, 200)),
  ) == (user_id == "ann")
}

// Leaves `count` changes waiting, each of which gives Ann's database another size.
fn pile_up_changes(edit state: State, count: Int, overdraft: Bool) {
  edit_ledger(edit state, ledger => {
    for i in 0..count {
      ledger.change_plan(Plan { size: if i % 2 == 0 { :micro } else { :nano }, overdraft }, 200 + i)
    }
  })
}

test "at most 101 changes wait, with room to turn the overdraft off" {
  (most, overdraft) = each((100, true), (101, false))
  expect is_allowed("ann", state => pile_up_changes(edit state, most, overdraft))
  expect not is_allowed("ann", state => pile_up_changes(edit state, most + 1, overdraft))
}

test "closing is final" {
  var before = State {}, tx = saved_state.fake_tx("ann", Moment.from_seconds(clock), 0)
  put_database(edit before, "ann", 0)
  edit_ledger(edit before, ledger => ledger.close(200))
  var after = copy before
  if each(true, false) {
    put_database(edit after, "ann", 0)
  } else {
    edit_ledger(edit after, ledger => ledger.change_plan(borrowing, 150))
  }

  saved_state.run_rules(before, after, edit tx)
  expect tx.broken_rule?.text() == "only a customer chooses a plan or closes, and closing is final"
}

test "only its customer brings a closing forward, and nobody puts it off or into reported time" {
  (user_id, closes_at) = (each("ann", "host"), each(100, 101, 200, 201, 202))
  role = if user_id == "host" { host_role } else { 0 }
  var before = State {}, tx = saved_state.fake_tx(user_id, Moment.from_seconds(clock), role)
  put_database(edit before, "ann", 0)
  edit_ledger(edit before, changed => changed.close(200))
  var after = copy before
  edit_ledger(edit after, changed => changed = ledger.closing_at(changed, closes_at))

  saved_state.run_rules(before, after, edit tx)
  expect (tx.broken_rule is none)
    == (closes_at == 201 or (user_id == "ann" and 100 < closes_at < 201))
}

test "a database is given only the terms of its size, and may keep those that it has" {
  var outdated = ledger.earlier_nano()
  outdated.begin(100)
  row = Private("ann", Database { name: "shop", ledger: outdated })
  expect not is_allowed("ann", state => state.databases.put("1", row))
  expect not is_allowed("host", state => state.databases.put("0", row))

  var before = State {}, tx = saved_state.fake_tx("host", Moment.from_seconds(clock), host_role)
  before.databases.put("0", row)
  var after = copy before
  edit_ledger(edit after, kept => kept = kept.after_step(balances.Load { cpu: 0, disk: 0 }, 200))
  saved_state.run_rules(before, after, edit tx)
  expect tx.broken_rule is none
}

// Runs Ann's database into a charge at the second midnight, and records that if `is_listed`.
fn run_into_charge(edit state: State, is_listed: Bool) {
  load = balances.Load { cpu: 500, disk: 0 }
  first = Ledger(Plan { size: :nano, overdraft: true }, 100).after_step(load, calendar.day)
  ledger = first.after_step(load, 2 * calendar.day)
  if is_listed { state.history.add_step("0", load, first, ledger) }
  state.databases.put("0", Private("ann", Database { name: "shop", ledger }))
}

test "the charges add up to the totals" {
  expect is_allowed("host", state => run_into_charge(edit state, is_listed: true), overdraft: true)
  expect not is_allowed(
    "host",
    state => run_into_charge(edit state, is_listed: false),
    overdraft: true,
  )
}

test "a charge is never changed" {
  var before = State {}, tx = saved_state.fake_tx("host", Moment.from_seconds(clock), host_role)
  run_into_charge(edit before, is_listed: true)
  after = State { ..copy before, history: History.new() }
  saved_state.run_rules(before, after, edit tx)
  expect tx.broken_rule?.text() == "a charge is never changed"
}

test "a customer has at most 10,000 databases" {
  expect is_allowed("ann", state => for id in 1..10_000 { put_database(edit state, "ann", id) })
  expect not is_allowed("ann", state => for id in 1..10_001 { put_database(edit state, "ann", id) })
}
