// These tests break each rule in `State.rules` on purpose. The routes never do, so nothing else
// would notice if a rule were weakened or removed.

import ./balances
import ./calendar
import ./sizes { Plan }

const clock = 3 * calendar.day

// Returns the rule that `user_id` would break by making this edit to `before`.
fn broken_rule(before: State, user_id: Str, make_edit: fn(edit State)) -> Text? {
  role = if user_id == "host" { host_role } else { 0 }
  var after = copy before, tx = saved_state.fake_tx(user_id, Moment.from_seconds(clock), role)
  make_edit(edit after)
  saved_state.run_rules(before, after, edit tx)
  copy Str((try tx.broken_rule).text())
}

fn is_allowed(user_id: Str, make_edit: fn(edit State), overdraft: Bool = false) -> Bool {
  broken_rule(one_database(overdraft), user_id, make_edit) is none
}

// Ann has one database, whose id is "0".
fn one_database(overdraft: Bool = false) -> State {
  var state = State {}
  put_database(edit state, "ann", 0, overdraft: overdraft)
  state
}

fn put_database(
  edit state: State,
  owner: Str,
  id: Int,
  take name: Name = "shop",
  overdraft: Bool = false,
) {
  database = Database { name, ledger: Ledger(Plan { size: :nano, overdraft }, 100) }
  state.databases.put("{id}", Private(owner, database))
}

test "a customer changes only their own databases, and removes none" {
  expect is_allowed("ann", state => put_database(edit state, "ann", 0, "renamed"))
  expect not is_allowed("bo", state => put_database(edit state, "ann", 0, "renamed"))
  expect not is_allowed("bo", state => put_database(edit state, "bo", 0))
  expect not is_allowed("bo", state => put_database(edit state, "ann", 1))
  expect not is_allowed("ann", state => state.databases.remove("0"))
}

test "a host adds no database, and gives none away" {
  expect not is_allowed("host", state => put_database(edit state, "host", 1))
  expect not is_allowed("host", state => put_database(edit state, "bo", 0))
}

fn put_ledger(edit state: State, size: sizes.DatabaseSize, until: calendar.Time) {
  ledger = Ledger(Plan { size, overdraft: false }, until)
  state.databases.put("0", Private("ann", Database { name: "shop", ledger }))
}

test "only a host moves a ledger, and only forward" {
  expect is_allowed("host", state => put_ledger(edit state, :nano, 101))
  expect not is_allowed("host", state => put_ledger(edit state, :nano, 99))
  expect not is_allowed("ann", state => put_ledger(edit state, :nano, 101))
  expect not is_allowed("ann", state => put_ledger(edit state, :large, 100))
}

test "no ledger is moved past the server's clock" {
  expect is_allowed("host", state => put_ledger(edit state, :nano, clock))
  expect not is_allowed("host", state => put_ledger(edit state, :nano, clock + 1))
}

fn edit_ledger(edit state: State, change: fn(edit Ledger)) {
  var database = copy opened(state.databases.get("0") else panic("Ann has a database"))
  change(edit database.ledger)
  state.databases.put("0", Private("ann", database))
}

const borrowing = Plan { size: :nano, overdraft: true }
const rule_on_choices = "only a customer chooses a plan or closes, and a closing only comes sooner"

// Ann has closed her database, from second 201.
fn one_closed_database() -> State {
  var state = one_database()
  edit_ledger(edit state, ledger => ledger.close(200))
  state
}

test "only a customer chooses a plan, and not once they have closed the database" {
  (user_id, is_closed) = (each("ann", "host"), each(false, true))
  before = if is_closed { one_closed_database() } else { one_database() }
  broken = broken_rule(before, user_id, state => {
    edit_ledger(edit state, ledger => ledger.change_plan(borrowing, each(150, 200)))
  })

  if user_id == "ann" and not is_closed {
    expect broken is none
  } else {
    expect broken == rule_on_choices
  }
}

test "only a customer closes a database" {
  user_id = each("ann", "host")
  expect is_allowed(user_id, state => edit_ledger(edit state, ledger => ledger.close(200)))
    == (user_id == "ann")
}

test "a closing can't be undone" {
  expect broken_rule(one_closed_database(), "ann", state => put_database(edit state, "ann", 0))
    == rule_on_choices
}

test "only its customer brings a closing forward, and nobody puts it off or into reported time" {
  (user_id, closes_at) = (each("ann", "host"), each(100, 101, 200, 201, 202))
  broken = broken_rule(one_closed_database(), user_id, state => {
    edit_ledger(edit state, changed => changed = ledger.closing_at(changed, closes_at))
  })

  expect (broken is none) == (closes_at == 201 or (user_id == "ann" and 100 < closes_at < 201))
}

// Leaves `count` changes waiting, each of which gives Ann's database another size.
fn pile_up_changes(edit state: State, count: Int, overdraft: Bool) {
  edit_ledger(edit state, ledger => {
    for i in 0..count {
      ledger.change_plan(Plan { size: if i % 2 == 0 { :micro } else { :nano }, overdraft }, 200 + i)
    }
  })
}

test "at most 101 changes wait, with room to turn the overdraft off" {
  (most, overdraft) = each((100, true), (101, false))
  expect is_allowed("ann", state => pile_up_changes(edit state, most, overdraft))
  expect not is_allowed("ann", state => pile_up_changes(edit state, most + 1, overdraft))
}

test "a database is given only the terms of its size, and may keep those that it has" {
  var outdated = ledger.earlier_nano()
  outdated.begin(100)
  row = Private("ann", Database { name: "shop", ledger: outdated })
  expect not is_allowed("ann", state => state.databases.put("1", row))
  expect not is_allowed("host", state => state.databases.put("0", row))

  var before = State {}
  before.databases.put("0", row)
  broken = broken_rule(before, "host", state => {
    edit_ledger(edit state, kept => kept = kept.after_step(balances.Load { cpu: 0, disk: 0 }, 200))
  })

  expect broken is none
}

// Runs Ann's database into a charge at the second midnight, and records that if `is_listed`.
fn run_into_charge(edit state: State, is_listed: Bool) {
  load = balances.Load { cpu: 500, disk: 0 }
  first = Ledger(Plan { size: :nano, overdraft: true }, 100).after_step(load, calendar.day)
  ledger = first.after_step(load, 2 * calendar.day)
  if is_listed { state.history.add_step("0", load, first, ledger) }
  state.databases.put("0", Private("ann", Database { name: "shop", ledger }))
}

test "the charges add up to the totals" {
  expect is_allowed("host", state => run_into_charge(edit state, is_listed: true), overdraft: true)
  expect not is_allowed(
    "host",
    state => run_into_charge(edit state, is_listed: false),
    overdraft: true,
  )
}

test "a charge is never changed" {
  var before = State {}
  run_into_charge(edit before, is_listed: true)
  expect broken_rule(before, "host", state => state.history = History.new())
    == "a charge is never changed"
}

test "a customer has at most 10,000 databases" {
  expect is_allowed("ann", state => for id in 1..10_000 { put_database(edit state, "ann", id) })
  expect not is_allowed("ann", state => for id in 1..10_001 { put_database(edit state, "ann", id) })
}
