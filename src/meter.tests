fn small_meter(starter: Credits, may_borrow: Bool, budget: Credits? = none) -> Meter {
  Meter(Terms { baseline: 10, peak: 50, cap: 300, may_borrow, budget }, starter)
}

test "idle time earns savings, up to a cap that starter credits don't count toward" {
  meter = small_meter(starter: 1_000, may_borrow: false)
  expect meter.after(4, 10).savings == 60
  expect meter.after(10, 10) == meter
  expect meter.after(0, 1_000).savings == 300 and meter.after(0, 1_000).starter == 1_000
}

test "starter credits are spent before savings" {
  saved = small_meter(starter: 100, may_borrow: false).after(0, 10)
  expect saved.after(30, 4).starter == 20 and saved.after(30, 4).savings == 100
  expect saved.after(30, 6).starter == 0 and saved.after(30, 6).savings == 80
}

test "with no overdraft, a database drops to its baseline when its credits run out" {
  meter = small_meter(starter: 50, may_borrow: false).after(30, 10)
  expect meter.credits() == 0 and meter.overdraft() == 0
  expect meter.slowed_seconds == 8 and meter.unserved == 150
}

test "an overdraft is repaid before savings grow" {
  owing = small_meter(starter: 50, may_borrow: true).after(30, 10)
  expect owing.overdraft() == 150 and owing.slowed_seconds == 0
  expect owing.after(0, 14).overdraft() == 10 and owing.after(0, 14).savings == 0
  expect owing.after(0, 16).overdraft() == 0 and owing.after(0, 16).savings == 10
}

test "load above the peak isn't served, and costs nothing" {
  meter = small_meter(starter: 0, may_borrow: true).after(80, 10)
  expect meter.overdraft() == 400 and meter.unserved == 300 and meter.slowed_seconds == 10
}

test "the speed limit falls to the baseline as the credits run out, unless there's an overdraft" {
  expect small_meter(starter: 40, may_borrow: false).speed_limit() == 50
  expect small_meter(starter: 7, may_borrow: false).speed_limit() == 17
  expect small_meter(starter: 0, may_borrow: false).speed_limit() == 10
  expect small_meter(starter: 0, may_borrow: true).speed_limit() == 50
}

test "once its budget is borrowed, a database is throttled as it is with no overdraft" {
  meter = small_meter(starter: 20, may_borrow: true, budget: 30).after(30, 10)
  expect meter.overdraft() == 30 and meter.can_borrow() == 0 and meter.speed_limit() == 10
  expect meter.slowed_seconds == 8 and meter.unserved == 150
}

test "what's earned back can be borrowed again, but what's charged can't until the next month" {
  owing = small_meter(starter: 0, may_borrow: true, budget: 100).after(50, 10)
  expect owing.after(0, 3).can_borrow() == 30 and owing.after(0, 3).speed_limit() == 40

  billed = owing.at_midnight().at_midnight()
  expect billed.overdraft() == 0 and billed.after(0, 3).can_borrow() == 0
  expect billed.with_month_charges(0).can_borrow() == 100
}

test "a lower budget forgives no debt, and makes none due sooner" {
  owing = small_meter(starter: 0, may_borrow: true, budget: 100).after(50, 10)
  lowered = owing.on_terms(Terms { ..owing.terms, budget: 40 })
  expect lowered.overdraft() == 100 and lowered.at_midnight().charged == 0
  expect lowered.after(0, 6).can_borrow() == 0 and lowered.after(0, 7).can_borrow() == 10
}

fn Meter.held_to(self, top_speed: TopSpeed) -> Meter { @on_terms(Terms { ..@terms, top_speed }) }

test "load above a top speed isn't served, and costs nothing" {
  held = small_meter(starter: 1_000, may_borrow: each(false, true)).held_to(30)
  expect held.speed_limit() == 30 and held.seconds_left(50) == 50
  expect held.after(30, 10).starter == 800 and held.after(30, 10).slowed_seconds == 0

  busy = held.after(80, 10)
  expect busy.starter == 800 and busy.unserved == 500 and busy.slowed_seconds == 10
  expect small_meter(starter: 0, may_borrow: true).held_to(30).after(80, 10).overdraft() == 200
}

test "a top speed at or above the peak changes nothing" {
  free = small_meter(starter: 100, may_borrow: each(false, true))
  held = free.held_to(each(50, 51, 10_000_000))
  expect held.speed_limit() == 50 and held.after(80, 10).on_terms(free.terms) == free.after(80, 10)
}

test "a top speed below the baseline holds a database to its baseline, and spends nothing" {
  held = small_meter(starter: 100, may_borrow: each(false, true)).held_to(each(1, 9, 10))
  expect held.speed_limit() == 10 and held.seconds_left(50) is none
  expect held.after(10, 10) == held and held.after(4, 10).savings == 60

  busy = held.after(30, 10)
  expect busy.credits() == 100 and busy.overdraft() == 0
  expect busy.unserved == 200 and busy.slowed_seconds == 10
}
