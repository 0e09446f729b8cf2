# Notes

## Open questions
1. Should a replay warn of a budget that would throttle an uneven load only in a longer month? Rule
   15 is about steady loads. A daily burst borrows more during the day than it ends up owing, so it
   can fit the replay's share and still be throttled. For now, that shows only if the replayed days
   include such a month's end.
2. What should `plan_applies_at` be for a change whose time is after `closed_at`? That can happen if
   the clock was set back. The change never applies, so for now it goes on being shown as waiting.

## Rules that must always hold
1. However my host splits a steady interval into reports, my balances and charges are the same.
2. What I earn repays my overdraft before it builds savings.
3. My savings never pass their cap.
4. My database is never throttled below its baseline.
5. I'm charged only for credits that I chose to borrow and didn't earn back in time, and only once.
6. A report that was acknowledged is never lost, and one that's sent again is never counted twice.
7. No other customer can see or change my databases, and only a host can report their load.
8. However many changes are waiting, I can turn my overdraft off, and I borrow nothing from the next
   second on.
9. No series of requests leaves more than 101 changes waiting for a database.
10. A replay gives the same answer when I send back the `allowed_slow_seconds` that it showed.
11. I never borrow a credit that would take this month's charges, plus what I owe, past my budget.
12. If I registered with both budgets and haven't changed them, no month's charges come to more
    cents than their sum, even if I close the database.
13. At a steady load, my budget throttles me just when `throttle_at` says, once the reports have
    reached my last change of plan.
14. I never spend or borrow a credit to run faster than my top speed.
15. If my budget would throttle a steady load on some size in any month, a replay of that load with
    an overdraft never says that the size keeps up.
16. For a load that repeats each day, once I have `days` of history, no size's `shortfall` or
    `size_cents` depends on the time of day.
17. Closing again never makes my database close later.

## Other rules
- Only reports move balances. If a host goes quiet, nothing is earned and nothing falls due until it
  catches up. A host that has lost its measurements reports that time as zero load.
- Metering starts with the first report, which may begin up to 90 days before the database was
  registered. That earlier time is on the plan that it was registered with, and can be charged.
- A host waits for the answer to its first report before it sends the second. Metering starts with
  whichever arrives first, and earlier time is then refused.
- Hosts report the load that was asked for, and don't confirm what they served. The service takes it
  that its advice is followed at once, even just after the overdraft is turned on or off.
- A report may end at most 30 seconds ahead of the server's clock. It's then counted, and answered,
  only once the clock reaches its end. A load is at most 10,000,000.
- Load that isn't served is dropped. It isn't carried into later seconds, even in a replay.
- A change of plan or a closing applies from the next second. Earlier load is metered on the old
  plan, however late it's reported. Balances, advice and forecasts are shown on the new plan at once.
  Of changes that would apply from the same second, only the last counts.
- If the server's clock has been set back, a change or a closing applies no earlier than a second
  after `reported_until`. A change then replaces any that's waiting for a later time. Closing again
  moves the closing to the time that a first closing would get now, if that's earlier. Through a
  step back of up to a minute, the time of changes stands still instead.
- `plan_applies_at` is when the last waiting change of plan applies, or null if none is waiting. A
  closing isn't a change of plan.
- A request that would leave more than 100 changes of plan waiting for reports is refused whole,
  with 409 `too_many_changes`, unless it leaves the plan as it is or just turns the overdraft off.
  A closed database gets 409 `closed` for any change.
- A resize keeps debts and starter credits, and trims savings to the new cap.
- A top speed is a whole number from 1 to 10,000,000, or null for none, which is how a database
  starts. The processor and the disk each have one. They're part of the plan, and are kept through a
  resize.
- A balance's ceiling is its size's peak, or its top speed if that's lower, but never less than its
  baseline. With the overdraft on or off, load above the ceiling is held back, spends nothing, and
  counts in `unserved` and `slowed_seconds`.
- A customer is shown the top speeds as given, and the size's own `peak`. A host's `limit` is at most
  the ceiling, and `throttle` says whether it's below the size's own peak.
- A forecast's load `at_peak` is the ceiling, and its average counts each second's load up to the
  ceiling, on the plan chosen last. The latest load is shown as it was reported.
- An overdraft with no budget has no limit, and the database is held only to its ceiling.
- A budget is a whole number of cents from 0 to 1,000,000, or null for none, which is how a database
  starts. Budgets are part of the plan, and are kept through a resize and while the overdraft is off.
- The processor and the disk each have a budget, which buys credits at the listed price for each UTC
  calendar month. A balance may borrow that many, less this month's charges, less all that it owes.
  Then it's throttled as it is with the overdraft off.
- A charge at the midnight that ends a month belongs to that month, even a closing's. What's still
  owed then counts against the new month. Unused budget isn't carried over.
- The month's charges count even if they're from before there was a budget, or from before the
  service had budgets. Lowering a budget forgives no debt, and makes none due sooner.
- `can_borrow` is as of `reported_until`, on the plan chosen last. It's 0 with the overdraft off, and
  null with it on and no budget. A closed database goes on showing what its plan would allow.
- `throttle_at` is the start of the first second that credits and borrowing wouldn't fully pay for,
  allowing for each new month's budget. It's on the plan chosen last, and leaves out load above the
  ceiling.
- Turning the overdraft off stops new borrowing. The debt can still be earned back before it's due.
- A closing can't be undone. What's still owed is charged when the reports reach the closing time,
  and load after that is accepted and ignored. The database, its history and its charges stay.
- Each charge drops any part of a cent, for the processor and the disk separately. A closing at
  midnight makes one charge, for both days' debt.
- The sizes and prices are those in src/sizes.stet. A size's hourly price is used only to compare
  sizes. This service doesn't bill it or take payments.
- A database keeps the baseline, peak and cap that it was given until its plan next changes, even if
  the list of sizes is edited.
- A replay's `from` is exactly `days` times 24 hours before `reported_until`. With less history, it
  goes back as many whole days as there are, or, with none, to the first report.
- In a replay, each size starts at the last midnight that's at least a week before `from`, or at the
  first report if that's later. It starts with the real savings and debts, as if the database had
  been resized, and with starter credits only if it starts at the first report. The time before
  `from` isn't counted in its outcome. Later changes of plan are left out, and so are a closing and
  its charge. Debt at the end shows only as `overdraft_left`.
- A replay tries each size with no top speed, before `from` too.
- A replay shows the budgets chosen last, and with an overdraft it holds every size to them. With an
  overdraft and either budget, each size starts a week before the start of the month that `from` is
  in, or at the first report if that's later. Its count of the month's charges starts from zero
  there and with each month, but not at `from`.
- A replay shows the `allowed_slow_seconds` that it used. That's the customer's value, even 0, or
  else one for each whole 10,000 seconds between its `from` and `until`, and 0 with no history.
- A size keeps up if neither balance is slowed for more than `allowed_slow_seconds`, and, with no
  overdraft, its baselines cover the average load. With an overdraft and a budget, neither that
  balance's `charged` nor its `shortfall` may be more than the budget's credits times the seconds
  replayed, divided by the seconds in 32 days.
- A size's `long_run_cents` is its hourly price plus the larger of its charges and, with an
  overdraft, the price of the load that its baselines couldn't earn back.
- The cheapest size that keeps up is recommended, and the smaller on a tie. If none does, it's the
  largest. Nothing is recommended from less than 24 hours of history.
- A `runs_out_at` or a `throttle_at` is null if that time never comes, if nothing has been reported,
  or if the database is closed. Times count from `reported_until`, so one may already be past.
- Any host may report for any database. Hosts can't use the customers' routes for databases.
- A customer has at most 10,000 databases, counting closed ones. An account can't be deleted.
- Nothing can be changed while the server's disk is full, not even to stop borrowing or to close.
