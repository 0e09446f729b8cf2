# Notes

## Rules that must always hold
1. However my host splits a steady interval into reports, my balances and charges are the same.
2. What I earn repays my overdraft before it builds savings, and my savings never pass their cap.
3. My database is never throttled below its baseline.
4. I'm charged only for credits that I chose to borrow and didn't earn back in time, and only once.
5. A report that was acknowledged is never lost, and one that's sent again is never counted twice.
6. No other customer can see or change my databases, and only a host can report their load.
7. No series of requests leaves more than 101 changes waiting for my database. However many are
   waiting, I can turn my overdraft off, and I borrow nothing from the next second on.
8. Closing again never makes my database close later.
9. I never borrow a credit that would take this month's charges, plus what I owe, past my budget.
   If I registered with both budgets and haven't changed them, no month's charges come to more cents
   than their sum, even if I close the database.
10. At a steady load, my budget throttles me just when `throttle_at` says, once the reports have
    reached my last change of plan.
11. I never spend or borrow a credit to run faster than my top speed.
12. A replay gives the same answer when I send back the `allowed_slow_seconds` that it showed.
13. If my budget would throttle a steady load on some size in any month, a replay of that load with
    an overdraft never says that the size keeps up.
14. For a load that repeats each day, once I have `days` of history, no size's `shortfall` or
    `size_cents` depends on the time of day.

## Other rules
These are the ones that neither SPEC.md nor README.md gives.

### Reports
- Only reports move balances. If a host goes quiet, nothing is earned and nothing falls due until it
  catches up.
- Time that's reported from before a database was registered is on the plan that it was registered
  with, and can be charged.
- The service takes it that its advice is followed at once, even just after the overdraft is turned
  on or off. Load that isn't served counts in `unserved` and `slowed_seconds`, and isn't carried
  into later seconds, even in a replay.
- Any host may report for any database. Hosts can't use the customers' routes for databases.

### Changes and closings
- Load from before a change is metered on the old plan, however late it's reported. Balances, advice
  and forecasts are shown on the new plan at once. Of changes that would apply from the same second,
  only the last counts.
- If the server's clock has been set back, a change or a closing applies no earlier than a second
  after `reported_until`. A change then replaces any that's waiting for a later time. Closing again
  moves the closing to the time that a first closing would get now, if that's earlier. Through a
  step back of up to a minute, the time of changes stands still instead.
- A closing isn't a change of plan, so `plan_applies_at` leaves it out. A change whose time is after
  `closed_at` never applies, and goes on being shown as waiting.
- A resize keeps debts, starter credits, budgets and top speeds, and trims savings to the new cap.
- Turning the overdraft off keeps the budgets. Neither that nor a lower budget forgives a debt or
  makes it due sooner, so it can still be earned back.
- A closing's charge is made when the reports reach `closed_at`, and load after that is accepted and
  ignored. The database, its history and its charges stay. An account can't be deleted.
- A database keeps the baseline, peak and cap that it was given until its plan next changes, even if
  the list of sizes in src/sizes.stet is edited.

### Charges and budgets
- Each charge drops any part of a cent, for the processor and the disk separately. A closing at
  midnight makes one charge, for both days' debt.
- A budget buys credits at the listed price. All of the month's charges count against it, even those
  from before it was set or before the service had budgets. A charge at the midnight that ends a
  month belongs to that month, even a closing's, and what's still owed then counts against the next.
  Unused budget isn't carried over.
- `can_borrow` is as of `reported_until`, and is 0 with the overdraft off. A closed database goes on
  showing what its plan would allow.

### Top speeds and forecasts
- A customer is shown each top speed as given, even below the baseline, and the size's own `peak`.
- A forecast's average counts each second's load up to the ceiling. The latest load is shown as it
  was reported.
- `throttle_at` is the start of the first second that credits and borrowing wouldn't fully pay for,
  allowing for each new month's budget, and leaving out load above the ceiling.
- A `runs_out_at` or a `throttle_at` is null if that time never comes, if nothing has been reported,
  or if the database is closed. Times count from `reported_until`, so one may already be past.

### Replays
- `from` is exactly `days` times 24 hours before `reported_until`. With less history, it goes back
  as many whole days as there are, or, with none, to the first report.
- Each size starts at the last midnight that's at least a week before `from`, or, with an overdraft
  and either budget, a week before the month that `from` is in. It starts with the real savings and
  debts, as if the database had been resized, and with no starter credits. If the first report is no
  earlier than that, it starts there instead, and has them. Time before `from` isn't in its outcome.
- A replay shows the budgets that were chosen last, and with an overdraft it holds every size to
  them. A size's count of the month's charges is zero where it starts, and starts again with each
  month, but not at `from`.
- Changes of plan during a replay are left out, and so are a closing and its charge. Debt at the end
  shows only as `overdraft_left`.
- The `allowed_slow_seconds` that's shown is the customer's value, even 0, or else one for each
  whole 10,000 seconds between `from` and `until`, and 0 with no history.
- A size keeps up if neither balance is slowed for more than that, and, with no overdraft, neither
  has a `shortfall`, which is load that its baseline couldn't earn back. With an overdraft and a
  budget, neither that balance's `charged` nor its `shortfall` may be more than the budget's credits
  times the seconds replayed, divided by the seconds in 32 days.
- A size's `long_run_cents` is its hourly price plus the larger of its charges and, with an
  overdraft, the price of its shortfall. Of the sizes that keep up, the one where that's least is
  recommended, and the smaller on a tie. If none keeps up, it's the largest.
