# Database Burst Credits

An HTTP service that tracks the credits that small databases earn while idle and spend while busy.
Hosts report load, and are told when to throttle. Customers see their balances, their charges, when
their credits will run out, and how the same workload would have fared on every size.

## How credits work
Each database has a processor balance and a disk balance. Processor speed is in millicores, and disk
speed in operations per second. A **credit** is one unit of speed for one second.

- Running below the size's **baseline** earns the difference. That repays any overdraft, and then
  builds **savings**, up to a **cap**.
- Running above it spends the difference, first from one-time **starter** credits and then from
  savings. Nothing is served above the size's **peak**.
- When the credits are gone, the database is throttled to its baseline. With **overdraft** on, it
  borrows instead. What isn't earned back by the end of the next UTC day becomes a **charge**.
- Each balance may have a **budget**, in cents for each UTC calendar month. It may then borrow the
  credits that those buy, less the month's charges and all that it owes. That's its `can_borrow`,
  and when that's gone too, it's throttled.
- Each balance may have a **top speed**, to make its credits last. Its **ceiling** is the peak, or
  the top speed if that's lower, but never less than the baseline. Load above the ceiling is held
  back, and spends nothing.

A replay runs each size for a week before the days that it counts, so that the size has savings of
its own. A job that saves up for longer than a week can make a size look worse than it is. A replay
asks what size the workload needs, so it has no top speed.

NOTES.md has the finer rules.

## Run it
    stet build
    HOST_TOKENS=rack1:[REDACTED] tmp/main

`HOST_TOKENS` is a comma-separated list of `name:token` pairs for the provider's hosts. `HOST`,
`PORT` and `DATA` default to 127.0.0.1, 8080 and data/. Then, in another shell with GNU `date`:

    api=127.0.0.1:8080
    field() { sed "s/.*\"$1\":\"\([^\"]*\)\".*/\1/"; }
    ago() { date -u -d "$1 ago" +%FT%H:00:00Z; }

    token=$(curl -s $api/join --json '{"name":"ann","password":"a long password"}' | field token)
    ann="Authorization: Bearer $token"
    id=$(curl -s $api/databases -H "$ann" --json '{"name":"shop","size":"nano"}' | field id)

    curl $api/host/databases/$id/reports -H 'Authorization: Bearer [REDACTED]' --json '
      {"intervals":[{"start":"'$(ago '2 days')'","end":"'$(ago '1 hour')'","cpu":150,"disk":40}]}'

    curl $api/databases/$id/forecast -H "$ann"
    curl $api/databases/$id/replay -H "$ann"

The host is told to throttle the processor to 100 millicores, and the replay recommends `micro`.

Data from before there were budgets or top speeds opens as it is. Once this build has written to it,
going back to a build without them takes a backup.

Anyone who can reach the service may sign up. A provider who wants sign-up closed has to do that in
front of the service, such as by having a proxy refuse `POST /join`.

## Routes
Times are RFC 3339, in whole seconds. Lists take `limit` (up to 200) and `from`, which is the last
page's `next`. An error is `{"error": code, "message": text}`.

| For customers | |
|-|-|
| `POST /join`, `/login`, `/logout` | The first two take `name` and `password`, and return a bearer `token` |
| `GET /sizes` | Sizes and prices. It needs no token |
| `POST /databases` | Registers one, with `name`, `size` and optionally `overdraft`, `cpu_budget_cents`, `disk_budget_cents`, `cpu_top_speed` and `disk_top_speed`. A budget is from 0 to 1,000,000, and a top speed from 1 to 10,000,000. Either is null for none |
| `GET /databases`, `/databases/:id` | Balances, as of `reported_until` |
| `PATCH /databases/:id` | Changes any of `name`, `size`, `overdraft`, the two budgets and the two top speeds. Up to 100 changes of plan may wait for the host's reports, and the overdraft can be turned off even then |
| `DELETE /databases/:id` | Closes it |
| `GET /databases/:id/charges` | Charges, newest first |
| `GET /databases/:id/forecast` | When credits run out (`runs_out_at`), and when throttling starts (`throttle_at`), at the latest load, at the last 24 hours' average, and at the ceiling (`at_peak`) |
| `GET /databases/:id/replay` | The outcome on each size, and a `recommended` one. It takes `days` (30, up to 90), `overdraft` (the database's setting) and `allowed_slow_seconds` (one in 10,000 of the seconds replayed, so 259 for 30 days), and shows the number that it used. With an overdraft, each size is held to the budgets, and keeps up only within the replay's share of them |

| For hosts | |
|-|-|
| `POST /host/databases/:id/reports` | Takes 1 to 1,000 consecutive `intervals`, each with `start`, `end`, and the steady `cpu` and `disk` load that the database asked for. Returns the throttle advice |
| `GET /host/databases`, `/host/databases/:id` | The same advice, with `reported_until` |
| `GET /host/databases/:id/charges` | Charges, for the provider's billing |

The advice for `cpu` and for `disk` has the `limit` to enforce now, and `throttle`, which says
whether that's below the size's peak, as it is under a lower top speed. Between reports, a host drops
to `baseline` once `credits` and `can_borrow` are both spent. A null `can_borrow` has no limit. At
the latest load, that will be at `throttle_at`, which allows for the top speed and for each new
month's budget.

A report has to start at or before `reported_until`, or it gets 409 `gap`. Sending time again is
harmless if the load is the same, and gets 409 `overlap` if it isn't, or if it's from before the
first report. A batch is saved whole or not at all. One that ends up to 30 seconds ahead of the
server's clock is answered when the clock gets there.

## What's proved
These hold for every input, unless a total overflows 64 bits, which fails the request. The proofs
trust the store to read back what it saved.

**Balances**
- Savings never pass their cap.
- Earnings repay an overdraft, oldest first, before they build savings. No credit is made up, and
  earnings are lost only at the cap. A burst spends starter credits, then savings, and then borrows.
- A database is served its baseline, or all that it asks for if that's less, whatever its top speed.
- A new database, and each change of plan, gets the baseline, peak and cap of its size, and keeps
  them until the next change. It may borrow just if its plan says so. That choosing the same plan
  again makes no change is only tested.
- A change of plan or a closing applies from the second after both the clock and the reports,
  whatever else is waiting. Each second is metered on the plan that was chosen for it, however late
  it's reported. That the routes pass on the right plan and the right time is only tested.
- The limit on waiting changes never refuses one that keeps the plan, or that just turns the
  overdraft off. It refuses any other just if more than 100 would be left waiting. No debt grows in
  a second whose plan has no overdraft. That nothing else in the route refuses such a request for an
  open database is only tested.

**Reports**
- Cutting a steady interval in two leaves the same balances and the same listed charges, across any
  midnights, changes of plan and closing, even if the second part repeats some of the first. The
  proof doesn't compare the saved history of load, and has no other request between the two parts.
  That a customer's request there makes no difference is only tested, and isn't so if the server's
  clock has been set back behind the reports.
- Each interval is read as it was sent, and all of an accepted one is counted, up to any closing.
  One that starts at `reported_until` is accepted, once it has passed the checks on its times.
- Time that has been reported is never counted again. Telling a true repeat from a different load is
  only tested.

**Charges**
- Each midnight charges just what's left of the debt from the day before the one that's ending. A
  closing charges all that's owed, and nothing is charged at any other time. What's charged is no
  longer owed, so it's charged once.
- A charge costs its credits at the listed prices, less any part of a cent for the processor and for
  the disk. It's listed at the time that it fell due.

**Budgets**
- A budget buys credits at the listed price. No credit is borrowed that would take the month's
  charges, plus what's owed, past it, and all that fits is lent.
- The month's count has each of its charges, including the one at its last midnight, and then starts
  from zero. Finding the month's charges in data from before there were budgets is only tested.
- If a database is registered with both budgets and they aren't changed, no month's charges come to
  more cents than their sum, whatever its load, resizes, top speeds and closing.
- With the overdraft on and no change or closing waiting, a steady load is throttled just from its
  `throttle_at`, however many months away that is, and never if that's null. Load above the ceiling
  is held back regardless.

**Top speeds**
- No credit is spent or borrowed to run faster than the top speed that was chosen for that second.
- All load above the ceiling is held back, and load up to it is served while it can be paid for.
- A host's `limit` is never above the top speed chosen last, or the baseline if that's higher.
- A forecast's load `at_peak` is the ceiling.
- No size in a replay has a top speed, even in the week before.

**Advice, forecasts and replays**
- A host's `limit` is never below the baseline, and is exactly what the balance would serve.
  `throttle` is true just when a second at the peak would be held back. `can_borrow` is what's left
  of the budget. `throttle_at` is just when credits and borrowing stop paying for the latest load.
  It's null if they never do, or if the database has no reports or is closed.
- Each `runs_out_at` in a forecast is just when the credits stop paying for its load, and each
  `throttle_at` is worked out as a host's is. Finding the average load is only tested.
- Both are worked out on the plan that was chosen last, with the real debts, starter credits and
  month's charges. How far a waiting change trims the savings is only tested.
- A replay moves each size's balances through an interval as a real report would. With no overdraft,
  a shortfall of processor or disk rules a size out. A size costs its hourly price, plus its charges
  or, with an overdraft, the price of its shortfall if that's more. Finding the starting balances and
  the load, adding that load up, leaving out the week before the replay, giving each size the
  budgets, and starting their count again are only tested.
- A replay's `allowed_slow_seconds` is the customer's, or else one for each whole 10,000 seconds
  between its `from` and `until`. A size keeps up just if neither balance is slowed for longer than
  that, and it has an overdraft or no shortfall, and with an overdraft, neither balance's charges or
  shortfall pass the replay's share of its budget. The budgets shown are those chosen last. That
  sending the number back gives the same answer in every other way too is only tested.
- A size is recommended just if there's a day of history. If any size keeps up, the one that's
  recommended does, and no other that does costs less. That every size is tried, that a tie goes to
  the smaller, and what's recommended if none keeps up, are only tested.

**Every route**, including any that's added. These are also checked as each change is saved.
- A customer changes only their own databases, and none is removed or changes hands.
- Only a host moves a database's balances or its `reported_until`, which never goes back and is never
  moved past the server's clock. These rules don't say by how much balances move, and don't cover the
  saved history of load.
- Only a customer chooses a plan or closes a database, and closing is final.
- At most 101 changes of plan are left waiting, or 100 if the latest plan has an overdraft.
- A database is never given terms other than those of its size.
- A charge is never changed, and the cents of all listed charges add up to those of all databases.

**Privacy**
- Looking a database up by its id succeeds just for its own customer. Nobody else's database makes
  any difference to the answer or to the refusal. A customer's route lists charges only after that.

## What's only checked on each change
A customer has at most 10,000 databases.

## What's only tested
- The whole of the accounting, against a second-by-second model that has late reports, waiting
  changes of plan, budgets, top speeds and closings. Replays are compared with that model for varied
  questions, and with real runs on each size.
- The count of slowed seconds, the limits on a report, a budget and a top speed, and how balances,
  top speeds and charges are shown. That a resize keeps the top speeds.
- That an acknowledged report survives crashes, power loss and disk faults, and that simultaneous
  reports, changes and closings each count once.
- That the server goes on serving when strangers register more databases than fit in its memory.
- That signing in finds the right caller, and that no reply, including a list, shows one customer
  anything of another's databases. How long a reply takes isn't compared.

On a four-core machine, a batch of 1,000 intervals took 18 to 24 ms. With a different load in every
second, a replay of 90 days (7.8 million intervals) took 4 to 6 s, and the server peaked at 80 MB.
