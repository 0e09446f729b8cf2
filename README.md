# Database Burst Credits

A cloud provider's cheapest databases save up credits while they're idle, and spend them to run
faster when they're busy. This HTTP service keeps count of those credits. The provider's hosts
report each database's load, and are told when to throttle it. Customers see their balances and
charges, when their credits will run out, and which size would suit their workload best.

## Run it
Build the server, and start it with a token for one host:

    stet build
    HOST_TOKENS=rack1:[REDACTED] tmp/main

Then run this in another shell, with curl 7.82 or later and GNU `date`. It signs a customer up,
registers a database of the smallest size, reports two busy days, and asks for a better size.

    api=127.0.0.1:8080
    field() { grep -o "\"$1\":[^,}]*" | head -1 | cut -d: -f2 | tr -d '"'; }
    ago() { date -u -d "$1 ago" +%FT%H:00:00Z; }

    token=$(curl -s $api/join --json '{"name":"ann","password":"a long password"}' | field token)
    ann="Authorization: Bearer $token"
    host="Authorization: Bearer [REDACTED]"
    id=$(curl -s $api/databases -H "$ann" --json '{"name":"shop","size":"nano"}' | field id)

    load='{"start":"'$(ago '49 hours')'","end":"'$(ago '1 hour')'","cpu":150,"disk":40}'
    curl -s $api/host/databases/$id/reports -H "$host" --json "{\"intervals\":[$load]}" | field limit
    curl -s $api/databases/$id/replay -H "$ann" | field recommended

It prints `100` and then `micro`. The database has run out of credits, so its host is told to limit
it to 100 millicores, and a replay of its history finds that the next size up would have coped.

`HOST_TOKENS` is a comma-separated list of `name:token` pairs. `HOST`, `PORT` and `DATA` say where
the server listens and keeps its data, and default to 127.0.0.1, 8080 and data/.

## How credits work
Each database has a processor balance and a disk balance. Processor speed is in millicores, and disk
speed is in operations per second. A **credit** is one unit of speed for one second.

- Running below the size's **baseline** earns the difference. That repays any overdraft, and then
  builds **savings**, up to a **cap**.
- Running above it spends the difference, first from one-time **starter** credits and then from
  savings. When those are gone, the database is throttled to its baseline.
- With the **overdraft** on, it borrows instead. What isn't earned back by the end of the next UTC
  day becomes a **charge**, as does all that's owed when the database is closed.
- A balance may have a **budget**, in cents for each UTC calendar month. It may borrow the credits
  that those buy, less the month's charges and all that it owes, and then it's throttled.
- A balance may have a **top speed**, to make its credits last. Its **ceiling** is the size's
  **peak**, or the top speed if that's lower, but never less than the baseline. Load above the
  ceiling is held back, and spends nothing.

A database's size, overdraft, budgets and top speeds are its **plan**. A change of plan or a closing
applies from the next second, and is **waiting** until the host's reports reach that time.

## Routes
Times are RFC 3339, in whole seconds. Lists take `limit` (1 to 200) and `from`, which is the last
page's `next`. An error is `{"error": code, "message": text}`.

| For customers | What it does |
|-|-|
| `POST /join`, `/login`, `/logout` | The first two take `name` and `password`, and return a bearer `token`. |
| `GET /sizes` | Lists the sizes and prices, and needs no token. |
| `POST /databases` | Registers a database. It takes `name`, `size` and optionally `overdraft`, `cpu_budget_cents`, `disk_budget_cents`, `cpu_top_speed` and `disk_top_speed`. |
| `GET /databases`, `/databases/:id` | Shows the balances as of `reported_until`. `plan_applies_at` is when the last waiting change of plan applies, or null if there's none. |
| `PATCH /databases/:id` | Changes any of the fields that it was registered with. |
| `DELETE /databases/:id` | Closes it for good. Any change then gets 409 `closed`. |
| `GET /databases/:id/charges` | Lists its charges, newest first. |
| `GET /databases/:id/forecast` | Says when credits run out (`runs_out_at`) and throttling starts (`throttle_at`), at the latest load, at the last 24 hours' average and at the ceiling (`at_peak`). |
| `GET /databases/:id/replay` | Replays its history on each size, and names the cheapest that keeps up as `recommended`. It takes `days` (30, up to 90), `overdraft` (the database's setting) and `allowed_slow_seconds` (one second in 10,000). |

| For hosts | What it does |
|-|-|
| `POST /host/databases/:id/reports` | Takes 1 to 1,000 consecutive `intervals`, each with `start`, `end`, and the steady `cpu` and `disk` load that the database asked for, up to 10,000,000. It returns the advice on throttling. |
| `GET /host/databases`, `/host/databases/:id` | Shows the same advice, with `reported_until`. |
| `GET /host/databases/:id/charges` | Lists the charges, for the provider's billing. |

The advice for `cpu` and for `disk` has the `limit` to enforce now, and `throttle` says whether
that's below the size's peak. Between reports, a host drops to `baseline` once `credits` and
`can_borrow` are both spent, which at the latest load is at `throttle_at`. A null `can_borrow` has
no limit.

## Limits and warnings
### For customers
- A budget is a whole number from 0 to 1,000,000, and a top speed is one from 1 to 10,000,000. Each
  is null until you set it, which means no limit.
- You may have 10,000 databases, counting closed ones.
- A request that would leave over 100 changes of plan waiting is refused whole, with 409
  `too_many_changes`, unless it keeps the plan or only turns the overdraft off. While a change is
  waiting, a forecast's times can be off.
- A change or a closing that's made while the server's clock is fast waits for that later time, even
  once the clock is put right, and borrowing until then can be charged. `plan_applies_at` and
  `closed_at` show those times. To bring one forward, send it again with a new `Idempotency-Key` or
  none.
- A replay recommends nothing from less than a day of history, and tries each size with no top
  speed. It gives each size at least a week to save up, so a job that saves for longer can make a
  size look worse than it is. Savings that a top speed made earlier can make one look better.
- A replay shows that a budget throttles an uneven load only if that happens in the days replayed.
  So a size that keeps up with a daily burst may still be throttled at the end of a longer month.

### For hosts
- **A wrong report can't be taken back,** and nor can the charges that it leads to.
- The first report may start up to 90 days before the database was registered. Wait for its answer
  before you send the second, since metering starts with whichever arrives first.
- Each later report has to start at or before `reported_until`, or it gets 409 `gap`. If you've lost
  some measurements, report that time as zero load.
- Sending time again is harmless if the load is the same. It gets 409 `overlap` if it isn't, or if
  it's from before the first report. A batch is saved whole or not at all.
- A report may end up to 30 seconds ahead of the server's clock, and is answered when the clock gets
  there.
- **Send reports with no `Idempotency-Key`.** They need none, and a caller who has used 100,000 keys
  in a day gets 429 for any new one.

### For operators
- Anyone who can reach the service may sign up. To stop that, have a proxy refuse `POST /join`.
- The service takes no payments, and uses a size's hourly price only to compare sizes.
- While the disk is full, nothing can be changed, not even to stop borrowing or to close.
- Data from before there were budgets or top speeds opens as it is. Once this build has written to
  it, going back to a build without them takes a backup.
- The longest replay, of 11 million intervals, took 4 to 10 s of the 30 s that a request has on a
  four-core machine, and the server peaked at 110 MB.

## What's proved
`stet prove` shows that these hold for every input, unless a total overflows 64 bits, which fails
the request. The proofs go by the server's clock, and trust the store to read back what it saved and
hosts to follow their advice. All but the last are about the code that the routes call.

- **Balances.** Earnings repay an overdraft before they build savings, and savings never pass their
  cap. A database is never throttled below its baseline, borrows nothing with its overdraft off, and
  spends nothing to pass its top speed.
- **Reports.** Cutting a steady interval in two leaves the same balances and charges. All of an
  accepted interval is counted, up to any closing, and no time is counted twice.
- **Changes.** Each second is metered on the plan that was chosen for it, however late it's
  reported. The limit on waiting changes never refuses one that only turns the overdraft off.
- **Charges.** A debt is charged once, at the listed price less any part of a cent, and only when it
  falls due or the database closes.
- **Budgets.** No borrowing takes the month's charges and debts past a budget. A database that has
  always had the same two budgets is never charged more than their sum in a month.
- **Advice and forecasts.** A host's `limit` is just what the balance would serve. With nothing
  waiting, `runs_out_at` and `throttle_at` are exact for a steady load up to the ceiling.
- **Replays.** An interval moves each size's balances as a real report would. Given a day of
  history, the time shown is the latest whole days, and if any size keeps up, the cheapest of those
  is recommended.
- **Privacy.** A customer can look up only their own databases by id, and list only their charges.
- **Every route,** including any that's added, keeps these rules, which are also checked on each
  change. A customer changes only their own databases. Only a host moves saved balances, and only a
  customer chooses a plan or closes. No closing is put off or undone, and no charge is changed.

## What's only tested
`stet test --scripts` checks these, partly against a slow model that goes a second at a time.

- A route passes the right plan, time and load to the proved code, and saves and shows the result.
  It finds the right caller, and no reply shows one customer anything of another's.
- An acknowledged report survives crashes, power loss and disk faults, and requests that arrive
  together each count once.
- A repeated report is told from one with a different load. A customer's request between two parts
  of an interval makes no difference, unless the server's clock has been set back behind the
  reports.
- The history of load is saved and read back, and a forecast finds its average there. Slowed seconds
  are counted, and so are the month's charges in data from before there were budgets.
- A replay tries every size with the right overdraft and budgets, starts each at the right time with
  the right balances, and adds up its outcome. It also settles ties, and picks the largest size if
  none keeps up.
- The limits on what a request may contain and on idempotency keys are kept. The limit of 10,000
  databases is also checked on each change.
- The server goes on serving when it has more databases than fit in its memory.

NOTES.md has the finer rules, and AGENTS.md says how the code and the tests are laid out.
