# Database Burst Credits

An HTTP service that tracks the credits that small databases earn while idle and spend while busy.
Hosts report load, and are told when to throttle. Customers see their balances, their charges, when
their credits will run out, and how the same workload would have fared on every size.

## How credits work
Each database has a processor balance and a disk balance. Processor speed is in millicores, and disk
speed in operations per second. A **credit** is one unit of speed for one second.

- Running below the size's **baseline** earns the difference. That repays any overdraft, and then
  builds **savings**, up to a **cap**.
- Running above it spends the difference, first from one-time **starter** credits and then from
  savings. Nothing is served above the size's **peak**.
- When the credits are gone, the database is throttled to its baseline. With **overdraft** on, it
  borrows instead. What isn't earned back by the end of the next UTC day becomes a **charge**.
- Each balance may have a **budget**, in cents for each UTC calendar month. It may then borrow the
  credits that those buy, less the month's charges and all that it owes. That's its `can_borrow`,
  and when that's gone too, it's throttled.
- Each balance may have a **top speed**, to make its credits last. Its **ceiling** is the peak, or
  the top speed if that's lower, but never less than the baseline. Load above the ceiling is held
  back, and spends nothing. A top speed below the baseline is accepted and shown as given, and the
  database is held to its baseline.

A replay counts whole days, up to the last report. It runs each size for at least a week before
those, so that the size has savings of its own. A job that saves up for longer than a week can make
a size look worse than it is. With an overdraft and a budget, each size starts a week before the
month that those days begin in, so that all of that month's charges count. A size has starter
credits only if it starts at the first report. A replay asks what size the workload needs, so it has
no top speed.

A change or a closing goes by the server's clock, and never reaches back into reported time. One
that's made while the clock is fast waits for that later time, even once the clock is put right, and
borrowing until then can still be charged. `plan_applies_at` and `closed_at` show those times. To
bring one forward, send the change again or close again, with a new `Idempotency-Key` or none.

NOTES.md has the finer rules.

## Run it
    stet build
    HOST_TOKENS=rack1:[REDACTED] tmp/main

`HOST_TOKENS` is a comma-separated list of `name:token` pairs for the provider's hosts. `HOST`,
`PORT` and `DATA` default to 127.0.0.1, 8080 and data/. Then, in another shell with GNU `date`:

    api=127.0.0.1:8080
    field() { sed "s/.*\"$1\":\"\([^\"]*\)\".*/\1/"; }
    ago() { date -u -d "$1 ago" +%FT%H:00:00Z; }

    token=$(curl -s $api/join --json '{"name":"ann","password":"a long password"}' | field token)
    ann="Authorization: Bearer $token"
    id=$(curl -s $api/databases -H "$ann" --json '{"name":"shop","size":"nano"}' | field id)

    curl $api/host/databases/$id/reports -H 'Authorization: Bearer [REDACTED]' --json '
      {"intervals":[{"start":"'$(ago '2 days')'","end":"'$(ago '1 hour')'","cpu":150,"disk":40}]}'

    curl $api/databases/$id/forecast -H "$ann"
    curl $api/databases/$id/replay -H "$ann"

The host is told to throttle the processor to 100 millicores, and the replay recommends `micro`.

Data from before there were budgets or top speeds opens as it is. Once this build has written to it,
going back to a build without them takes a backup.

Anyone who can reach the service may sign up. A provider who wants sign-up closed has to do that in
front of the service, such as by having a proxy refuse `POST /join`.

## Routes
Times are RFC 3339, in whole seconds. Lists take `limit` (up to 200) and `from`, which is the last
page's `next`. An error is `{"error": code, "message": text}`.

| For customers | |
|-|-|
| `POST /join`, `/login`, `/logout` | The first two take `name` and `password`, and return a bearer `token` |
| `GET /sizes` | Sizes and prices. It needs no token |
| `POST /databases` | Registers one, with `name`, `size` and optionally `overdraft`, `cpu_budget_cents`, `disk_budget_cents`, `cpu_top_speed` and `disk_top_speed`. A budget is from 0 to 1,000,000, and a top speed from 1 to 10,000,000. Either is null for none |
| `GET /databases`, `/databases/:id` | Balances, as of `reported_until`. `plan_applies_at` is when the last waiting change of plan applies, or null if none is waiting |
| `PATCH /databases/:id` | Changes any of `name`, `size`, `overdraft`, the two budgets and the two top speeds. Up to 100 changes of plan may wait for the host's reports, and the overdraft can be turned off even then |
| `DELETE /databases/:id` | Closes it. Closing again can make `closed_at` earlier, and never later |
| `GET /databases/:id/charges` | Charges, newest first |
| `GET /databases/:id/forecast` | When credits run out (`runs_out_at`), and when throttling starts (`throttle_at`), at the latest load, at the last 24 hours' average, and at the ceiling (`at_peak`) |
| `GET /databases/:id/replay` | The outcome on each size, and a `recommended` one. It takes `days` (30, up to 90), `overdraft` (the database's setting) and `allowed_slow_seconds` (one in 10,000 of the seconds replayed, so 259 for 30 days), and shows the number that it used. With an overdraft, each size is held to the budgets, and keeps up only within the replay's share of them, out of 32 days |

| For hosts | |
|-|-|
| `POST /host/databases/:id/reports` | Takes 1 to 1,000 consecutive `intervals`, each with `start`, `end`, and the steady `cpu` and `disk` load that the database asked for. Returns the throttle advice |
| `GET /host/databases`, `/host/databases/:id` | The same advice, with `reported_until` |
| `GET /host/databases/:id/charges` | Charges, for the provider's billing |

The advice for `cpu` and for `disk` has the `limit` to enforce now, and `throttle`, which says
whether that's below the size's peak, as it is under a lower top speed. Between reports, a host drops
to `baseline` once `credits` and `can_borrow` are both spent. A null `can_borrow` has no limit. At
the latest load, that will be at `throttle_at`, which allows for the top speed and for each new
month's budget.

A report has to start at or before `reported_until`, or it gets 409 `gap`. Sending time again is
harmless if the load is the same, and gets 409 `overlap` if it isn't, or if it's from before the
first report. A batch is saved whole or not at all. One that ends up to 30 seconds ahead of the
server's clock is answered when the clock gets there. A wrong report can't be taken back, and nor
can the charges that it leads to.

**Hosts should send reports with no `Idempotency-Key`.** Reports need none, since a repeat is never
counted twice. Each caller may use only 100,000 keys in a day, and then a request with a new key
gets 429.

## What's proved
These hold for every input, unless a total overflows 64 bits, which fails the request. They share
three gaps:
- They trust the store to read back what it saved, and hosts to follow their advice.
- They go by the server's clock, even when that's wrong.
- Apart from those under "Every route", they're about the code that the routes call. That a route
  gives it the right plan, time and load, and saves the result, is only tested.

A change of plan or a closing is **waiting** until the host's reports reach the time when it applies.

**Balances**
- Savings never pass their cap.
- Earnings repay an overdraft, oldest first, before they build savings. No credit is made up, and
  earnings are lost only at the cap. A burst spends starter credits, then savings, and then borrows.
- A database is served its baseline, or all that it asks for if that's less, whatever its top speed.
- No debt grows in a second whose plan has the overdraft off.

**Changes of plan**
- A database gets its size's baseline, peak and cap when it's registered and at each change of plan,
  and keeps them until the next. That choosing the same plan again makes no change is only tested.
- A change or a closing applies from the next second, or from a second after `reported_until` if
  that's later, whatever else is waiting. If an earlier closing was for a sooner time, that stays.
- Every second from `plan_applies_at` on is metered on the plan chosen last, and it's null just if
  no change is waiting. After a change is sent, or sent again, it's no later than when that applies.
  That the plan doesn't apply any sooner is only tested.
- Each second is metered on the plan that was chosen for it, however late it's reported.
- The limit on waiting changes never refuses one that keeps the plan, or that only turns the
  overdraft off. It refuses any other just if more than 100 would be left waiting. That the route
  doesn't refuse such a change for some other reason is only tested.

**Reports**
- Cutting a steady interval in two leaves the same balances and charges, even if the second part
  repeats some of the first. That holds across midnights, waiting changes and a closing.
  - The proof doesn't compare the saved history of load, which forecasts and replays read.
  - That a customer's request between the two parts makes no difference is only tested. It can make
    one if the server's clock has been set back behind the reports.
- Each interval is read as it was sent, and all of an accepted one is counted, up to any closing.
  One that starts at `reported_until` is accepted if its times are valid.
- Time that has been reported is never counted again. Telling a true repeat from a different load is
  only tested.

**Charges**
- A debt is charged at the end of the day after it was borrowed, less what has been earned back. A
  closing charges all that's owed, and nothing is charged at any other time.
- What's charged is no longer owed, so it's charged once.
- A charge costs its credits at the listed prices, less any part of a cent for the processor and for
  the disk. It's listed at the time that it fell due.

**Budgets**
- A budget buys credits at the listed price. No credit is borrowed that would take the month's
  charges, plus what's owed, past it, and all that fits is lent.
- Each charge counts against its month's budget, including one at the midnight that ends the month.
  Finding the month's charges in data from before there were budgets is only tested.
- If a database is registered with both budgets and they aren't changed, no month's charges come to
  more cents than their sum, whatever its load, resizes, top speeds and closing.
- With the overdraft on and nothing waiting, a steady load is throttled just from its `throttle_at`,
  however many months away that is, and never if that's null. Load above the ceiling is held back
  regardless.

**Top speeds**
- No credit is spent or borrowed to run faster than the top speed that was chosen for that second.
- All load above the ceiling is held back, and load up to it is served while it can be paid for.
- A host's `limit` is never above the top speed chosen last, or the baseline if that's higher.

**Advice and forecasts**
- A host's `limit` is never below the baseline, and is exactly what the balance would serve.
  `throttle` is true just when a second at the peak would be held back. `can_borrow` is what's left
  of the budget.
- `runs_out_at` is just when credits stop paying for a load, and `throttle_at` is just when credits
  and borrowing both do. Each is null if that never comes, or if the database has no reports or is
  closed.
- A host's `throttle_at` is for the latest load, and a forecast's load `at_peak` is the ceiling.
  Finding the average load is only tested.
- All of these use the real debts, starter credits and month's charges, as if the plan chosen last
  had applied since `reported_until`. So while a change is waiting, the times can be off. How far a
  waiting resize trims the savings is only tested.

**Replays**
- An interval moves each size's balances as a real report would.
- `from` is `days` whole days before `until`, or as many as there are. With less than a day of
  history, it's the first report's start.
- No size has a top speed, even before `from`. But each starts with the real savings, so credits
  that a top speed saved earlier can make a size look better.
- If the first report is over 38 days before `from`, no size is left with more credits than its cap.
- `allowed_slow_seconds` is the customer's number, or else one for each whole 10,000 seconds between
  `from` and `until`. The budgets shown are those chosen last.
- A size keeps up just if, for both the processor and the disk:
  - it's slowed for no more than `allowed_slow_seconds`
  - with no overdraft, it has no `shortfall`, which is load that its baseline can't earn back
  - with an overdraft and a budget, neither its charges nor its shortfall pass the replay's share of
    that budget, out of 32 days.
- If a steady load's shortfall is within that share, the budget never throttles it in any month, on
  a database that starts with no debt or charges.
- A size costs its hourly price plus its charges. With an overdraft, the price of its shortfall
  stands in for the charges if it's more.
- A size is recommended just if there's a day of history. If any size keeps up, the one that's
  recommended does, and no other that does costs less.
- The rest of a replay is only tested:
  - that it uses the `overdraft` that was asked for, and tries every size
  - when each size starts, with what balances, and whether those include starter credits
  - finding the load, adding it up for the shortfall, and leaving out the time before `from`
  - that a daily load's `shortfall` and `size_cents` don't depend on the time of day
  - giving each size the budgets, and counting each month's charges against them
  - that a tie goes to the smaller size, and what's recommended if none keeps up
  - that sending back `allowed_slow_seconds` gives the same answer.

**Every route**, including any that's added. These are also checked as each change is saved. They
don't cover the saved history of load.
- A customer changes only their own databases, and none is removed or changes hands.
- Only a host moves a database's saved balances, though these rules don't say by how much. A resize
  is shown at once, with its savings trimmed to the new cap.
- Only a host moves `reported_until`, and never back or past the server's clock.
- Only a customer chooses a plan or closes a database. They may bring a closing forward to a time
  that hasn't been reported, but nobody puts one off or undoes it.
- At most 101 changes of plan are left waiting, or 100 if the latest plan has an overdraft.
- A database is never given a baseline, peak or cap other than its size's.
- A charge is never changed, and the cents of all listed charges add up to those of all databases.

**Privacy**
- A customer can look up only their own databases by id, and list only those databases' charges.
  Nobody else's database makes any difference to a lookup's answer or refusal. Hosts see them all.

## What's only checked on each change
A customer has at most 10,000 databases.

## What's only tested
- The whole of the accounting, against a second-by-second model that has late reports, waiting
  changes of plan, budgets, top speeds and closings. Replays are compared with that model for varied
  questions, and with real runs on each size.
- The count of slowed seconds, the limits on a report, a budget and a top speed, and how balances,
  top speeds and charges are shown. That a resize keeps the top speeds.
- That an acknowledged report survives crashes, power loss and disk faults, and that simultaneous
  reports, changes and closings each count once.
- The limit on idempotency keys, and that reports with no key are taken after it.
- That the server goes on serving when strangers register more databases than fit in its memory.
- That signing in finds the right caller, and that no reply, including a list, shows one customer
  anything of another's databases. How long a reply takes isn't compared.

On a four-core machine, a batch of 1,000 intervals took 18 to 24 ms. With a different load in every
second, the longest replay (128 days with the time before `from`, or 11 million intervals) took 4 to
10 s of the 30 s that a request has, and the server peaked at 110 MB. That replay is in a script
that the gate doesn't run. It takes five minutes and 600 MB of disk:

    stet build && stet build slow/longest_replay.stet -o tmp/longest_replay
    export PROGRAM=$PWD/tmp/main PORT=8080 URL=http://127.0.0.1:8080
    (script=$PWD/tmp/longest_replay; cd "$(mktemp -d)" && $script)
