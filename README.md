# Database Burst Credits

An HTTP service that tracks the credits that small databases earn while idle and spend while busy.
Hosts report load, and are told when to throttle. Customers see their balances, their charges, when
their credits will run out, and how the same workload would have fared on every size.

## How credits work
Each database has a processor balance and a disk balance. Processor speed is in millicores, and disk
speed in operations per second. A **credit** is one unit of speed for one second.

- Running below the size's **baseline** earns the difference. That repays any overdraft, and then
  builds **savings**, up to a **cap**.
- Running above it spends the difference, first from one-time **starter** credits and then from
  savings. Nothing is served above the size's **peak**.
- When the credits are gone, the database is throttled to its baseline. With **overdraft** on, it
  borrows instead. What isn't earned back by the end of the next UTC day becomes a **charge**.

NOTES.md has the finer rules, and the choices that the brief left open.

## Run it
    stet build
    HOST_TOKENS=rack1:[REDACTED] tmp/main

`HOST_TOKENS` is a comma-separated list of `name:token` pairs for the provider's hosts. `HOST`,
`PORT` and `DATA` default to 127.0.0.1, 8080 and data/. Then, in another shell with GNU `date`:

    api=127.0.0.1:8080
    field() { sed "s/.*\"$1\":\"\([^\"]*\)\".*/\1/"; }
    ago() { date -u -d "$1 ago" +%FT%H:00:00Z; }

    token=$(curl -s $api/join --json '{"name":"ann","password":"a long password"}' | field token)
    ann="Authorization: Bearer $token"
    id=$(curl -s $api/databases -H "$ann" --json '{"name":"shop","size":"nano"}' | field id)

    curl $api/host/databases/$id/reports -H 'Authorization: Bearer [REDACTED]' --json '
      {"intervals":[{"start":"'$(ago '2 days')'","end":"'$(ago '1 hour')'","cpu":150,"disk":40}]}'

    curl $api/databases/$id/forecast -H "$ann"
    curl $api/databases/$id/replay -H "$ann"

The host is told to throttle the processor to 100 millicores, and the replay recommends `micro`.

## Routes
Times are RFC 3339, in whole seconds. Lists take `limit` (up to 200) and `from`, which is the last
page's `next`. An error is `{"error": code, "message": text}`.

| For customers | |
|-|-|
| `POST /join`, `/login`, `/logout` | The first two take `name` and `password`, and return a bearer `token` |
| `GET /sizes` | Sizes and prices. It needs no token |
| `POST /databases` | Registers one, with `name`, `size` and optionally `overdraft` |
| `GET /databases`, `/databases/:id` | Balances, as of `reported_until` |
| `PATCH /databases/:id` | Changes any of `name`, `size` and `overdraft` |
| `DELETE /databases/:id` | Closes it |
| `GET /databases/:id/charges` | Charges, newest first |
| `GET /databases/:id/forecast` | When credits run out at the latest load, at the last 24 hours' average, and at the peak |
| `GET /databases/:id/replay` | The outcome on each size, and a `recommended` one. It takes `days` (30, up to 90), `overdraft` (the database's setting) and `allowed_slow_seconds` (0) |

| For hosts | |
|-|-|
| `POST /host/databases/:id/reports` | Takes 1 to 1,000 consecutive `intervals`, each with `start`, `end`, and the steady `cpu` and `disk` load that the database asked for. Returns the throttle advice |
| `GET /host/databases`, `/host/databases/:id` | The same advice, with `reported_until` |
| `GET /host/databases/:id/charges` | Charges, for the provider's billing |

The advice for `cpu` and for `disk` has the `limit` to enforce now, and `throttle`, which says
whether that's below the peak. Between reports, a host drops to `baseline` once `credits` are spent,
unless `overdraft` is true. At the latest load, that will be at `throttle_at`.

A report has to start at or before `reported_until`, or it gets 409 `gap`. Sending time again is
harmless if the load is the same, and gets 409 `overlap` if it isn't. A batch is saved whole or not
at all.

## What's proved
These hold for every input, unless a total overflows 64 bits, which fails the request.
- Savings never pass their cap.
- Earnings repay an overdraft, oldest first, before they build savings. No credit is made up, and
  earnings are lost only at the cap.
- A database is served its baseline, or all that it asks for if that's less. The limit that's worked
  out for a host is never below the baseline, and is exactly what the balance would serve.
- Cutting a steady interval in two, anywhere up to the next midnight, change of plan or closing,
  leaves the same balances and the same charge. The loop that takes a longer report from one of
  those events to the next is only tested.
- A balance borrows only while its overdraft is on. Borrowed credits are charged once, and not
  before the second midnight, unless the database closes.
- At a steady load up to the peak, credits last exactly as many seconds as the forecast works out.
  Finding the average load and turning the seconds into a time are only tested.
- The size that's picked is the cheapest in the long run of those that keep up. Working out each
  size's outcome and cost is only tested.

## What's checked on every change
A customer changes only their own databases. Only a host moves a balance. A charge is never changed,
and the listed charges add up to the totals.

## What's only tested
- The terms and prices that each plan gives, and when a change of plan applies.
  Balances and charges are compared with a
  second-by-second model, and each replay with a real run on that size.
- That an acknowledged report survives crashes, power loss and disk faults, and that a repeated or
  simultaneous one counts once.
- That no route shows one customer's data to another, or lets a customer report load.

On a four-core machine, a batch of 1,000 intervals took 16 ms. With a different load in every second,
a replay of 90 days (7.8 million intervals) took 4 s, and the server peaked at 116 MB.
