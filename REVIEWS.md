# Reviews

## 2027-01-07, a second look (9cdc99f)
**No bug found.** Three more gaps are listed below for the owner. The four in the earlier review are
still open.

### What was tried
Mostly what the earlier review left out. All on the built server, except for the last item, which
was in scenes that aren't committed.
- Data from the first build (85d0cb5) and from the last without top speeds (692121b), after a stop
  and after a kill, with waiting changes and closings. In 3,200 comparisons, before and after more
  reports, each answer was the old build's, apart from the new fields. Going back is refused.
- 128 replays while 1.5 million intervals arrived, in 32 MB. Each counted just the load up to its
  `until`. One more got 503. Paging through charges while more arrived skipped and repeated none.
- The longest replay there can be: 98 days with its week before, and a different load in every
  second, saved by a copy that allowed older reports. It took 5 to 6 s. One of 90 days took 6 to 9 s,
  alone or beside 200 reports a second. That's near the library's limit of 10 s of processor time.
- 2,999 reports at once from a host whose clock was 25 s fast. All were accepted, and others were
  answered at once. In 256 MB, over half got 503.
- A customer named after a host, with the same idempotency keys. Logging out, similar names, a flood
  of sign-ups, odd `PATCH` bodies, leap seconds, a closing before the first report, the largest
  batch with indentation, and README.md's example.
- A flipped bit in a table's file, which gets 500, and a missing file, which stops the start.
- Three years in one report, with a budget and a top speed, which charged just the budget's credits
  each month. A full disk, which refuses changes and closings, as the owner has settled.

A host may use only 100,000 idempotency keys a day, and then its reports with new keys get 429.
That's the store's limit, and 70 databases that report each minute would reach it. Reports need no
key, but README.md doesn't say to leave it out.

### For the owner to decide
Each of these follows NOTES.md or README.md as written.
1. **Should a replay recommend a size that its budget throttles?** A nano with the overdraft on and
   `cpu_budget_cents` 220 ran `cpu` 120 from 1 November to 7 January, with no change of plan. It was
   really slowed for 124,800 seconds at the end of December, and its forecast has that again on
   31 January. The default replay, from 8 December, has nano slowed for 0 seconds, and recommends it
   as `cheapest_that_keeps_up`. With `days=60` it has the 124,800, and recommends `micro`. The count
   of the month's charges starts again at `from`, so the default replay seldom holds a whole
   calendar month, and its share of the budget leaves out what's still owed.
2. **Should the recommended size depend on the time of day?** A nano with no overdraft ran `cpu`
   1,000 for the first hour of each of 61 days, and 60 otherwise. That averages 99.2, and it was never
   slowed after its first day. Reported up to a midnight, the default replay recommends `nano`. Up to
   01:00, it recommends `micro`, at twice the price, though nano is slowed for 0 seconds. By the next
   midnight it's `nano` again. That replay holds 31 jobs in 30 days and an hour, which makes a
   `shortfall` of 1,080,000. With `days=1`, the same happens at an average of 90.
3. **Should there be a way to correct a wrong report?** A host reported 89 days of `cpu` 1,000 for a
   new nano with an overdraft, as it might with the wrong id. The customer was charged 28,504 cents.
   Sending the true load then gets 409 `overlap`, and no route takes back a report or a charge. The
   provider can refund it elsewhere, but the balances, the month's budget and replays stay wrong.

## 2027-01-07, after top speeds (552f00b)
**No bug found.** Four gaps are listed below for the owner.

### What was tried
All on the built server, except that the clock was moved in scenes that aren't committed.
- 600 databases with random plans, budgets, top speeds, closings, and late or overlapping reports.
  In over 13,000 comparisons, the view, charges, host's advice, forecast and replay all matched a
  separate model.
- Odd numbers, names, times, queries, ids and cursors, each limit's edge, another customer's ids,
  and repeated idempotency keys. Of 10,010 databases registered at once, just those that fit were
  kept.
- Three callers racing to report for each database, through 15 kills. Nothing was lost or counted
  twice.
- Data that the last build without budgets wrote, and going back to that build, which refuses to
  start. A second server on the same data, a linked data folder, and files cut short or replaced.
- 90 days with a different load in every second. Its replay took 4 s. With 24 at once, over half got
  429, 503 or 504, and reports were still answered within 20 ms.

### For the owner to decide
1. **Should a change that was made on a fast clock go on waiting once the clock is put right?** With
   the server's clock an hour fast, a new nano's customer turned the overdraft off, and the clock was
   then corrected. The host was told `overdraft` false and `can_borrow` 0, but an hour of `cpu` 1,000
   still borrowed, and was charged 6 cents. So it was after setting `cpu_top_speed` 100, and after
   closing. Rules 8 and 14 thus hold only by the server's clock. Sending a change again would mend
   it, but nothing shows that it's waiting. A closing can't be mended: `{"overdraft": false}` then
   gets 409 `closed`.
2. **Should a top speed be able to change the recommended size?** Two nanos had the same 60 days of
   reports: a load of 20, with 3,000 seconds of `disk` 1,000 after 10 days and after 50. With no top
   speed, the replay has nano slowed for 600 seconds, and recommends `micro`. With `disk_top_speed`
   200, it has nano never slowed, and recommends `nano`. The replay starts from the real balances, as
   NOTES.md says, and those have one-time starter credits that the top speed saved. So that customer
   is told that nano keeps up at full speed, though it would for only one job.
3. **Should splitting matter when the clock has been set back?** README.md names this gap. Two nanos
   with an overdraft ran two hours of `cpu` 1,000, and only one had been reported. The clock went
   back an hour, and both overdrafts were turned off. Once both were fully reported, that one owed
   4,680,900 credits, and the other 1,440,900.
4. **Should the server start on a journal that has been cut short?** After a kill, with half of the
   journal removed, it started without 28 days of acknowledged reports and 5,424 cents of charges.
   The store logs only that it removed 105 torn bytes. The host's next report gets 409 `gap`, so it
   can send those again if it still has them. After a clean stop, the same damage is refused. This is
   the store's way of starting.

NOTES.md's open question was tried too. With `cpu_top_speed` 50, a nano's `limit` is 100, and that
load spends nothing.
