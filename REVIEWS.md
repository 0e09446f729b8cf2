# Reviews

## 2027-01-07, after top speeds (552f00b)
**No bug found.** Four gaps are listed below for the owner.

### What was tried
All on the built server, except that the clock was moved in scenes that aren't committed.
- 600 databases with random plans, budgets, top speeds, closings, and late or overlapping reports.
  In over 13,000 comparisons, the view, charges, host's advice, forecast and replay all matched a
  separate model.
- Odd numbers, names, times, queries, ids and cursors, each limit's edge, another customer's ids,
  and repeated idempotency keys. Of 10,010 databases registered at once, just those that fit were
  kept.
- Three callers racing to report for each database, through 15 kills. Nothing was lost or counted
  twice.
- Data that the last build without budgets wrote, and going back to that build, which refuses to
  start. A second server on the same data, a linked data folder, and files cut short or replaced.
- 90 days with a different load in every second. Its replay took 4 s. With 24 at once, over half got
  429, 503 or 504, and reports were still answered within 20 ms.

### For the owner to decide
1. **Should a change that was made on a fast clock go on waiting once the clock is put right?** With
   the server's clock an hour fast, a new nano's customer turned the overdraft off, and the clock was
   then corrected. The host was told `overdraft` false and `can_borrow` 0, but an hour of `cpu` 1,000
   still borrowed, and was charged 6 cents. So it was after setting `cpu_top_speed` 100, and after
   closing. Rules 8 and 14 thus hold only by the server's clock. Sending a change again would mend
   it, but nothing shows that it's waiting. A closing can't be mended: `{"overdraft": false}` then
   gets 409 `closed`.
2. **Should a top speed be able to change the recommended size?** Two nanos had the same 60 days of
   reports: a load of 20, with 3,000 seconds of `disk` 1,000 after 10 days and after 50. With no top
   speed, the replay has nano slowed for 600 seconds, and recommends `micro`. With `disk_top_speed`
   200, it has nano never slowed, and recommends `nano`. The replay starts from the real balances, as
   NOTES.md says, and those have one-time starter credits that the top speed saved. So that customer
   is told that nano keeps up at full speed, though it would for only one job.
3. **Should splitting matter when the clock has been set back?** README.md names this gap. Two nanos
   with an overdraft ran two hours of `cpu` 1,000, and only one had been reported. The clock went
   back an hour, and both overdrafts were turned off. Once both were fully reported, that one owed
   4,680,900 credits, and the other 1,440,900.
4. **Should the server start on a journal that has been cut short?** After a kill, with half of the
   journal removed, it started without 28 days of acknowledged reports and 5,424 cents of charges.
   The store logs only that it removed 105 torn bytes. The host's next report gets 409 `gap`, so it
   can send those again if it still has them. After a clean stop, the same damage is refused. This is
   the store's way of starting.

NOTES.md's open question was tried too. With `cpu_top_speed` 50, a nano's `limit` is 100, and that
load spends nothing.
