# Notes

## Open questions
SPEC.md is a brief, so these were decided here. Each changes what a customer pays or gets.

- **How long is there to earn an overdraft back?** Until the end of the next UTC day, so every
  borrowed credit gets at least 24 hours. The oldest debt is repaid first.
- **Does an overdraft have a limit?** No. With it on, a database is held only to its size's peak.
- **Is a reported load what was used, or what was asked for?** What was asked for. Otherwise the
  history of a throttled database would hide its need for a larger size.
- **What are the sizes and prices?** Made up, in src/sizes.stet.

## Rules that must always hold
1. However my host splits a steady interval into reports, my balances and charges are the same.
2. What I earn repays my overdraft before it builds savings.
3. My savings never pass their cap.
4. My database is never throttled below its baseline.
5. I'm charged only for credits that I chose to borrow and didn't earn back in time, and only once.
6. A report that was acknowledged is never lost, and one that's sent again is never counted twice.
7. No other customer can see or change my databases, and only a host can report their load.
