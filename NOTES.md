# Notes

## Open questions
- **Is a test that nobody runs a "missed" test piece?** Taken as yes. Once a test is overdue, the
  packs since the last successful one go on hold, as they do when a piece isn't detected.
- **Are tests scheduled by packs or by the clock?** By packs, which limits the size of a hold. A
  caller that wants hourly tests too can begin one at any time.
- **Is a test piece with an overloaded or incomplete reading missed?** Taken as neither missed nor
  found. The test has to be repeated, and its deadline stays where it was.

## Rules that must always hold
1. Every pack gets exactly one verdict.
2. A pack whose reading was overloaded or incomplete never passes.
3. The coils are never rebalanced with a pack inside.
4. A missed test piece puts every pack since the last successful test on hold.
5. No pack passes unless a test has succeeded, none has been missed since, and the next isn't
   overdue.
6. A pack that differs from clean shrimp in the way metal would never passes, and nor does one that
   carries a test piece.
