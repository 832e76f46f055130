# Notes

## Rules that must always hold
1. Every pack gets exactly one verdict.
2. A pack never passes if its reading was overloaded or incomplete, or its signal is under the lower
   limit. Nor does one that was inside too long, and that one changes nothing that's learned.
3. A pack that differs from clean shrimp in the way metal would never passes. Nor does one that
   carries a test piece, or comes within three packs after an unreadable test pack.
4. The coils are never rebalanced with a pack inside, even one that only queued samples show. The
   gate never opens on an overloaded measurement.
5. No pack passes unless a test has succeeded, none has been missed since, and the next isn't
   overdue. A canceled test never counts as a successful one, and canceling moves no deadline.
6. A missed test piece puts every pack since the last successful test on hold. By the time `poll`
   first fails, each pack that passed since that test has been put on hold too.
7. No pack passes on a direction more than `max_turn_degrees` from the tested one, which is the one
   on which the last successful test was judged.
8. Once learning has ended, only packs that passed move the direction, and nothing moves the limits.

## Other rules
These are the ones that neither SPEC.md nor README.md gives.

### Verdicts
- A pack that's just at a limit passes.
- A pack is weak if its two swings added together, times `limit_percent` / 100, are less than the
  least such sum among the packs that set the limits. That only turns `pass` or `held` into
  `unreadable(weak)`, so no pack is weak during learning, and a deaf head still misses a test piece.
- A pack is still inside if the eyes lose sight of it without counting it out. So a balance waits
  for it, and a test begins after it.

### Balancing
- A balance starts when the empty aperture reads over 2,048 counts, and ends within 256. One that
  takes 10,000 samples is reported once, and carries on. A balance doesn't call for a new test.
- Drift is only measured between packs, which is why overloaded packs start a balance too. Test
  packs count among the three. The count starts again after any other verdict, and when a balance
  ends.
- A measurement with a flagged or clipped sample is out of tolerance, so a lasting overload ends in
  `balance_failed`. Samples from while the trims are settling don't count.

### Tests and holds
- Test packs count toward the schedule, even a spoiled or canceled test's. But only an ordinary pack
  brings `test_due`, or the hold for an overdue test.
- `test_due` comes at most once between two successful tests, with the first ordinary pack that's
  due. It doesn't come if a hold or a successful test comes first, or if that pack is overdue.
- Each missed piece gives its own hold, so holds can overlap. Neither a later successful test nor a
  cancel takes one back.
- A test can be canceled until its third pack has had its verdict. It then gives neither
  `test_succeeded` nor `test_spoiled`. The next can be begun before its packs have had their
  verdicts.
- A pack or a hand that's out of the eyes' sight at a cancel is only judged as a piece if the driver
  had already seen it. Either way it's `unreadable`.

### Following
- A full group's direction is found as in learning, from that group alone. Test packs are judged on
  it too.
- Any hold drops a partly filled group, and leaves the direction where it is.
- If a group's direction is past the bound, the driver's goes only that far, on that side, and is
  free to come back. Directions 180 degrees apart are the same, and a turn is measured the short way
  round. One of just 90 degrees counts as upward. Angles are right to 0.01 degree.
- `product_turned` goes by the group's direction, and not the driver's. It comes even if a test has
  been begun. It gives no hold and moves no deadline.

### Restarts and new drivers
- A rise in the pack count is measured from the newest report that's been read. A burst's clock is
  that of its last sample.
- A pack that's still inside at a restart is rejected, and a new driver may then reject it again.
- A restart gives no hold if no test has succeeded, or if a hold has been given since the last one.
- A new driver only looks at the samples from before its start for a pack that's still inside, which
  its first balance waits for.
