# Notes

## Rules that must always hold
1. Every pack gets exactly one verdict.
2. A pack whose reading was overloaded or incomplete never passes.
3. The coils are never rebalanced with a pack inside, even one that only queued samples show.
4. A missed test piece puts every pack since the last successful test on hold.
5. No pack passes unless a test has succeeded, none has been missed since, and the next isn't
   overdue.
6. A pack that differs from clean shrimp in the way metal would never passes, and nor does one that
   carries a test piece.
7. A pack whose signal is under the lower limit never passes.
8. By the time `poll` first fails, each pack that passed since the last successful test has been put
   on hold.
9. The gate never opens on an overloaded measurement.
10. No pack passes on a direction more than `max_turn_degrees` from the tested one, which is the one
    on which the last successful test was judged.
11. Once learning has ended, only packs that passed move the direction, and nothing moves the
    limits.
12. A canceled test never counts as a successful one.
13. Canceling moves no deadline.
14. A pack that was inside too long never passes, and changes nothing that's learned.
15. No pack passes within three packs after an unreadable test pack.

## Other rules
- A new product needs a new driver.
- The packs that are learned from don't pass. A pack with a flawed reading isn't learned from.
- Each upper limit is, by default, twice the most that a clean pack showed. A pack at a limit
  passes.
- A pack is weak if its two swings added together, times `limit_percent` / 100, are less than the
  least such sum among the packs that set the limits. That only turns `pass` or `held` into
  `unreadable(weak)`, so a deaf head still misses a test piece. It may reject hard-frozen packs.
  While the limits are being learned, no pack is weak. One silent pack among those that set the
  limits leaves the lower one catching nothing, and the owner has let that stand.
- `max_turn_degrees` is from 0 to 10. With 0, the default, the driver doesn't follow the shrimp.
- Otherwise the packs that pass are counted in groups of `packs_per_group`. A full group's direction
  is found as in learning, from that group alone, and is the driver's from the next pack on, test
  packs included.
- Any hold drops a partly filled group, and leaves the direction where it is. A balance keeps the
  group, and so does a test that gives no hold, even a canceled one.
- If a group's direction is past the bound, the driver's goes only that far, on that side, and is
  free to come back. Directions 180 degrees apart are the same, and a turn is measured the short way
  round. One of just 90 degrees counts as upward. Angles are right to 0.01 degree.
- `product_turned` is given when a group's direction is more than half of `max_turn_degrees` from
  the tested one, at most once between two successful tests. It follows the verdict that filled the
  group and any `test_due` for that pack, and comes before any other event, even if the head
  restarts or a test has been begun. It gives no hold and moves no deadline.
- The caller can ask for the direction, whatever the setting, once learning has ended. It's in
  degrees as the simulator measures them, from 0 up to but not including 180.
- A reading is also incomplete if it has fewer than `min_samples`, if one component never moves, if
  samples were lost just before or after it, or if the eyes lost sight of the pack.
- A pack with more than `max_samples` is only `too_long` if it isn't unbalanced, overloaded or
  incomplete. It's never `metal` or `weak`.
- A pack is still inside if the eyes lose sight of it without counting it out. So a balance waits
  for it, and a test begins after it, even if only queued samples show it. A hand that trips the
  eyes counts as such a pack: it stalls a balance, and just before `begin_test` it makes the test
  begin one pack late, which ends in a hold.
- The gate is closed during a balance, and stays closed after a failed one. A pack that gets in
  anyway is `unreadable(unbalanced)`.
- A balance starts when the empty aperture reads over 2,048 counts, and ends within 256. One that
  takes 10,000 samples is reported once, and carries on. It doesn't call for a new test.
- Drift is only measured between packs. So the third pack in a row that's judged overloaded, test
  packs included, also asks for a balance. The count starts again after any other verdict, and when
  a balance ends.
- A balance treats a measurement with a flagged or clipped sample as out of tolerance, so a lasting
  overload ends in `balance_failed`. Samples from while the trims are settling don't count.
- Tests are scheduled by packs, and not by the clock. A caller may begin one early. Once one
  is overdue, the packs since the last successful one go on hold, as they do for a missed piece.
- A test piece that's overloaded, incomplete, unbalanced or too long is neither missed nor found.
  The test has to be repeated, and its deadline stays where it was. So a run that ends on spoiled or
  canceled tests gives no hold, even past the deadline, unless the head restarts.
- Each missed piece gives its own hold, so holds can overlap. A later successful test releases none.
- Test packs count toward the schedule, but only an ordinary pack brings `test_due` or the hold for
  an overdue test. So if a spoiled test runs past the deadline, the hold comes with the next
  ordinary pack.
- If a spoiled or canceled test took the due pack, `test_due` comes once, with the next ordinary
  pack, unless a hold or a successful test comes first, or that pack is overdue.
- A pack that takes a test pack's place is judged as that piece.
- A test can be canceled until its third pack has had its verdict. Packs that enter after the
  cancel are ordinary ones. Those that had entered are still judged as its pieces, even if they're
  inside or polling is behind, so one that's missed gives its hold.
- A pack that's out of the eyes' sight at a cancel has only entered if the driver had already seen
  it, and the same goes for a hand that tripped them. Either way it's `unreadable`. If only unread
  samples show it, it's an ordinary pack, so the packs after it can pass.
- A canceled test gives neither `test_succeeded` nor `test_spoiled`, and its pieces count toward no
  other test. The next can be begun at once, even before they've had their verdicts.
- Canceling takes back no hold, and repeats no notice.
- A cancel is refused once the head has restarted, and otherwise if no test is under way.
- If the head's counters go backward, the driver closes the gate, and every poll fails from then on,
  once each event that was owed has been given. No test can be begun either. A counter that drops
  and recovers goes unseen if no status or burst shows it.
- A status or a burst is false if it shows the pack count risen by more than one, and by more than
  the clock, since the newest report that's been read. A burst's clock is that of its last sample.
  A false one counts as a restart, and a pack that only it shows gets no verdict.
- When the head restarts, each pack that it had reported and that has no verdict yet is
  `unreadable`, including one that's still inside, which a new driver may then reject again. The
  caller has to divert any that the head never reported.
- After those verdicts and their events comes one hold for `restarted`, from the pack after the last
  successful test to the last with a verdict. There's none if there's no such pack, if no test has
  succeeded, or if a hold has been given since.
- The driver saves nothing. A new one balances, learns and tests afresh, and its holds begin with
  its own first pack. It only looks at the samples from before its start for a pack that's still
  inside, which its first balance waits for.
