# Reviews

## 2027-01-08, of 9d6afec

### What was tried
- From a project that added the package: README.md's example, and 3,000 drawn shifts on the
  simulator, checked against what was really in each pack. They had shrimp at any angle, touching
  packs, late polls, stalls, overloads, a stuck gate, a slow bus, drift and 93,000 cancels.
- Balancing at the most crosstalk and the largest step that head.stet allows, over the trims' range.
- Following through 0 and 180 degrees, the largest settings and pack numbers, samples next to the
  rails, and a stall of a million packs, which was caught up in under a second.
- Eyes that lose sight of a pack around `begin_test` and a balance, and each gap listed below.

Only the eyes showed a bug. Both cases use the rig of tests/rig.tests.

### Bug 1: a test can begin on a pack that's out of sight, and a missed piece then passes
Pack 8 enters after the last poll, and the eyes have lost sight of it when the test is begun.

```stet
var rig = Rig.tested()
_ = rig.send(clean_pack(), 2)            // Packs 6 and 7 pass.
rig.head.is_occupied = true
rig.head.queue_burst(clean_pack())       // Pack 8 enters.
rig.head.is_occupied = false
rig.head.queue_silence()                 // It's out of sight, and not counted out.
first = rig.begin_test()
rig.head.end_pack()
_ = rig.poll()
_ = rig.send(swinging_pack(1000, 1000), 2)  // The ferrous and non-ferrous pieces, on 9 and 10.
_ = rig.send(clean_pack())                  // The stainless piece, on 11, which the head misses.
```

- **Right answer:** `first` is 9, pack 11 is `test_piece(stainless, missed)`, and 6 to 11 go on
  hold. README.md says that the test is on "the next three packs to enter", and NOTES.md that a test
  begins after a pack that's out of sight. Its exception for a pack that the driver hasn't yet seen
  is only for a cancel. One poll just before `begin_test` gives this answer.
- **What it did:** `first` is 8. Pack 8 is `test_piece(ferrous, unreadable(incomplete))`, 9 and 10
  are found as the non-ferrous and stainless pieces, and `test_spoiled` follows. **Pack 11 passes
  with its piece in it, and there's no hold.** That breaks rules 4 and 6 of NOTES.md.

### Bug 2: trims are written with a pack inside, if it goes out of sight during one poll
This needs a pack to get in just ahead of the gate, and be lost from sight, between two statuses of
the same poll. So it's much less likely than bug 1, except on a slow bus.

```stet
var rig = Rig.tested()
rig.driver.rebalance()
rig.head.is_occupied = true
rig.head.queue_burst(clean_pack())
rig.head.is_occupied = false
rig.head.queue_burst([(0, 0)])
rig.head.clock -= 5                              // These five samples are taken
rig.head.change_after(1, Change { clock: 5 })    // just after the poll's first status.
_ = rig.poll()
```

- **Right answer:** no trim is written until pack 6 has been counted out. SPEC.md says that the
  coils are never rebalanced with a pack inside, and NOTES.md that a balance waits for one that's
  out of sight. The head had queued the burst that shows it.
- **What it did:** that poll wrote both trims. Once counted out, the pack was
  `unreadable(unbalanced)`, so nothing passed wrongly.

### Known gaps that could hurt a user, for the owner to decide
README.md or NOTES.md names each of these. They're on the simulator, with the default settings,
unless they say otherwise.

1. **A test can succeed on shrimp alone.** Three packs with no pieces, of shrimp that had turned 2
   degrees, gave `test_succeeded`. A head at 0.3 of its gain misses the stainless piece, but found
   it on shrimp turned 6 degrees, and so vouched for 19 packs that had passed with metal in them.
2. **A head that goes deaf partway through a pack passes it.** With the gain cut to 0 after 100 of
   200 samples, 19 of 20 packs passed with 5,000 counts of ferrous metal at the back, which is ten
   times the test piece. The next test succeeded, so none was held.
3. **One silent pack while learning lets a deaf head pass anything.** After a silent pack 41, three
   packs with bolts passed at a gain of 0. The head recovered, and the next test succeeded. NOTES.md
   says that the owner has let this stand.
4. **The blind spot is wider than small metal at just the shrimp's angle.** Metal as strong as the
   stainless piece passed in 18 of 20 packs at 10 degrees from the shrimp, and in none at 15. At
   their angle, metal ten times as strong passed in all 20. Rule 6 of NOTES.md makes no exception.
5. **Shrimp that turn and come back hide a loss of sensitivity.** With a bound of 10, a test
   succeeded at 60 degrees. At 50, the stainless piece passed in 3 of 20 packs. Back at 60, the next
   test succeeded, with no hold. The only warning was `product_turned`.
6. **A piece that's still on the belt at a cancel can ship.** At 0.7 of the gain, a stainless piece
   of 250 counts passed as an ordinary pack, with no hold.
7. **A run that ends on spoiled tests gives no hold.** On the rig, two of them ran four packs past
   the deadline, and `is_trusted()` was still true.
8. **After a hand in the eyes, the next test is one pack late, even if it's canceled and begun
   again.** On the rig, three sound pieces and a clean pack then gave a needless hold.
9. **One false status with a wild clock too makes up packs.** On the rig, a jump of 65,000 packs and
   4 billion samples gave 65,000 verdicts, `test_due` and a hold for `overdue`, although the very
   next status showed the true counts.
