# Reviews

## 2027-01-08, of 9d6afec

### What was tried
- From a project that added the package: README.md's example, and 3,000 drawn shifts on the
  simulator, checked against what was really in each pack. They had shrimp at any angle, touching
  packs, late polls, stalls, overloads, a stuck gate, a slow bus, drift and 93,000 cancels.
- Balancing at the most crosstalk and the largest step that head.stet allows, over the trims' range.
- Following through 0 and 180 degrees, the largest settings and pack numbers, samples next to the
  rails, and a stall of a million packs, which was caught up in under a second.
- Eyes that lose sight of a pack around `begin_test` and a balance, and each gap listed below.

Only the eyes showed a bug. Both cases use the rig of tests/rig.tests.

### Bug 1: a test can begin on a pack that's out of sight, and a missed piece then passes
Pack 8 enters after the last poll, and the eyes have lost sight of it when the test is begun.

```stet
var rig = Rig.tested()
_ = rig.send(clean_pack(), 2)            // Packs 6 and 7 pass.
rig.head.is_occupied = true
rig.head.queue_burst(clean_pack())       // Pack 8 enters.
rig.head.is_occupied = false
rig.head.queue_silence()                 // It's out of sight, and not counted out.
first = rig.begin_test()
rig.head.end_pack()
_ = rig.poll()
_ = rig.send(swinging_pack(1000, 1000), 2)  // The ferrous and non-ferrous pieces, on 9 and 10.
_ = rig.send(clean_pack())                  // The stainless piece, on 11, which the head misses.
```

- **Right answer:** `first` is 9, pack 11 is `test_piece(stainless, missed)`, and 6 to 11 go on
  hold. README.md says that the test is on "the next three packs to enter", and NOTES.md that a test
  begins after a pack that's out of sight. Its exception for a pack that the driver hasn't yet seen
  is only for a cancel. One poll just before `begin_test` gives this answer.
- **What it did:** `first` is 8. Pack 8 is `test_piece(ferrous, unreadable(incomplete))`, 9 and 10
  are found as the non-ferrous and stainless pieces, and `test_spoiled` follows. **Pack 11 passes
  with its piece in it, and there's no hold.** That breaks rules 4 and 6 of NOTES.md.

### Bug 2: trims are written with a pack inside, if it goes out of sight during one poll
This needs a pack to get in just ahead of the gate, and be lost from sight, between two statuses of
the same poll. So it's much less likely than bug 1, except on a slow bus.

```stet
var rig = Rig.tested()
rig.driver.rebalance()
rig.head.is_occupied = true
rig.head.queue_burst(clean_pack())
rig.head.is_occupied = false
rig.head.queue_burst([(0, 0)])
rig.head.clock -= 5                              // These five samples are taken
rig.head.change_after(1, Change { clock: 5 })    // just after the poll's first status.
_ = rig.poll()
```

- **Right answer:** no trim is written until pack 6 has been counted out. SPEC.md says that the
  coils are never rebalanced with a pack inside, and NOTES.md that a balance waits for one that's
  out of sight. The head had queued the burst that shows it.
- **What it did:** that poll wrote both trims. Once counted out, the pack was
  `unreadable(unbalanced)`, so nothing passed wrongly.

### Known gaps that could hurt a user, for the owner to decide
README.md or NOTES.md names each of these. They're on the simulator, with the default settings,
unless they say otherwise.

1. **A test can succeed on shrimp alone.** Three packs with no pieces, of shrimp that had turned 2
   degrees, gave `test_succeeded`. A head at 0.3 of its gain misses the stainless piece, but found
   it on shrimp turned 6 degrees, and so vouched for 19 packs that had passed with metal in them.
2. **A head that goes deaf partway through a pack passes it.** With the gain cut to 0 after 100 of
   200 samples, 19 of 20 packs passed with 5,000 counts of ferrous metal at the back, which is ten
   times the test piece. The next test succeeded, so none was held.
3. **One silent pack while learning lets a deaf head pass anything.** After a silent pack 41, three
   packs with bolts passed at a gain of 0. The head recovered, and the next test succeeded. NOTES.md
   says that the owner has let this stand.
4. **The blind spot is wider than small metal at just the shrimp's angle.** Metal as strong as the
   stainless piece passed in 18 of 20 packs at 10 degrees from the shrimp, and in none at 15. At
   their angle, metal ten times as strong passed in all 20. Rule 6 of NOTES.md makes no exception.
5. **Shrimp that turn and come back hide a loss of sensitivity.** With a bound of 10, a test
   succeeded at 60 degrees. At 50, the stainless piece passed in 3 of 20 packs. Back at 60, the next
   test succeeded, with no hold. The only warning was `product_turned`.
6. **A piece that's still on the belt at a cancel can ship.** At 0.7 of the gain, a stainless piece
   of 250 counts passed as an ordinary pack, with no hold.
7. **A run that ends on spoiled tests gives no hold.** On the rig, two of them ran four packs past
   the deadline, and `is_trusted()` was still true.
8. **After a hand in the eyes, the next test is one pack late, even if it's canceled and begun
   again.** On the rig, three sound pieces and a clean pack then gave a needless hold.
9. **One false status with a wild clock too makes up packs.** On the rig, a jump of 65,000 packs and
   4 billion samples gave 65,000 verdicts, `test_due` and a hold for `overdue`, although the very
   next status showed the true counts.

## 2027-01-08, of 0df2665

The code is as it was for the review above, so its two bugs and nine gaps still stand.

### What was tried
- A second head, written from head.stet alone, in 40,000 drawn shifts with tests, cancels, stalls,
  overloads and drift. It had a gate that's slow to close, an uneven bus, bursts down to one sample,
  and a queue that may drop its oldest samples. In 22,700 shifts it restarted at a drawn call of the
  port. No flawed pack passed, no hold was missing, and no sound head was stopped.
- Balancing with noise, trims whose steps differ, and crosstalk of either sign.
- The simulator on 500 seeds, with and without following. It found all 100,000 stainless pieces, and
  rejected 44 of a million clean packs.
- A belt that stops with a pack inside, and the documented gaps that the review above didn't list.

Only the stopped belt showed a bug. The listings use the rig of tests/rig.tests. The simulator's
belt can't stop, so the figures for it come from a wrapper that holds the signal halfway through a
pack, and adds noise and an even drift. That drift is under the 256 counts that a balance may leave.

### Bug 3: one pack that stops in the aperture tilts the direction, though no shrimp have turned
In both cases every pack before the metal is clean and at the same angle, and the head is sound.

**While learning, with the default settings, metal then passes with no warning.**

```stet
// The belt stands still, while both components drift by 24 counts.
creep: List<Sample> = List.filled_by(30_000, at => (i16(at / 1200), i16(at / 1200)))
var rig = Rig.balanced(Settings { min_samples: 4 })
_ = rig.send(clean_pack() + creep)
_ = rig.send(clean_pack(), 49)
_ = rig.begin_test()
_ = rig.send(swinging_pack(1000, 1000), 3)
events = rig.send(clean_pack() + [(80, 0)])  // Pack 54 has metal in it.
```

- **Right answer:** the direction is 90 degrees and pack 54 is `metal`, as they are without `creep`.
  SPEC.md says that the driver learns the product's direction from clean packs, and rule 6 of
  NOTES.md that such a pack never passes. README.md asks only that those packs be clean.
- **What it did:** pack 1 is `reference`, the direction is 88.2, the test succeeds, and **pack 54
  passes.** It swings 90 counts across the shrimp, where the limit should be 40.
- **On the simulator,** pack 11 stopped for 12 minutes, with 250 counts of drift at 110 degrees. The
  test succeeded on 30 of 50 seeds. On those, 2,995 of 3,000 stainless fragments of 450 counts
  passed, and so did 441 of 3,000 as strong as the test piece. With no stop, none did. After a stop
  of 20 minutes, the test failed on every seed.

**While following, every clean pack is then rejected as metal, until there's a new driver.**

```stet
var rig = Rig.balanced(Settings { min_samples: 4, learning: Learning { max_turn_degrees: 2 } })
_ = rig.send(clean_pack(), 50)
_ = rig.begin_test()
_ = rig.send(metal_pack(), 3)
_ = rig.send(clean_pack() + creep)  // Pack 54 stops, and passes.
_ = rig.send(clean_pack(), 24)      // These fill its group.
events = rig.send(clean_pack(), 1000)
```

- **Right answer:** the direction stays at 90 and all 1,000 pass, as they do with a bound of 0.
  README.md warns of this outcome only for shrimp that really turn.
- **What it did:** it gave `product_turned`, the direction is 88.2, and **all 1,000 are `metal`.**
  The test that the notice asks for succeeds even with no pieces, and clean packs are still `metal`.
- **On the simulator,** a pack stopped for 30 minutes, with 200 counts of drift at 30 degrees. On 25
  of 50 seeds none of 1,000 clean packs passed after that group, and on 13 more under 100 did. The
  same stop with the aperture empty did no such harm.

### More known gaps that could hurt a user, for the owner to decide
10. **A dip in gain that's over by the next test passes metal.** At half of the gain, 7 of 50 seeds
    passed 95 of their 140 stainless pieces. The gain came back, and the test succeeded.
11. **The wrong piece vouches for a weak head.** With the gain still at half, a proper test caught 5
    of those 7. With the ferrous piece in the stainless one's place, all 7 succeeded.
12. **A small fragment while learning can get past the first test.** With 300 counts of stainless in
    pack 41, the test succeeded, and then 59 of 100 stainless pieces passed.
13. **One false count during a test lets a missed piece pass.** On the rig, the eyes counted a pack
    that wasn't there, just after `begin_test`. The test was spoiled, and the missed stainless piece
    passed as an ordinary pack, with no hold. That's bug 1's outcome, with no pack out of sight.
14. **A pack that leaves between two drivers gets no verdict from either.** One with ferrous metal
    left in the 20 samples between the old driver's last poll and the new one's start. The new one's
    `last_good_test()` is that pack. A change of product takes such a handover.
15. **A restart goes unseen if the counters catch up while samples are lost.** On the rig, the head
    restarted after pack 7, and seven more went through. They got no verdicts, and the next pack
    passed as number 8, with no hold and no new test.
16. **A signal that freezes passes.** On the rig, 4 live samples and 200 repeats gave `pass`.

No document names these two, and neither seems a bug:
- If a restart opens the gate between a balance's status and its writes, a trim can be written with
  a pack inside. That happened in 84 of the 22,700 restarts, and no driver could prevent it.
- At head.stet's very limits, with steps of 128 counts and opposed crosstalk of a half, 127 of
  200,000 imbalances within reach gave `balance_failed`. Retrying cleared each of them.
