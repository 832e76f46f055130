# metalcheck

This Stet package drives a metal detector for packs of frozen shrimp. It balances the detector's
coils, learns the shrimp's signal from clean packs, gives each pack a verdict, and checks itself
against test pieces on a schedule. A simulated belt and detector head come with it.

Wet, salty shrimp give a signal ten times that of a small fragment, but it keeps to one direction in
the plane of the signal's two components. The driver learns that direction, and rejects a pack whose
signal swings too far across it, or is far too strong or far too weak. Read [Limits](#limits) before
you rely on it.

## Checking packs

This program is examples/basic.stet. It learns from 50 clean packs, runs a test, and then checks
three packs, of which the second has metal in it.

```stet
import metalcheck { Driver, Settings }
import metalcheck/head { Head }
import metalcheck/simulator { Line, Pack, ferrous, non_ferrous, stainless }

fn main() {
  var line = Line.new(seed: 1)
  var driver = with Head = edit line { Driver.start(Settings { min_samples: 150 }) }

  for _ in 0..50 { line.feed() }  // Clean packs to learn from.
  run(edit driver, edit line)

  _ = with Head = edit line { driver.begin_test() }
  for metal in [ferrous, non_ferrous, stainless] { line.feed(Pack { metal }) }
  for pack in [Pack {}, Pack { metal: stainless }, Pack {}] { line.feed(pack) }
  run(edit driver, edit line)
}

fn run(edit driver: Driver, edit line: Line) {
  while not line.is_empty() {
    line.run(20)
    with Head = edit line {
      while driver.poll() is some(event) {
        match event {
          :verdict(pack, :pass) => Console.print("pack {pack} passes")
          :verdict(pack, why) => Console.print("divert pack {pack}: {why}")
          :hold(hold) => Console.print("HOLD packs {hold.first_pack} to {hold.last_pack}")
          :notice(notice) => Console.print("{notice}")
        }
      }
    }
  }
}
```

Run it from this folder:

    stet run examples/basic.stet

Its output ends with these lines:

    test_succeeded
    pack 54 passes
    divert pack 55: metal
    pack 56 passes

`stet run examples/shift.stet` shows a longer shift, with a fragment, drift, a stalled computer, a
missed test piece, shrimp that warm and a canceled test.

To use the package in your own project, run `stet add PATH plant/metalcheck` there, where PATH is
this folder. The imports above then begin with `plant/`. To drive a real device, provide the `Head`
port of head.stet in place of the simulator's `Line`. The head reports in *statuses*, which give its
state now, and in *bursts*, which are runs of queued samples. Its photo *eyes* count the packs.

### Calls

| Call | What it does |
|-|-|
| `Driver.start(settings)` | Takes over the head, and closes its gate. Polling then balances the coils, and learns from the first readable packs, which have to be clean. |
| `poll()` | Returns the next verdict, hold or notice, or none. It never waits. Call it until it returns none, often enough that the head's queue doesn't fill. It fails with `HeadRestarted` once the head has restarted and nothing more is owed. |
| `begin_test()` | Says that the next three packs to enter carry the ferrous, non-ferrous and stainless pieces, in that order, and returns the first one's number. It fails with `still_learning`, `test_under_way` or `head_restarted`, whichever is the first to apply. |
| `cancel_test()` | Says that no more of the test's pieces will be put through. It gives no event, and never waits. It fails with `head_restarted`, or else with `no_test` if none is under way. A refusal leaves any test as it was. |
| `rebalance()` | Asks for a balance, during which the gate is closed. Drift starts one without this call, and so do three overloaded packs in a row. |
| `last_good_test()` | Returns the last pack of the last successful test. Until there's one, it's the last pack to leave before this driver started, so don't use it to release an earlier driver's packs. |
| `is_trusted()` | Says whether a test is *in force*, as it is from its success until the next hold. No pack passes while this is false. |
| `packs_judged()` | Returns the latest pack to get a verdict. Until there's one, it's the last pack to leave before this driver started. |
| `direction_degrees()` | Returns the direction on which the next pack will be judged, or none until learning has ended. It's measured as the simulator's angles are, from 0 up to but not including 180. |

### Settings

| Setting | Default | What it means |
|-|-|-|
| `min_samples` | It has none. | A whole pack gives at least this many samples, at the belt's speed. |
| `max_samples` | 10,000 | A pack with more is taken to have stopped in the aperture. Set it a little above what the longest pack gives at the belt's slowest speed, such as 400 for the simulator's packs of 200. If it's below `min_samples`, no pack is readable. |
| `learning.packs_per_group` | 25 | One group of this many packs gives the direction, and a second gives the limits. |
| `learning.limit_percent` | 200 | Each upper limit is this percentage of the most that a pack of the second group showed. The lower limit is as many times smaller than the least. It can't be under 100. |
| `learning.max_turn_degrees` | 0 | The direction may follow the shrimp this far from where it was last tested, up to 10. With 0, it stays as it was learned. |
| `schedule.packs_between_tests` | 6,000 | A test is due this many packs after the last successful one. |
| `schedule.grace_packs` | 600 | This many more packs may pass before the test is overdue. |

For example, `Settings { min_samples: 150, learning: Learning { max_turn_degrees: 2 } }` follows the
shrimp for up to 2 degrees.

### Verdicts

Every pack gets one verdict. Divert each pack that doesn't get `pass`.

| Verdict | What it means |
|-|-|
| `pass` | The pack showed no metal, and a test is in force. |
| `metal` | Its signal went over an upper limit. |
| `reference` | It was taken to be clean and learned from, so it hasn't been checked. |
| `held` | It would have passed, but no test is in force, the next is overdue, or it's one of the three packs after an unreadable test pack. |
| `unreadable(unbalanced)` | It got past the gate while the coils weren't balanced. |
| `unreadable(overloaded)` | A sample was clipped, or the amplifier saturated. |
| `unreadable(incomplete)` | It had fewer than `min_samples`, samples were lost during it or just before or after it, the eyes lost sight of it, or one component never moved. |
| `unreadable(too_long)` | It had more than `max_samples`. If the belt stops with a pack inside, the coils' drift is read as that pack's signal. |
| `unreadable(weak)` | It showed no metal, but its signal was under the lower limit, so the head may be deaf. |
| `test_piece(piece, finding)` | It was one of a test's three packs. The finding is `found`, `missed` or `unreadable(flaw)`. |

A pack with several flaws gets the first in this table. One that's unbalanced, overloaded,
incomplete or too long is never `metal`, and isn't learned from. As a test pack, it's neither found
nor missed.

### Holds and notices

A hold names every pack since the last successful test, and none of those may ship on the verdict
that it was given. Its reason is `missed(piece)`, `overdue` or `restarted`. After a hold, no pack
passes until a test succeeds. **So keep the packs after `last_good_test()` in the plant, and end
each run with a successful test.**

| Notice | What it means |
|-|-|
| `balanced` | The coils are balanced, and the gate is open. |
| `balance_failed` | The gate stays closed. Clear the cause, and call `rebalance()`. |
| `balance_slow` | The balance is still trying. A pack or the gate may be stuck, or no samples are coming. |
| `learned` | Learning has ended. Begin a test, since packs are held until one succeeds. |
| `test_due` | Begin a test before the packs of grace run out. |
| `test_succeeded` | All three pieces were found. |
| `test_spoiled` | No piece was missed, but one was unreadable. Repeat the test. |
| `product_turned` | The shrimp have turned over halfway to `max_turn_degrees`. Begin a test soon. |

## Running a line

### Testing

Poll until none, call `begin_test()`, and put the three pieces through on packs that would pass
without them. You may begin a test early. A pack that takes a test pack's place is judged as that
piece.

An unreadable test pack may have been a false count by the eyes, which makes each later piece come
one pack late. So the three packs after it can't pass, even if that test is canceled. This gives no
hold, and the last successful test stays in force.

If a test was begun by mistake, or a piece has been mislaid, call `cancel_test()` before a clean
pack enters in a piece's place, and take the remaining pieces off the belt. Packs that enter after
that are ordinary ones, and pass under the last successful test if it's still in force. A pack
that's inside, or has left but hasn't been polled, is still judged as its piece, and gives a hold if
that's missed. A canceled test vouches for nothing, and doesn't put off the next. That can be begun
at once, and needs all three pieces again.

### Following shrimp that warm

The direction turns as the shrimp warm. If `max_turn_degrees` is over 0, each `packs_per_group`
packs that pass give a new direction, which applies from the next pack on. The limits never move.
Since the turn may be toward stainless steel, the driver goes no further than that bound from the
direction on which the last successful test was judged.

### Changing product

A new product needs a new driver. The driver saves nothing, so a new one balances, learns and tests
afresh, and its holds and tests never cover an earlier driver's packs.

1. End the old product with a successful test. If you can't, hold the packs after the old driver's
   `last_good_test()` yourself, as you should whenever a driver ends early.
2. Let the belt run empty, and poll until none. **A pack that leaves between the old driver's last
   poll and the new one's start gets no verdict from either.**
3. Call `Driver.start`. If the new driver's `packs_judged()` is higher than the old one's, divert
   the packs in between.
4. Feed clean packs of the new product until `learned`, and then run a test.

### If the head restarts

The driver closes the gate, rejects the packs that it still owes a verdict, and holds those since
the last successful test. Then `poll` fails. Poll until it does, divert any packs that the head
never reported, and start a new driver.

## Limits

The figures here come from simulated heads, and not from a real one.

**Some metal can pass.**
- Metal near the shrimp's angle is hard to see. A fragment as strong as the stainless piece usually
  passes at 10 degrees from the shrimp, and at just their angle, so does one ten times as strong.
- A dip in gain that's over by the next test goes unseen, unless it takes a pack under the lower
  limit. Metal can pass meanwhile, and no hold follows. That limit can't catch a slight loss of
  gain, or help with a product whose signal is no more than noise. It may reject hard-frozen packs.
- A head that goes deaf partway through a pack can pass it, even with ten times a test piece's
  metal.
- A signal that freezes partway through a pack can pass too. So the head has to drop stale samples
  rather than repeat them.
- If the belt stops and the pack stays within `max_samples`, it's judged and learned from like any
  other, drift and all.

**Learning takes its packs on trust.**
- A small fragment in a pack that sets the limits widens them, and the first test may still succeed.
- If the head hears only noise from even one of those packs, the lower limit catches nothing for as
  long as that driver runs, and nothing says so.
- A sudden turn, at which no pack passes, isn't followed. It takes a test, to vouch for the packs
  that passed before it, and then a new driver.

**A test can vouch for too much.**
- Any reject for metal counts as a piece found. So a test can succeed on shrimp that have turned,
  with no pieces at all, and the wrong piece can vouch for a head that would miss the right one.
- A test checks the direction at its own time. Packs between two tests may have been judged up to
  the bound away from the first one's direction. If the shrimp turned back meanwhile, that can be
  twice the bound from the second one's, so a loss of sensitivity can go without a hold.
- A run that ends on spoiled or canceled tests gives no hold, even past the deadline, unless the
  head restarts. `is_trusted()` stays true until an ordinary pack is overdue.

**A test piece can be taken for shrimp.**
- A piece that's still on the belt at a cancel is judged as an ordinary pack. A head that misses it
  gives no hold, and may pass it.
- A piece that's out of the eyes' sight at a cancel, and that only unread samples show, is an
  ordinary `unreadable` pack. The packs after it can pass.
- A piece that a false count has made late is only `held` if the head misses it. Later packs pass
  again, so it takes the repeated test to show that the head is weak.
- Only a false count on one of the test's own three packs is allowed for. A further one, among the
  late pieces, can push a piece past the packs that are held.

**The eyes and the counters can mislead the driver.**
- A hand in the eyes is taken for a pack that's still inside. A balance waits for it behind the
  closed gate, and gives `balance_slow`. A test begins one pack late, even if it's canceled and
  begun again, which ends in a needless hold. To clear it, put a pack through from past the gate,
  which is counted out and rejected. Or start a new driver. If the old one hadn't read the hand's
  samples, the new one waits for it too, and it takes another.
- The number that `begin_test()` returns is one too low if a pack has entered since the last poll,
  and the eyes have lost sight of it. The test still begins after that pack, and the verdicts name
  each piece.
- The driver can't know of a pack that no status showed, and whose samples were all lost. A trim can
  be written with it inside, and a test that's begun meanwhile takes it for the ferrous piece, and
  is spoiled. Samples are also lost to the driver if they're still queued at a restart, if an
  earlier driver read them, or if they're taken between the last read of `Driver.start` and its
  clearing of the queue.
- A pack that leaves between two drivers gets no verdict.
- A pack count that rises by more than one, and by more than the clock, is taken as a restart. A
  smaller false jump, or one with a wild clock too, can't be told from lost samples. Each number
  that it skips gets an `unreadable` verdict, and counts toward the schedule.
- A restart goes unseen if the counters catch up again before any status or burst shows them behind.
  The packs in between get no verdicts, and there's no hold.

**A balance depends on the head.**
- If a restart opens the gate between a balance's last status and its writes, a trim can be written
  with a pack inside.
- At the largest step and the most crosstalk that head.stet allows, under 1 balance in 1,000 fails
  though the imbalance is within reach. Calling `rebalance()` cleared each of those that were seen.

## What's proved

These hold whatever the head returns, and for packs, bursts and schedules of any size. A pack has
been *seen* once the driver has read a status or a burst showing that it entered.

- **One verdict.** Verdicts come in the order of the packs' numbers, with none skipped or repeated.
  Unless the head restarts, none comes before it has counted the pack out. When `poll` returns none,
  each pack that had been counted out when that call asked the head has had its verdict.
- **The right verdict.** Until the head restarts, each is exactly the one that core/rules.stet gives
  for what the head returned. So a readable test pack is `missed` just when it's within the upper
  limits. A readable ordinary pack passes just when it's within those and the lower one, a test is
  in force, the next isn't overdue, and none of the three packs before it was an unreadable test
  pack. The limits never move once they're learned. The vectorized loop gives the same answer as a
  plain one.
- **Packs that never pass.** A pack doesn't pass if:
  - one of its samples was flagged as overloaded, or was at an end of the converter's range
  - it had too few samples, or some were lost during it, or just before or after it
  - it had more than `max_samples`. Such a pack is always unreadable, so it isn't learned from, and
    moves neither the direction nor the limits
  - it's one of the three after an unreadable test pack, even a canceled test's
  - a status showed it inside before the first of its samples that came
  - a balance had written trims and hadn't yet succeeded
  - two of its samples are further apart, across the product's direction, than the limit
  - its swings in the two components add up to less than the lower limit.
- **Balancing.** A trim is written only when the head has just said that its gate is closed and its
  aperture is empty, and each pack that's been seen has had its verdict. By then, each sample that
  was queued between the driver's start and a status that showed the gate closed has been read. If a
  pack gets in anyway, no later sample ends the balance until that pack has had its
  verdict. The gate opens only with the notice `balanced`, and never on a measurement with an
  overloaded or clipped sample.
- **Holds.** A hold covers every pack since the last successful test. One comes straight after each
  missed test piece. While a test is in force, one also comes straight after the first ordinary pack
  past the deadline, or as the last event after a restart, if any pack has followed that test.
  Nothing else gives a hold. By the time `poll` fails, each pack that passed has been followed by a
  successful test, or put on hold.
- **Tests.** `begin_test` reads a status, and names the pack after the last one seen. The test is on
  that pack and the next two, or on the next three if that pack's first sample to come is from
  before the status. Just those are judged as pieces, less any that a cancel frees, and a pack
  that's judged so never passes. No pack passes before a test has found all three, between a hold
  and the next such test, or past the deadline.
- **Canceling.** A cancel is refused just when no test is under way or the head has restarted, and
  then leaves any test as it was. Otherwise it reads a status, and the test's packs that haven't
  been seen become ordinary ones. A canceled test never succeeds, and none of its pieces counts
  toward another. The call moves no deadline, drops no hold, and leaves the direction, the tested
  direction and the group as they were.
- **Following.** No pack passes on a direction more than `max_turn_degrees` from the one on which
  the latest test to give `test_succeeded` was judged. Once learning has ended, only a pack that
  passes moves the direction or adds to a group, and none does with a bound of 0. The hold for a
  missed piece or an overdue test empties the group, and no other rejected pack, test or balance
  changes it. `product_turned` comes once at most between two successful tests. It follows a `pass`,
  with nothing between them but `test_due`, even if the head restarts.
- **Restarts.** The head is taken to have restarted if a status has a lower clock or pack count than
  an earlier call had read, or if a burst's pack count is at odds with a status already read for a
  pack that has no verdict yet. The driver then closes the gate and never opens it, and the packs
  that were seen but not judged are `unreadable`. `poll` fails just when all of those have had their
  verdicts, and any hold has been given.
- **False counts.** A status or a burst that raises the pack count by more than one, and by more
  than the clock, is a restart too, and adds no pack to those that get a verdict.

The proofs stop at these places.

- **The head** has to notice each pack, flag each overload, give fresh samples, keep packs out with
  a closed gate, and return from its calls. The proofs only cover a pack that's been seen.
- **The caller** has to keep polling, divert the packs, act on holds, put the right pieces through,
  and leave the head to the driver.
- **The learned figures** are applied as proved, but no proof shows that they're good ones. The
  bound on a turn is proved against a table of tangents, which is only tested.
- **A panic** isn't ruled out. Overflows and indexes that the compiler couldn't prove safe are
  checked at run time, and a call that fails such a check gives no verdict.

## What's only tested

- Learning finds the shrimp's direction. It sets the upper limits from the worst clean pack, and the
  lower one from the weakest.
- The direction does follow the shrimp. It's found from just a full group's own samples, and stops
  no more than 0.01 degree short of the bound, on the right side. `product_turned` comes at half of
  the bound, and `direction_degrees` is right. Drawn runs are compared with a model.
- Metal is found and clean shrimp pass. That's only tested on the simulator, whose figures are made
  up. In a simulated shift of 96,000 packs, the driver found all 960 fragments and rejected no clean
  pack.
- A balance converges, even on a slow bus. It follows drift, doesn't take a pack for drift, and says
  when it's slow. Three overloaded packs in a row start one, and a lasting overload makes it fail. A
  new driver finds a pack that only the samples from before its start show.
- The driver keeps the line going. A poll reads all that's queued, a sound head isn't taken to have
  restarted, a test can be begun, and one that finds its three pieces gives `test_succeeded`.
- A burst from before the queue was last found empty counts as a restart.
- A hold has the right reason when that's `missed` or `overdue`. The notices `learned`, `test_due`
  and `test_spoiled` come when they should, even after a spoiled or canceled test. Generated shifts
  are compared with a model.

## Speed

A sample costs two integer multiplications, a subtraction and six comparisons, and no samples are
kept. examples/bench.stet puts eight hours of them (28.8 million, in 96,000 packs) through the
driver in about 22 ms, or 0.8 ns a sample, on one core. While following, a sample costs three more
integer multiplications and five additions, and the same run takes about 34 ms, or 1.2 ns a sample.
Those are the medians of 60 runs, which ranged from 14 to 33 ms and from 23 to 44 ms.

## Working on it

The public calls are in metalcheck.stet. driver/judging.stet gives a pack its verdict, and
driver/promises.stet spells out what `poll` promises. The modules that they use are in core/, and
the tests are in tests/, by topic. NOTES.md has the rules that a change has to keep. These commands
check one:

    stet prove --thorough
    stet test --thorough --scripts
