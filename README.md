# metalcheck

A metal detector driver for packs of frozen shrimp, as a Stet package. It balances the coils, learns
the shrimp's signal from clean packs, gives each pack a verdict, and checks itself against scheduled
test pieces. A simulated belt and detector head come with it.

Wet, salty shrimp give a signal ten times that of a small fragment, but it keeps to one direction in
the plane of the two signal components. The driver learns that direction, and flags a pack whose
signal swings too far across it, or is far too strong. It also rejects a pack whose signal is far
too weak, since the head may have gone deaf. The direction turns as the shrimp warm, and the driver
can be set to follow it.

## Using it

Add it with `stet add PATH plant/metalcheck`. In your project, the imports below then begin with
`plant/`. This is examples/basic.stet:

```stet
import metalcheck { Driver, Settings }
import metalcheck/head { Head }
import metalcheck/simulator { Line, Pack, ferrous, non_ferrous, stainless }

fn main() {
  var line = Line.new(seed: 1)
  var driver = with Head = edit line { Driver.start(Settings { min_samples: 150 }) }

  for _ in 0..50 { line.feed() }  // Clean packs to learn from.
  run(edit driver, edit line)

  _ = with Head = edit line { driver.begin_test() }
  for metal in [ferrous, non_ferrous, stainless] { line.feed(Pack { metal }) }
  for pack in [Pack {}, Pack { metal: stainless }, Pack {}] { line.feed(pack) }
  run(edit driver, edit line)
}

fn run(edit driver: Driver, edit line: Line) {
  while not line.is_empty() {
    line.run(20)
    with Head = edit line {
      while driver.poll() is some(event) {
        match event {
          :verdict(pack, :pass) => Console.print("pack {pack} passes")
          :verdict(pack, why) => Console.print("divert pack {pack}: {why}")
          :hold(hold) => Console.print("HOLD packs {hold.first_pack} to {hold.last_pack}")
          :notice(notice) => Console.print("{notice}")
        }
      }
    }
  }
}
```

Its output ends with:

    test_succeeded
    pack 54 passes
    divert pack 55: metal
    pack 56 passes

The demo is a shift with a fragment, drift, a stalled computer, a missed test piece, shrimp that
warm and a canceled test. The other examples are built in the same way.

    stet build examples/shift.stet -o tmp/shift && tmp/shift

| Call | What it does |
|-|-|
| `Driver.start(settings)` | Takes over the head. Polling balances the coils, and then learns from the first 50 readable packs, which have to be clean. |
| `poll()` | Returns the next verdict, hold or notice (core/events.stet), or none. It never waits. Call it until it returns none, before the head's queue fills. |
| `begin_test()` | Says that the next three packs to enter carry the ferrous, non-ferrous and stainless pieces, in that order. Call it after the notices `learned`, `test_due`, `test_spoiled` and `product_turned`, and to recover from a hold. It's refused during learning or another test, and once the head has restarted. |
| `cancel_test()` | Says that no more of the test's pieces will be put through. It gives no event, and never waits. It fails with `head_restarted` once the head has restarted, and otherwise with `no_test` if none is under way. A refusal leaves any test as it was. |
| `last_good_test()` | The last pack of the last successful test. **Keep later packs in the plant,** since they may yet be put on hold, and end each run with a test. Until there's one, it's the last pack to leave before this driver started, so don't use it to release an earlier driver's packs. |
| `direction_degrees()` | The direction on which the next pack will be judged, for the shift log. It's measured as the simulator's angles are, from 0 up to but not including 180. There's none until learning has ended. |
| `rebalance()` | Asks for a balance, as after `balance_failed`. Drift starts one without it, and so do three overloaded packs in a row. |

`Settings` has the fewest and the most samples in a whole pack, how many packs to learn from, how
wide the limits are, and the schedule. By default a test is due after 6,000 packs, and overdue 600
later. If a spoiled or canceled test takes the due pack, `test_due` comes with the next ordinary
one, unless a hold or a successful test comes first, or that pack is overdue. To drive another
device, provide the `Head` port of head.stet.

### A stopped belt

If the belt stops with a pack inside, the coils' drift is read as that pack's signal. So a pack with
more than `max_samples` is `unreadable(too_long)`. It never passes, isn't learned from and doesn't
move the direction, and as a test piece it's neither found nor missed.

The default is 10,000. Set it a little above what the longest pack gives at the belt's slowest
speed, as in `Settings { min_samples: 150, max_samples: 400 }` for the simulator's packs of 200.
**A shorter stop goes unseen:** a pack that stays within `max_samples` is judged and learned from
like any other, drift and all. If it's set below `min_samples`, no pack is readable.

### Beginning a test

`begin_test()` doesn't wait for polling to catch up, and returns the number of the test's first
pack. **That number is one too low** if a pack has entered since the last poll, and the eyes have
lost sight of it without counting it out. The test still begins after that pack, as it would have
if you had polled first. So go by the verdicts, which name each piece, or poll until none before
you call it.

### An unreadable test pack

The driver can't tell a test pack that it couldn't read from one that the eyes counted but that
wasn't there. After such a false count each piece comes one pack late, and the last is judged as
shrimp. So the three packs after any unreadable test pack can't pass, even if that test is canceled.
One that would have passed is `held`, and every other verdict stays as it is. This gives no hold,
and the last successful test stays in force.

- **It takes the repeated test to show that the head is weak.** A late piece that the head misses is
  only `held`, like a clean pack. Later packs pass again, and no hold comes until a test misses one.
- **Only a false count on one of the test's own three packs is allowed for.** A further one, among
  the late pieces, can push a piece past the packs that are held.

### Canceling a test

If a test was begun by mistake, or a piece has been mislaid, call `cancel_test()`. Packs that enter
after that are ordinary ones, and production carries on under the last successful test, if that's
still in force. A canceled test vouches for nothing. The next can be begun at once, and needs all
three pieces again, beginning with the ferrous one. The direction, the tested direction and a partly
filled group stay as they were.

- **Cancel before a clean pack enters in a piece's place.** A pack that had already entered is still
  judged as its piece, even if it's inside or hasn't been polled. If it's missed, there's a hold,
  and canceling takes back none. The exception is a piece that's out of the eyes' sight at the
  cancel, and that only unread samples show. It's an ordinary `unreadable` pack, and the packs after
  it can pass.
- **Take any pieces off the belt that haven't entered.** They'd be judged as ordinary packs, so a
  head that missed one would give no hold, and might pass it.
- **The next test isn't put off.** The packs that carried pieces count toward the schedule, and a
  `test_due` or `product_turned` that's been given isn't given again.

### Following the shrimp

Set `learning: Learning { max_turn_degrees: 2 }`, or any bound up to 10. With the default of 0, the
direction stays as it was learned.

Each `packs_per_group` packs that pass then give a new direction, which applies from the next pack
on. A hold drops a partly filled group, and the limits never move. Since the turn may be toward
stainless steel, the driver goes no further than the bound from the direction on which the last
successful test was judged. Once a group is over halfway there, the notice `product_turned` asks for
a test. It comes once at most between two successful tests, gives no hold and moves no deadline.

- **A sudden turn, at which no pack passes, isn't followed.** It takes a test, to vouch for the
  packs that passed before it, and then a new driver.
- **Test pieces have to ride on packs that would pass without them,** since any reject for metal
  counts as a piece found. So after a sudden turn, don't put them on the shrimp that turned.
- **A test checks the direction at its own time.** Packs between two tests may have been judged up
  to the bound away from the first one's. If the shrimp turned back meanwhile, that can be up to
  twice the bound from the second one's.

### What to watch for

- **A weak head.** By default, a pack is `unreadable(weak)` if it shows no metal and its signal is
  under half that of the weakest pack that set the limits. That lower limit can't catch a slight
  loss of gain, or help with a product whose signal is no more than noise. That takes test pieces.
- **A silent pack while learning.** If the head hears only noise from even one of the packs that set
  the limits, the lower limit catches nothing for as long as that driver runs, and nothing says so.
- **Stale samples.** The head has to drop stale samples rather than repeat them, since a freeze
  partway through a pack may go unseen.
- **A hand in the eyes.** It's taken for a pack that's still inside, so a balance waits behind its
  closed gate, and gives `balance_slow`. To clear that, put a pack through the aperture from past
  the gate, so that the eyes count it out. It's rejected, and the balance goes on. Or start a new
  driver, and hold the old one's packs as below.
- **A pack that leaves no trace.** One that no status showed, and whose samples were all lost, can't
  be known of. A trim can be written with it inside, and a test that's begun meanwhile takes it for
  the ferrous piece, and is spoiled. Samples are also lost to the driver if they're still queued at
  a restart, if an earlier driver read them, or if they're taken between the last read of
  `Driver.start` and its clearing of the queue.
- **A restart.** If the head restarts, `poll` closes the gate, rejects the packs that it still owes
  a verdict, holds those since the last successful test, and then fails. Poll until it does, and
  then start a new driver. **A new driver's holds and tests never cover an earlier driver's packs.**
  So if a driver ends in any other way, hold the packs after its `last_good_test()` yourself.
- **A false pack count.** One that has risen by more than one, and by more than the clock, is taken
  as a restart. A smaller false jump can't be told from lost samples, so each number that it skips
  gets an `unreadable` verdict.

## What's proved

These hold whatever the head returns, and for packs, bursts and schedules of any size. The head
reports in statuses, which give its state now, and in bursts, which are runs of queued samples. A
pack has been *seen* once the driver has read either one showing that it entered. A test is *in
force* from its success until the next hold.

- **One verdict.** Verdicts come in the order of the packs' numbers, with none skipped or repeated.
  Unless the head restarts, none comes before it has counted the pack out. When `poll` returns none,
  each pack that had been counted out when that call asked the head has had its verdict.
- **The right verdict.** Until the head restarts, each is exactly the one that core/rules.stet gives
  for what the head returned. So a readable test pack is `missed` just when it's within the upper
  limits. A readable ordinary pack passes just when it's within those and the lower one, a test is
  in force, the next isn't overdue, and none of the three packs before it was an unreadable test
  pack. The limits never move once they're learned. The vectorized loop gives the same answer as a
  plain one.
- **Packs that never pass.** A pack doesn't pass if:
  - one of its samples was flagged as overloaded, or was at an end of the converter's range
  - it had too few samples, or some were lost during it, or just before or after it
  - it had more than `max_samples`. Such a pack is always unreadable, so it isn't learned from, and
    moves neither the direction nor the limits
  - it's one of the three after an unreadable test pack, even a canceled test's
  - a status showed it inside before the first of its samples that came
  - a balance had written trims and hadn't yet succeeded
  - two of its samples are further apart, across the product's direction, than the limit
  - its swings in the two components add up to less than the lower limit.
- **Balancing.** A trim is written only when the head has just said that its gate is closed and its
  aperture is empty, and each pack that's been seen has had its verdict. By then, each sample that
  was queued between the driver's start and a status that showed the gate closed has been read. If a
  pack gets in anyway, no later sample ends the balance until that pack has had its
  verdict. The gate opens only with the notice `balanced`, and never on a measurement with an
  overloaded or clipped sample.
- **Holds.** A hold covers every pack since the last successful test. One comes straight after each
  missed test piece. While a test is in force, one also comes straight after the first ordinary pack
  past the deadline, or as the last event after a restart, if any pack has followed that test.
  Nothing else gives a hold. By the time `poll` fails, each pack that passed has been followed by a
  successful test, or put on hold.
- **Tests.** `begin_test` reads a status, and names the pack after the last one seen. The test is on
  that pack and the next two, or on the next three if that pack's first sample to come is from
  before the status. Just those are judged as pieces, less any that a cancel frees, and a pack
  that's judged so never passes. No pack passes before a test has found all three, between a hold
  and the next such test, or past the deadline.
- **Canceling.** A cancel is refused just when no test is under way or the head has restarted, and
  then leaves any test as it was. Otherwise it reads a status, and the test's packs that haven't
  been seen become ordinary ones. A canceled test never succeeds, and none of its pieces counts
  toward another. The call moves no deadline, drops no hold, and leaves the direction, the tested
  direction and the group as they were.
- **Following.** No pack passes on a direction more than `max_turn_degrees` from the one on which
  the latest test to give `test_succeeded` was judged. Once learning has ended, only a pack that
  passes moves the direction or adds to a group, and none does with a bound of 0. The hold for a
  missed piece or an overdue test empties the group, and no other rejected pack, test or balance
  changes it. `product_turned` comes once at most between two successful tests. It follows a `pass`,
  with nothing between them but `test_due`, even if the head restarts.
- **Restarts.** The head is taken to have restarted if a status has a lower clock or pack count than
  an earlier call had read, or if a burst's pack count is at odds with a status already read for a
  pack that has no verdict yet. The driver then closes the gate and never opens it, and the packs
  that were seen but not judged are `unreadable`. `poll` fails just when all of those have had their
  verdicts, and any hold has been given.
- **False counts.** A status or a burst that raises the pack count by more than one, and by more
  than the clock, is a restart too, and adds no pack to those that get a verdict.

## Where the proofs stop

- **At the head.** It's up to the head that its eyes notice each pack, that it flags each overload,
  that its samples are fresh, that a closed gate keeps packs out, and that its calls return.
- **At a pack that leaves no trace.** The proofs only cover a pack that a status or a burst shows.
- **At the caller.** It has to keep polling, divert the packs, act on holds, put the right pieces
  through, and leave the head to the driver.
- **At the learned figures.** The proofs apply the direction and the limits, but don't show that
  they're good ones. The bound on a turn is proved against a table of tangents, which is only
  tested.
- **At a panic.** Overflows and indexes that the compiler couldn't rule out are checked at run time.
  A call that fails such a check panics, and gives no verdict.

## What's only tested

- That learning finds the shrimp's direction, and sets the upper limits from the worst clean pack
  and the lower one from the weakest.
- That the direction does follow: that it's found from just a full group's own samples, and stops no
  more than 0.01 degree short of the bound, on the right side. That `product_turned` comes at half
  of the bound, and that `direction_degrees` is right. Drawn runs are compared with a model.
- That metal is found and clean shrimp pass, and only on the simulator, whose figures are made up.
  In a simulated shift of 96,000 packs, it found all 960 fragments and rejected no clean pack. Metal
  near the shrimp's angle can pass: a fragment as strong as the stainless piece usually does at 10
  degrees from them, and at just their angle, so does one ten times as strong.
- That the balance converges, follows drift, doesn't take a pack for drift, and says when it's slow.
  That three overloaded packs in a row start one, and that a lasting overload makes it fail. That
  it ends on a slow bus, and that a new driver finds a pack that only older samples show.
- That the driver keeps the line going: a poll reads all that's queued, a sound head isn't taken to
  have restarted, a test can be begun, and one that finds its three pieces succeeds and gives
  `test_succeeded`.
- That a burst from before the queue was last found empty counts as a restart.
- The reasons `missed` and `overdue` in a hold, and the notices `learned`, `test_due` and
  `test_spoiled`. That includes `test_due` after a spoiled or canceled test, and that a canceled
  test gives no `test_spoiled`. Generated shifts are compared with a model.

## Speed

A sample costs two integer multiplications, a subtraction and six comparisons, and no samples are
kept. examples/bench.stet puts eight hours of them (28.8 million, in 96,000 packs) through the
driver in about 22 ms, or 0.8 ns a sample, on one core. While following, a sample costs three more
integer multiplications and five additions, and the same run takes about 34 ms, or 1.2 ns a sample.
Those are the medians of 60 runs, which ranged from 14 to 33 ms and from 23 to 44 ms.
