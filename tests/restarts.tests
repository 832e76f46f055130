// A head that restarts: how the driver notices, and the verdicts and the hold that it then gives.

import metalcheck { Event, HeadRestarted }
import metalcheck/head { Head }
import metalcheck/simulator { Line }
import ./helpers/events { found, hold, unread, verdicts, without_verdicts }
import ./helpers/plant { Plant, clean, test_packs }
import ./helpers/rig { Change, Rig, ScriptedHead, clean_pack, due_after, metal_pack }

// Counters that go backward.

test "a head that restarts stops the driver for good, so that no number gets a second verdict" {
  var plant = Plant.balanced()
  plant.line = Line.new(2)
  expect plant.poll() fails HeadRestarted {}
  expect plant.line.is_gate_closed()

  // By now the new clock has overtaken the old one.
  plant.line.run(10_000)
  expect plant.poll() fails HeadRestarted {}
}

type Counter = clock | packs

fn shift(edit head: ScriptedHead, counter: Counter, change: Int) {
  match counter {
    :clock => head.clock += change
    :packs => head.packs_out += change
  }
}

// The driver has to reject the packs up to the last that it saw, hold those that have followed a
// test that's in force, and then stay stopped, even once both counters are past where they were.
fn expect_stopped(edit rig: Rig, last_pack: Size = 5, is_on_hold: Bool = false) {
  for pack in rig.driver.packs_judged() + 1..=last_pack {
    expect rig.poll_once() == :verdict(pack, :unreadable(:incomplete))
    expect rig.head.is_gate_closed
  }

  if last_pack > 5 and not is_on_hold { expect rig.poll_once() == hold(6, last_pack, :restarted) }

  for _ in 0..5 {
    expect rig.poll_once() fails HeadRestarted {}
    expect rig.head.is_gate_closed
    rig.head.queue_pack(clean_pack())
  }
}

test "either counter going back by one stops the driver, though the other goes on" {
  var rig = Rig.tested()
  (back, forward) = each((Counter.clock, Counter.packs), (Counter.packs, Counter.clock))
  shift(edit rig.head, back, -1)
  shift(edit rig.head, forward, each(0, 1, 1000))

  // A thousand packs in no time at all are false, so they're owed no verdicts.
  expect_stopped(edit rig, last_pack: if rig.head.packs_out == 6 { 6 } else { 5 })
}

test "a counter that's only behind in a burst stops the driver" {
  var rig = Rig.tested()
  counter = each(Counter.all)
  shift(edit rig.head, counter, -1)
  rig.head.queue_silence()
  shift(edit rig.head, counter, 1)
  expect_stopped(edit rig)
}

test "a pack counter that goes back stops a driver that still owes verdicts" {
  var rig = Rig.tested()
  rig.head.clock += 1000
  rig.head.packs_out += 3
  expect rig.poll_once() == :verdict(6, :unreadable(:incomplete))

  // Pack 7 has left unread, and mustn't get the pass of a pack that takes its number.
  rig.head.packs_out = 6
  rig.head.queue_silence()
  rig.head.queue_pack(clean_pack())
  expect_stopped(edit rig, last_pack: 8)
}

test "a clock that goes back while samples are being lost stops the driver" {
  var rig = Rig.tested()
  rig.head.clock += 1000
  expect rig.poll() == []
  rig.head.clock -= 1
  expect_stopped(edit rig)
}

test "a burst's count of packs can't be taken back by a later status" {
  var rig = Rig.tested()
  rig.head.clock += 1000
  rig.head.packs_out += 3
  rig.head.queue_silence()

  // The status is read before the burst, so only the second poll can tell that it's behind.
  rig.head.packs_out -= 1
  expect rig.poll_once() == :verdict(6, :unreadable(:incomplete))
  expect_stopped(edit rig, last_pack: 8)
}

test "a status's count of packs can't be taken back by a later burst" {
  var rig = Rig.tested()
  rig.head.clock += 1000
  rig.head.packs_out += 2
  expect rig.poll_once() == :verdict(6, :unreadable(:incomplete))

  // By the next status, the counter is back at 7.
  rig.head.packs_out = 6
  rig.head.queue_silence()
  rig.head.queue_pack(clean_pack())
  expect_stopped(edit rig, last_pack: 7)
}

test "a later burst can't take back the count of any status that's still owed its verdicts" {
  var rig = Rig.tested()
  for pack in [6, 7] {
    rig.head.clock += 1000
    rig.head.packs_out += 2
    expect rig.poll_once() == :verdict(pack, :unreadable(:incomplete))
  }

  // Packs 8 and 9 have left unread, and two others take their numbers.
  rig.head.packs_out = 7
  rig.head.queue_silence()
  for _ in 0..2 { rig.head.queue_pack(clean_pack()) }
  expect_stopped(edit rig, last_pack: 9)
}

test "a status that's behind an older burst stops the driver, though the next has recovered" {
  var rig = Rig.tested()
  rig.head.queue_pack(clean_pack())
  rig.head.changes.push_back(Change { clock: 1, packs_out: -1 })
  rig.head.changes.push_back(Change { clock: 300, packs_out: 1 })
  expect_stopped(edit rig, last_pack: 6)
}

test "a clock that goes back among samples that were lost stops the driver, though it recovers" {
  var rig = Rig.tested()
  rig.head.clock += 1000
  expect rig.poll() == []
  rig.head.clock -= each(1, 1000)
  rig.head.queue_silence()
  rig.head.clock += 1000
  expect_stopped(edit rig)
}

test "a test isn't begun on a counter that has gone back, since its pieces could then pass" {
  var rig = Rig.tested()
  shift(edit rig.head, each(Counter.all), -3)
  expect rig.begin_test() fails :head_restarted
  expect rig.head.is_gate_closed
  for counter in Counter.all { shift(edit rig.head, counter, 3) }
  expect rig.begin_test() fails :head_restarted
  expect_stopped(edit rig)
}

test "a counter that's only behind just before or after a trim's write stops the driver" {
  var rig = Rig.tested()
  rig.driver.rebalance()
  (statuses, trims_written) = (each(1, 2), rig.head.trims_written)
  rig.head.change_after(statuses, each(Change { clock: -1 }, Change { packs_out: -1 }))
  expect rig.poll_once() fails HeadRestarted {}
  expect (rig.head.trims_written == trims_written) == (statuses == 1)
  expect_stopped(edit rig)
}

type FewPacks = Int where 0 <= it <= 3
data Stretch { packs: FewPacks, ends_in_burst: Bool, is_polled: Bool }

test "the driver stops just if two of the reports that it read show the packs going down" (
  stretches: [Stretch; 6],
) {
  var rig = Rig.tested(), has_stopped = false
  drop_at = each(0..6)
  for at, stretch in stretches {
    rig.head.clock += 1000
    rig.head.packs_out += if at == drop_at { -stretch.packs } else { stretch.packs }
    if stretch.ends_in_burst { rig.head.queue_silence() }
    if stretch.is_polled {
      _ = rig.poll_once() catch _ {}
    }
  }

  _ = rig.poll() catch _ { has_stopped = true }
  counts = rig.head.reports.sorted_by(seen => seen.clock).map(seen => seen.aperture.packs_out)
  expect has_stopped == not counts.is_sorted()

  // An old burst that's two packs ahead of a newer status is false, and its packs get no verdicts.
  var clock = 0, packs_out = 0
  for seen in rig.head.reports {
    if seen.aperture.packs_out - packs_out > max(seen.clock - clock, 1) { break }
    (clock, packs_out) = (max(clock, seen.clock), max(packs_out, seen.aperture.packs_out))
  }

  expect rig.driver.packs_judged() == packs_out
}

// A pack count that rises further than it could have.

test "one wild pack count is a restart, and gives no verdict" {
  var plant = Plant.with_defaults()
  expect plant.send(List.filled(10, clean)) == verdicts(54, 63, :pass)
  event = with Head = edit plant.line {
    var wild = Head.status()
    wild.aperture.packs_out = 4_294_967_295
    Head.status.answer_next(wild)
    plant.driver.poll()
  }

  expect event == hold(54, 63, :restarted)
  expect plant.line.is_gate_closed()
  plant.expect_stop([])
  expect plant.driver.packs_judged() == 63
}

test "the pack count may rise by as much as the clock, or by one" {
  var rig = Rig.tested()
  (clock, packs_out) = each((5, 5), (0, 1))
  rig.head.change_after(0, Change { clock, packs_out })
  expect rig.poll() == verdicts(6, 5 + packs_out, :unreadable(:incomplete))
  rig.head.queue_silence()
  expect rig.send(clean_pack()) == [:verdict(6 + packs_out, :pass)]
}

test "a pack count that rises by more than one, and by more than the clock, is a restart" {
  var rig = Rig.tested()
  (clock, packs_out) = each((5, 6), (0, 2), (1, 2))
  rig.head.change_after(0, Change { clock, packs_out, is_occupied: each(false, true) })
  expect rig.poll_once() fails HeadRestarted {}
  expect rig.head.is_gate_closed and rig.driver.packs_judged() == 5
}

test "a burst's rise in packs is timed from the newest status to its own last sample" {
  var rig = Rig.tested()
  (rise, packs) = (each(-5, 0, 1, 4, 20), each(2, 4, 5, 20, 21, 4_294_967_290))
  status_at = rig.head.clock + 100
  (rig.head.clock, rig.head.packs_out) = (status_at + rise - 4, 5 + packs)
  rig.head.queue_burst(List.filled(4, (i16(0), i16(0))))
  (rig.head.clock, rig.head.packs_out) = (status_at, 5)
  if packs > rise {
    expect rig.poll_once() fails HeadRestarted {}
    expect rig.head.is_gate_closed and rig.driver.packs_judged() == 5
  } else {
    expect rig.poll_once() == :verdict(6, :unreadable(:incomplete))
    expect not rig.head.is_gate_closed
  }
}

test "after a false count, the packs that sound reports showed get verdicts, and then the hold" {
  var rig = Rig.tested()
  rig.head.change_after(0, Change { clock: 1000, packs_out: 2, is_occupied: true })
  expect rig.poll_once() == :verdict(6, :unreadable(:incomplete))
  rig.head.change_after(0, Change { clock: 10, packs_out: 11, is_occupied: true })
  for pack in [7, 8] {
    expect rig.poll_once() == :verdict(pack, :unreadable(:incomplete))
  }

  expect rig.poll_once() == hold(6, 8, :restarted)
  expect rig.poll_once() fails HeadRestarted {}
}

type Rise = Int where 0 <= it <= 6
type Call = poll_once | begin_test | cancel_test | rebalance
data Leap { clock: Rise, packs_out: Rise, is_occupied: Bool }

test "whichever call reads it, the first false status stops the driver, and adds no pack" (
  leaps: [Leap; 4],
  calls: [Call; 6],
  quiet_statuses: Rise,
) {
  var rig = Rig.tested(), has_stopped = false
  var newest = rig.head.reports.last() else panic("the test has been read")
  rig.head.reports.clear()
  for _ in 0..quiet_statuses { rig.head.changes.push_back(Change {}) }
  for at, leap in leaps {
    // The gate may be closed, so only the last one lets a pack in.
    is_occupied = leap.is_occupied and at == leaps.size - 1
    rig.head.changes.push_back(Change { clock: leap.clock, packs_out: leap.packs_out, is_occupied })
  }

  for call in calls {
    match call {
      :poll_once => _ = rig.poll_once() catch _ {}
      :begin_test => _ = rig.begin_test() catch _ {}
      :cancel_test => rig.cancel_test() catch _ {}
      :rebalance => rig.driver.rebalance()
    }
  }

  _ = rig.poll() catch _ { has_stopped = true }
  for report in rig.head.reports {
    packs = report.aperture.packs_out - newest.aperture.packs_out
    if packs > 1 and packs > report.clock - newest.clock {
      expect has_stopped and rig.head.is_gate_closed
      expect rig.driver.packs_judged() == newest.aperture.packs_out
      return
    }

    newest = report
  }

  expect not has_stopped
}

// What the driver still gives before polling fails.

test "a hold that's owed when the head restarts is still given" {
  var rig = Rig.tested()
  expect rig.begin_test() == 6
  rig.head.queue_pack(clean_pack())
  expect rig.poll_once() == :verdict(6, :test_piece(:ferrous, :missed))
  rig.head = ScriptedHead {}
  expect rig.poll_once() == hold(6, 6, :missed(:ferrous))
  expect_stopped(edit rig, last_pack: 6, is_on_hold: true)
}

test "a pack that's inside when the head restarts still gets its verdict" {
  var rig = Rig.tested()
  rig.head.is_occupied = true
  rig.head.queue_burst(each(clean_pack(), metal_pack()))
  expect rig.poll() == []
  rig.head = ScriptedHead {}
  expect rig.poll_once() == :verdict(6, :unreadable(:incomplete))
  expect rig.head.is_gate_closed
  expect_stopped(edit rig, last_pack: 6)
}

test "a test that a restart cuts short is spoiled, and doesn't succeed" {
  var rig = Rig.tested()
  expect rig.begin_test() == 6
  expect rig.send(metal_pack(), 2).last() == found(7, :non_ferrous)
  rig.head.is_occupied = true
  rig.head.queue_burst(metal_pack())
  expect rig.poll() == []
  rig.head = ScriptedHead {}
  expect rig.poll_once() == unread(8, :stainless)
  expect rig.poll_once() == :notice(:test_spoiled)
  expect_stopped(edit rig, last_pack: 8)
  expect rig.driver.last_good_test() == 5
}

test "a restart holds every pack since the last successful test, after the verdict that's owed" {
  var plant = Plant.with_defaults()
  expect plant.send(List.filled(100, clean)) == verdicts(54, 153, :pass)
  plant.send_halfway()
  plant.line = Line.new(2)
  plant.expect_stop([:verdict(154, :unreadable(:incomplete)), hold(54, 154, :restarted)])
  expect not plant.driver.is_trusted() and plant.driver.last_good_test() == 53
}

test "a restart straight after a successful test gives no hold" {
  var plant = Plant.with_defaults()
  plant.line = Line.new(2)
  plant.expect_stop([])
}

test "a restart after a missed piece gives no second hold" {
  var plant = Plant.with_defaults()
  expect plant.send([clean]) == [:verdict(54, :pass)]
  expect plant.run_test([test_packs[0], test_packs[1], clean]).last()
    == hold(54, 57, :missed(:stainless))
  expect plant.send([clean]) == [:verdict(58, :held)]
  plant.line = Line.new(2)
  plant.expect_stop([])
}

test "a restart gives no second hold if a verdict that's owed finds the test overdue" {
  var plant = Plant.tested()
  expect plant.send(List.filled(12, clean)).last() == :verdict(25, :pass)
  plant.send_halfway()
  plant.line = Line.new(2)
  plant.expect_stop([:verdict(26, :unreadable(:incomplete)), hold(14, 26, :overdue)])
}

test "a restart gives its hold though a spoiled test has run past the deadline" {
  var rig = Rig.tested(due_after(1, grace_packs: 0))
  expect rig.send(clean_pack()) == [:verdict(6, :pass), :notice(:test_due)]
  expect rig.begin_test() == 7
  expect without_verdicts(rig.send([], 3)) == [:notice(:test_spoiled)]
  rig.head = ScriptedHead {}
  expect rig.poll_once() == hold(6, 9, :restarted)
  expect rig.poll_once() fails HeadRestarted {}
}

// Drawn runs that end in a restart. They're judged by their events alone, as a caller would.

type Step =
  | clean
  | metal
  | unread
  | begin_test
  | cancel_test
  | good_test
  | pack_enters
  | poll_once
  | poll

fn Rig.do_step(edit self, step: Step) -> List<Event> {
  if step is :begin_test | :good_test {
    _ = @begin_test() catch :test_under_way {}
  }

  match step {
    :clean => @head.queue_pack(clean_pack())
    :metal => @head.queue_pack(metal_pack())
    :unread => @head.queue_pack([])
    :begin_test => {}
    :cancel_test => @cancel_test() catch :no_test {}
    :good_test => return @send(metal_pack(), 3)
    :pack_enters => {
      @head.is_occupied = true
      @head.queue_burst(clean_pack())
    }
    :poll_once => if @poll_once() is some(event) { return [event] }
    :poll => return @poll()
  }

  []
}

test "by the time polling fails, each pack since the last successful test is on hold" (
  steps: [Step; 12],
) {
  var rig = Rig.tested(due_after(3, grace_packs: 2)), events = List<Event>()
  for step in steps { events.append(rig.do_step(step)) }
  rig.head = ScriptedHead {}
  loop {
    event = rig.poll_once() catch HeadRestarted(_) { break }
    events.push(event else panic("a restarted head gives events until polling fails"))
  }

  var good_test = 5, last_pack = 5, is_holding = false, unheld = List<Int>()
  for at, event in events {
    match event {
      :verdict(pack, verdict) => {
        last_pack = pack
        if verdict is :pass { unheld.push(pack) }
      }
      :notice(:test_succeeded) => (good_test, is_holding, unheld) = (last_pack, false, [])
      :notice(_) => {}
      :hold(hold) => {
        expect (hold.first_pack, hold.last_pack) == (good_test + 1, last_pack)
        expect last_pack > good_test
        if hold.reason is :restarted { expect not is_holding and at == events.size - 1 }
        unheld.retain(pack => pack < hold.first_pack or pack > hold.last_pack)
        is_holding = true
      }
    }
  }

  expect unheld == []
  expect is_holding or last_pack == good_test
}
