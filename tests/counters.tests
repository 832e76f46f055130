import metalcheck { HeadRestarted }
import ./helpers/events { found, hold, unread }
import ./helpers/rig { Change, Rig, ScriptedHead, clean_pack, metal_pack }

type Counter = clock | packs

fn shift(edit head: ScriptedHead, counter: Counter, change: Int) {
  match counter {
    :clock => head.clock += change
    :packs => head.packs_out += change
  }
}

// The driver has to reject the packs up to the last that it saw, hold those that have followed a
// test that's in force, and then stay stopped, even once both counters are past where they were.
fn expect_stopped(edit rig: Rig, last_pack: Size = 5, is_on_hold: Bool = false) {
  for pack in rig.driver.packs_judged() + 1..=last_pack {
    expect rig.poll_once() == :verdict(pack, :unreadable(:incomplete))
    expect rig.head.is_gate_closed
  }

  if last_pack > 5 and not is_on_hold { expect rig.poll_once() == hold(6, last_pack, :restarted) }

  for _ in 0..5 {
    expect rig.poll_once() fails HeadRestarted {}
    expect rig.head.is_gate_closed
    rig.head.queue_pack(clean_pack())
  }
}

test "either counter going back by one stops the driver, though the other goes on" {
  var rig = Rig.tested()
  (back, forward) = each((Counter.clock, Counter.packs), (Counter.packs, Counter.clock))
  shift(edit rig.head, back, -1)
  shift(edit rig.head, forward, each(0, 1, 1000))

  // A thousand packs in no time at all are false, so they're owed no verdicts.
  expect_stopped(edit rig, last_pack: if rig.head.packs_out == 6 { 6 } else { 5 })
}

test "a counter that's only behind in a burst stops the driver" {
  var rig = Rig.tested()
  counter = each(Counter.all)
  shift(edit rig.head, counter, -1)
  rig.head.queue_silence()
  shift(edit rig.head, counter, 1)
  expect_stopped(edit rig)
}

test "a pack counter that goes back stops a driver that still owes verdicts" {
  var rig = Rig.tested()
  rig.head.clock += 1000
  rig.head.packs_out += 3
  expect rig.poll_once() == :verdict(6, :unreadable(:incomplete))

  // Pack 7 has left unread, and mustn't get the pass of a pack that takes its number.
  rig.head.packs_out = 6
  rig.head.queue_silence()
  rig.head.queue_pack(clean_pack())
  expect_stopped(edit rig, last_pack: 8)
}

test "a clock that goes back while samples are being lost stops the driver" {
  var rig = Rig.tested()
  rig.head.clock += 1000
  expect rig.poll() == []
  rig.head.clock -= 1
  expect_stopped(edit rig)
}

test "a burst's count of packs can't be taken back by a later status" {
  var rig = Rig.tested()
  rig.head.clock += 1000
  rig.head.packs_out += 3
  rig.head.queue_silence()

  // The status is read before the burst, so only the second poll can tell that it's behind.
  rig.head.packs_out -= 1
  expect rig.poll_once() == :verdict(6, :unreadable(:incomplete))
  expect_stopped(edit rig, last_pack: 8)
}

test "a status's count of packs can't be taken back by a later burst" {
  var rig = Rig.tested()
  rig.head.clock += 1000
  rig.head.packs_out += 2
  expect rig.poll_once() == :verdict(6, :unreadable(:incomplete))

  // By the next status, the counter is back at 7.
  rig.head.packs_out = 6
  rig.head.queue_silence()
  rig.head.queue_pack(clean_pack())
  expect_stopped(edit rig, last_pack: 7)
}

test "nor can the count of any other status that's still owed its verdicts" {
  var rig = Rig.tested()
  for pack in [6, 7] {
    rig.head.clock += 1000
    rig.head.packs_out += 2
    expect rig.poll_once() == :verdict(pack, :unreadable(:incomplete))
  }

  // Packs 8 and 9 have left unread, and two others take their numbers.
  rig.head.packs_out = 7
  rig.head.queue_silence()
  for _ in 0..2 { rig.head.queue_pack(clean_pack()) }
  expect_stopped(edit rig, last_pack: 9)
}

test "a status that's behind an older burst stops the driver, though the next has recovered" {
  var rig = Rig.tested()
  rig.head.queue_pack(clean_pack())
  rig.head.changes.push_back(Change { clock: 1, packs_out: -1 })
  rig.head.changes.push_back(Change { clock: 300, packs_out: 1 })
  expect_stopped(edit rig, last_pack: 6)
}

test "a clock that goes back among samples that were lost stops the driver, though it recovers" {
  var rig = Rig.tested()
  rig.head.clock += 1000
  expect rig.poll() == []
  rig.head.clock -= each(1, 1000)
  rig.head.queue_silence()
  rig.head.clock += 1000
  expect_stopped(edit rig)
}

test "a test isn't begun on a counter that has gone back, since its pieces could then pass" {
  var rig = Rig.tested()
  shift(edit rig.head, each(Counter.all), -3)
  expect rig.begin_test() fails :head_restarted
  expect rig.head.is_gate_closed
  for counter in Counter.all { shift(edit rig.head, counter, 3) }
  expect rig.begin_test() fails :head_restarted
  expect_stopped(edit rig)
}

test "a hold that's owed when the head restarts is still given" {
  var rig = Rig.tested()
  expect rig.begin_test() == 6
  rig.head.queue_pack(clean_pack())
  expect rig.poll_once() == :verdict(6, :test_piece(:ferrous, :missed))
  rig.head = ScriptedHead {}
  expect rig.poll_once() == hold(6, 6, :missed(:ferrous))
  expect_stopped(edit rig, last_pack: 6, is_on_hold: true)
}

test "a counter that's only behind just before or after a trim's write stops the driver" {
  var rig = Rig.tested()
  rig.driver.rebalance()
  (statuses, trims_written) = (each(1, 2), rig.head.trims_written)
  rig.head.change_after(statuses, each(Change { clock: -1 }, Change { packs_out: -1 }))
  expect rig.poll_once() fails HeadRestarted {}
  expect (rig.head.trims_written == trims_written) == (statuses == 1)
  expect_stopped(edit rig)
}

test "a pack that's inside when the head restarts still gets its verdict" {
  var rig = Rig.tested()
  rig.head.is_occupied = true
  rig.head.queue_burst(each(clean_pack(), metal_pack()))
  expect rig.poll() == []
  rig.head = ScriptedHead {}
  expect rig.poll_once() == :verdict(6, :unreadable(:incomplete))
  expect rig.head.is_gate_closed
  expect_stopped(edit rig, last_pack: 6)
}

test "a test that a restart cuts short is spoiled, and doesn't succeed" {
  var rig = Rig.tested()
  expect rig.begin_test() == 6
  expect rig.send(metal_pack(), 2).last() == found(7, :non_ferrous)
  rig.head.is_occupied = true
  rig.head.queue_burst(metal_pack())
  expect rig.poll() == []
  rig.head = ScriptedHead {}
  expect rig.poll_once() == unread(8, :stainless)
  expect rig.poll_once() == :notice(:test_spoiled)
  expect_stopped(edit rig, last_pack: 8)
  expect rig.driver.last_good_test() == 5
}

type FewPacks = Int where 0 <= it <= 3
data Stretch { packs: FewPacks, ends_in_burst: Bool, is_polled: Bool }

test "the driver stops just if two of the reports that it read show the packs going down" (
  stretches: [Stretch; 6],
) {
  var rig = Rig.tested(), has_stopped = false
  drop_at = each(0..6)
  for at, stretch in stretches {
    rig.head.clock += 1000
    rig.head.packs_out += if at == drop_at { -stretch.packs } else { stretch.packs }
    if stretch.ends_in_burst { rig.head.queue_silence() }
    if stretch.is_polled {
      _ = rig.poll_once() catch _ {}
    }
  }

  _ = rig.poll() catch _ { has_stopped = true }
  counts = rig.head.reports.sorted_by(seen => seen.clock).map(seen => seen.aperture.packs_out)
  expect has_stopped == not counts.is_sorted()

  // An old burst that's two packs ahead of a newer status is false, and its packs get no verdicts.
  var clock = 0, packs_out = 0
  for seen in rig.head.reports {
    if seen.aperture.packs_out - packs_out > max(seen.clock - clock, 1) { break }
    (clock, packs_out) = (max(clock, seen.clock), max(packs_out, seen.aperture.packs_out))
  }

  expect rig.driver.packs_judged() == packs_out
}
