// The photo eyes lose sight of a pack that they haven't counted out, so it's still inside.

import metalcheck { Event, Flaw }
import ./helpers/events { found, hold }
import ./helpers/rig { Change, Rig, ScriptedHead, clean_pack, metal_pack, piece_pack }

// The driver learns of the pack from a burst, or from a status while samples are being lost.
fn hide_pack(edit rig: Rig, is_seen_in_burst: Bool) {
  rig.head.is_occupied = true
  if is_seen_in_burst {
    rig.head.queue_burst(clean_pack())
  } else {
    rig.head.clock += 10
    expect rig.poll() == []
  }

  rig.head.is_occupied = false
  rig.head.queue_silence()
  expect rig.poll() == []
}

fn rig_with_hidden_pack(is_seen_in_burst: Bool) -> Rig {
  var rig = Rig.tested()
  hide_pack(edit rig, is_seen_in_burst)
  rig
}

test "a balance waits until the pack has been counted out" {
  var rig = rig_with_hidden_pack(each(true, false))
  trims_written = rig.head.trims_written
  rig.driver.rebalance()
  expect rig.poll() == []
  expect rig.head.trims_written == trims_written and rig.head.is_gate_closed
  rig.head.end_pack()
  expect rig.poll() == [:verdict(6, :unreadable(:incomplete))]
  expect rig.head.trims_written > trims_written
}

test "a balance that a hand has stalled goes on once a pack is put through, as README.md says" {
  var rig = rig_with_hidden_pack(each(true, false))
  rig.driver.rebalance()
  expect rig.poll() == []
  rig.head.clock += 10_000
  expect rig.poll() == [:notice(:balance_slow)]
  expect rig.send(clean_pack()) == [:verdict(6, :unreadable(:incomplete))]
  rig.finish_balance()
  expect rig.send(clean_pack()) == [:verdict(7, :pass)]
}

test "a new driver isn't stalled by a hand whose samples the old one has read" {
  var rig = rig_with_hidden_pack(each(true, false))
  rig.start_new_driver()
  rig.finish_balance()
  expect rig.send(clean_pack()) == [:verdict(6, :reference)]
}

test "a test begins after the pack, so that its last piece isn't taken for shrimp" {
  var rig = rig_with_hidden_pack(each(true, false))
  expect rig.begin_test() == 7
  rig.head.end_pack()
  expect rig.send(clean_pack(), 3).has(:verdict(9, :test_piece(:stainless, :missed)))
}

test "a test begins after the pack, even if only queued samples show it" {
  var rig = Rig.tested()
  expect rig.send(clean_pack(), 2) == [:verdict(6, :pass), :verdict(7, :pass)]
  rig.head.queue_hidden_pack(clean_pack())
  expect rig.begin_test() == 8  // It's one too low, as README.md warns.
  rig.head.end_pack()
  expect rig.poll() + rig.send(piece_pack, 2) + rig.send(clean_pack()) == [
    :verdict(8, :unreadable(:incomplete)),
    found(9, :ferrous),
    found(10, :non_ferrous),
    :verdict(11, :test_piece(:stainless, :missed)),
    hold(6, 11, :missed(:stainless)),
  ]
}

test "a test that's canceled before the next poll still has its pieces after that pack" {
  var rig = Rig.tested()
  rig.head.queue_hidden_pack(clean_pack())
  _ = rig.begin_test()
  rig.head.end_pack()
  for samples in [metal_pack(), metal_pack(), clean_pack()] { rig.head.queue_pack(samples) }
  rig.cancel_test()
  expect rig.poll() == [
    :verdict(6, :unreadable(:incomplete)),
    found(7, :ferrous),
    found(8, :non_ferrous),
    :verdict(9, :test_piece(:stainless, :missed)),
    hold(6, 9, :missed(:stainless)),
  ]
}

test "once those samples have been read, the pack isn't a piece even if the head restarts" {
  var rig = Rig.tested()
  rig.head.queue_hidden_pack(clean_pack())
  _ = rig.begin_test()
  expect rig.poll() == []
  rig.head = ScriptedHead {}
  expect rig.poll_once() == :verdict(6, :unreadable(:incomplete))
}

test "the pack doesn't pass on the samples that come once it's seen again" {
  var rig = rig_with_hidden_pack(each(true, false))
  expect rig.send(clean_pack()) == [:verdict(6, :unreadable(:incomplete))]
}

test "a balance waits for a pack that was only seen slipping in as the gate closed" {
  var rig = Rig.tested()
  trims_written = rig.head.trims_written
  rig.driver.rebalance()
  rig.head.change_after(1, Change { clock: 3, is_occupied: true })
  expect rig.poll() == []
  rig.head.is_occupied = false
  rig.head.queue_silence()
  expect rig.poll() == []
  expect rig.head.trims_written == trims_written
}

// Nothing is written until pack 6 has been counted out, and then the balance goes on.
fn expect_balance_to_wait(edit rig: Rig, flaw: Flaw) {
  trims_written = rig.head.trims_written
  for _ in 0..3 {
    expect rig.poll() == []
    expect rig.head.trims_written == trims_written
    rig.head.queue_silence()
  }

  rig.head.end_pack()
  expect rig.poll() == [:verdict(6, :unreadable(flaw))]
  rig.finish_balance()
}

test "a balance waits for a pack that slipped in and out of sight during one poll" {
  var rig = Rig.tested()
  rig.driver.rebalance()
  rig.head.is_occupied = true
  rig.head.queue_burst(clean_pack())
  rig.head.is_occupied = false
  rig.head.queue_burst([(0, 0)])

  // Those five samples are taken just after the poll's first status.
  rig.head.clock -= 5
  rig.head.change_after(1, Change { clock: 5 })
  expect_balance_to_wait(edit rig, :incomplete)
}

test "a new driver's balance waits for a pack that only the samples from before its start show" {
  var rig = Rig.tested()
  rig.head.queue_hidden_pack(clean_pack())
  rig.start_new_driver()
  expect_balance_to_wait(edit rig, :unbalanced)
}

test "a pack with lost samples doesn't pass if it was only seen as the one before was judged" {
  var rig = Rig.tested()
  rig.head.change_after(0, Change { clock: 500, packs_out: 1, is_occupied: true })
  expect rig.poll_once() == :verdict(6, :unreadable(:incomplete))
  rig.head.is_occupied = false
  rig.head.queue_silence()
  expect rig.send(clean_pack()) == [:verdict(7, :unreadable(:incomplete))]
}

test "a pack with lost samples doesn't pass if it was only seen as a test was begun" {
  var rig = Rig.tested()
  rig.head.change_after(0, Change { clock: 50, is_occupied: true })
  expect rig.begin_test() == 7
  rig.head.is_occupied = false
  rig.head.queue_silence()
  expect rig.send(clean_pack()) == [:verdict(6, :unreadable(:incomplete))]
}

test "a pack that's out of sight isn't mistaken for drift" {
  var rig = rig_with_hidden_pack(each(true, false))
  rig.head.queue_burst(List.filled(256, (i16(0), i16(6000))))
  expect rig.poll() == []
  expect not rig.head.is_gate_closed
}

test "a balance doesn't end with a pack out of sight, whichever measurement it got in during" {
  var rig = Rig.tested()
  rig.driver.rebalance()
  for _ in 0..each(1..=25) {
    rig.head.queue_silence()
    expect rig.poll() == []
  }

  hide_pack(edit rig, each(true, false))
  expect rig.head.is_gate_closed
  rig.head.end_pack()
  expect rig.poll_once() == :verdict(6, :unreadable(:unbalanced))
}

type Call = poll_once | poll | begin_test | cancel_test
data Stretch { counts_pack: Bool, is_occupied: Bool, is_lost: Bool, call: Call? }

test "no pack is readable if any status showed it inside at a sample that was lost" (
  stretches: [Stretch; 12],
) {
  var rig = Rig.tested(), events = List<Event>(), lost = Set<Int>()
  for stretch in stretches {
    rig.head.packs_out += Int(stretch.counts_pack)
    rig.head.is_occupied = stretch.is_occupied
    if stretch.is_lost {
      rig.head.clock += 1
      lost.add(rig.head.clock)
    } else {
      rig.head.queue_burst(if stretch.is_occupied { clean_pack() } else { [(0, 0)] })
    }

    match stretch.call {
      some(:poll_once) => if rig.poll_once() is some(event) { events.push(event) }
      some(:poll) => events.append(rig.poll())
      some(:begin_test) => _ = rig.begin_test() catch :test_under_way {}
      some(:cancel_test) => rig.cancel_test() catch :no_test {}
      none => {}
    }
  }

  rig.head.end_pack()
  verdicts = (events + rig.poll()).filter(event => event is :verdict(_, _))
  for seen in rig.head.reports.filter(each => each.aperture.is_occupied and lost.has(each.clock)) {
    expect verdicts[seen.aperture.packs_out - 5]
      is :verdict(_, :unreadable(:incomplete) | :test_piece(_, :unreadable(:incomplete)))
  }
}

test "a pack that leaves between two drivers gets no verdict from either" {
  var rig = Rig.tested()
  rig.head.queue_pack(piece_pack)
  rig.start_new_driver()
  expect rig.driver.packs_judged() == 6 and rig.driver.last_good_test() == 6
  expect not rig.driver.is_trusted()
  expect rig.run_empty(400) == [:notice(:balanced)]
  expect rig.send(clean_pack()) == [:verdict(7, :reference)]
}

test "a hand that no driver has read stalls a new driver's balance, but not the next driver's" {
  var rig = Rig.tested()
  trims_written = rig.head.trims_written
  rig.head.queue_hidden_pack(clean_pack())
  rig.start_new_driver()
  expect rig.run_empty(400) == [:notice(:balance_slow)]
  expect rig.head.trims_written == trims_written
  rig.start_new_driver()
  expect rig.run_empty(400) == [:notice(:balanced)]
  expect rig.send(clean_pack()) == [:verdict(6, :reference)]
}

// Polls this many times, with 32 samples of the empty aperture before each.
fn Rig.run_empty(edit self, polls: Size) -> List<Event> {
  var events = List<Event>()
  for _ in 0..polls {
    @head.queue_silence()
    events.append(@poll())
  }

  events
}
