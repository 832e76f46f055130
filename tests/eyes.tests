// The photo eyes lose sight of a pack that they haven't counted out, so it's still inside.

import metalcheck { Event }
import ./helpers/events { found, hold }
import ./helpers/rig { Change, Rig, ScriptedHead, clean_pack, metal_pack, piece_pack }

test "a test begins after the pack, so that its last piece isn't taken for shrimp" {
  var rig = Rig.with_hidden_pack(each(true, false))
  expect rig.begin_test() == 7
  rig.head.end_pack()
  expect rig.send(clean_pack(), 3).has(:verdict(9, :test_piece(:stainless, :missed)))
}

test "a test begins after the pack, even if only queued samples show it" {
  var rig = Rig.tested()
  expect rig.send(clean_pack(), 2) == [:verdict(6, :pass), :verdict(7, :pass)]
  rig.head.queue_hidden_pack(clean_pack())
  expect rig.begin_test() == 8  // It's one too low, as README.md warns.
  rig.head.end_pack()
  expect rig.poll() + rig.send(piece_pack, 2) + rig.send(clean_pack()) == [
    :verdict(8, :unreadable(:incomplete)),
    found(9, :ferrous),
    found(10, :non_ferrous),
    :verdict(11, :test_piece(:stainless, :missed)),
    hold(6, 11, :missed(:stainless)),
  ]
}

test "a test that's canceled before the next poll still has its pieces after that pack" {
  var rig = Rig.tested()
  rig.head.queue_hidden_pack(clean_pack())
  _ = rig.begin_test()
  rig.head.end_pack()
  for samples in [metal_pack(), metal_pack(), clean_pack()] { rig.head.queue_pack(samples) }
  rig.cancel_test()
  expect rig.poll() == [
    :verdict(6, :unreadable(:incomplete)),
    found(7, :ferrous),
    found(8, :non_ferrous),
    :verdict(9, :test_piece(:stainless, :missed)),
    hold(6, 9, :missed(:stainless)),
  ]
}

test "once those samples have been read, the pack isn't a piece even if the head restarts" {
  var rig = Rig.tested()
  rig.head.queue_hidden_pack(clean_pack())
  _ = rig.begin_test()
  expect rig.poll() == []
  rig.head = ScriptedHead {}
  expect rig.poll_once() == :verdict(6, :unreadable(:incomplete))
}

test "the pack doesn't pass on the samples that come once it's seen again" {
  var rig = Rig.with_hidden_pack(each(true, false))
  expect rig.send(clean_pack()) == [:verdict(6, :unreadable(:incomplete))]
}

test "a pack with lost samples doesn't pass if it was only seen as the one before was judged" {
  var rig = Rig.tested()
  rig.head.change_after(0, Change { clock: 500, packs_out: 1, is_occupied: true })
  expect rig.poll_once() == :verdict(6, :unreadable(:incomplete))
  rig.head.is_occupied = false
  rig.head.queue_silence()
  expect rig.send(clean_pack()) == [:verdict(7, :unreadable(:incomplete))]
}

test "a pack with lost samples doesn't pass if it was only seen as a test was begun" {
  var rig = Rig.tested()
  rig.head.change_after(0, Change { clock: 50, is_occupied: true })
  expect rig.begin_test() == 7
  rig.head.is_occupied = false
  rig.head.queue_silence()
  expect rig.send(clean_pack()) == [:verdict(6, :unreadable(:incomplete))]
}

type Call = poll_once | poll | begin_test | cancel_test
data Stretch { counts_pack: Bool, is_occupied: Bool, is_lost: Bool, call: Call? }

test "no pack is readable if any status showed it inside at a sample that was lost" (
  stretches: [Stretch; 12],
) {
  var rig = Rig.tested(), events = List<Event>(), lost = Set<Int>()
  for stretch in stretches {
    rig.head.packs_out += Int(stretch.counts_pack)
    rig.head.is_occupied = stretch.is_occupied
    if stretch.is_lost {
      rig.head.clock += 1
      lost.add(rig.head.clock)
    } else {
      rig.head.queue_burst(if stretch.is_occupied { clean_pack() } else { [(0, 0)] })
    }

    match stretch.call {
      some(:poll_once) => if rig.poll_once() is some(event) { events.push(event) }
      some(:poll) => events.append(rig.poll())
      some(:begin_test) => _ = rig.begin_test() catch :test_under_way {}
      some(:cancel_test) => rig.cancel_test() catch :no_test {}
      none => {}
    }
  }

  rig.head.end_pack()
  verdicts = (events + rig.poll()).filter(event => event is :verdict(_, _))
  for seen in rig.head.reports.filter(each => each.aperture.is_occupied and lost.has(each.clock)) {
    expect verdicts[seen.aperture.packs_out - 5]
      is :verdict(_, :unreadable(:incomplete) | :test_piece(_, :unreadable(:incomplete)))
  }
}
