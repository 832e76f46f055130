// Beginning a test, and which packs are then judged as its pieces. Canceling is in canceling.tests.

import metalcheck { Verdict }
import ./helpers/events { all_found, found, hold, unread, verdicts, without_verdicts }
import ./helpers/plant { Plant, clean, test_packs }
import ./helpers/rig {
  Rig, Sample, ScriptedHead, clean_pack, metal_pack, piece_pack, swinging_pack,
}

test "a test is refused while the product is being learned, and during another test" {
  var learning = Plant.balanced(), testing = Plant.learned()
  expect learning.begin_test() fails :still_learning
  expect testing.begin_test() == 11
  expect testing.begin_test() fails :test_under_way
}

test "a test begins with the next pack to enter, even if polling is behind" {
  var plant = Plant.tested()
  plant.line.feed()
  plant.line.feed()
  plant.line.run(500)
  expect plant.begin_test() == 16
  expect plant.send(test_packs)[..3]
    == [:verdict(14, :pass), :verdict(15, :pass), found(16, :ferrous)]
}

test "neither a refused test nor a balance disturbs the test that's under way" {
  var plant = Plant.tested()
  expect plant.begin_test() == 14
  expect plant.send(test_packs[..1]) == [found(14, :ferrous)]
  expect plant.begin_test() fails :test_under_way
  plant.driver.rebalance()
  expect without_verdicts(plant.send([test_packs[1], clean]))
    == [:notice(:balanced), hold(14, 16, :missed(:stainless))]
}

// A pack is inside when the test is begun, but the eyes have lost sight of it.

test "a test begins after a hidden pack, so that its last piece isn't taken for shrimp" {
  var rig = Rig.with_hidden_pack(each(true, false))
  expect rig.begin_test() == 7
  rig.head.end_pack()
  expect rig.send(clean_pack(), 3).has(:verdict(9, :test_piece(:stainless, :missed)))
}

test "a test begins after a hidden pack, even if only queued samples show it" {
  var rig = Rig.tested()
  expect rig.send(clean_pack(), 2) == [:verdict(6, :pass), :verdict(7, :pass)]
  rig.head.queue_hidden_pack(clean_pack())
  expect rig.begin_test() == 8  // It's one too low, as README.md warns.
  rig.head.end_pack()
  expect rig.poll() + rig.send(piece_pack, 2) + rig.send(clean_pack()) == [
    :verdict(8, :unreadable(:incomplete)),
    found(9, :ferrous),
    found(10, :non_ferrous),
    :verdict(11, :test_piece(:stainless, :missed)),
    hold(6, 11, :missed(:stainless)),
  ]
}

test "a test that's canceled before the next poll still has its pieces after a hidden pack" {
  var rig = Rig.tested()
  rig.head.queue_hidden_pack(clean_pack())
  _ = rig.begin_test()
  rig.head.end_pack()
  for samples in [metal_pack(), metal_pack(), clean_pack()] { rig.head.queue_pack(samples) }
  rig.cancel_test()
  expect rig.poll() == [
    :verdict(6, :unreadable(:incomplete)),
    found(7, :ferrous),
    found(8, :non_ferrous),
    :verdict(9, :test_piece(:stainless, :missed)),
    hold(6, 9, :missed(:stainless)),
  ]
}

test "once a hidden pack's samples have been read, it isn't a piece even if the head restarts" {
  var rig = Rig.tested()
  rig.head.queue_hidden_pack(clean_pack())
  _ = rig.begin_test()
  expect rig.poll() == []
  rig.head = ScriptedHead {}
  expect rig.poll_once() == :verdict(6, :unreadable(:incomplete))
}

// The eyes count a pack that isn't there, so a test's pieces come late.

// A test has been begun for packs 8 to 10.
fn Rig.testing() -> Rig {
  var rig = Rig.tested()
  expect rig.send(clean_pack(), 2) == verdicts(6, 7, :pass)
  expect rig.begin_test() == 8
  rig
}

test "a missed piece that a false count has made late is held, and the last test stays in force" {
  var rig = Rig.testing()
  expect rig.send([]) + rig.send(piece_pack, 2)
    == [unread(8, :ferrous), found(9, :non_ferrous), found(10, :stainless), :notice(:test_spoiled)]
  expect rig.send(clean_pack(), 2) == [:verdict(11, :held), :verdict(12, :pass)]
  expect rig.driver.is_trusted() and rig.driver.last_good_test() == 5
}

test "of the three packs after an unreadable piece, only those that would have passed are held" {
  var rig = Rig.testing()
  expect rig.send(piece_pack, 2) + rig.send([])
    == [found(8, :ferrous), found(9, :non_ferrous), unread(10, :stainless), :notice(:test_spoiled)]
  (samples, verdict): (List<Sample>, Verdict) = each(
    (piece_pack, :metal),
    (swinging_pack(20, 500), :unreadable(:weak)),
    ([], :unreadable(:incomplete)),
  )

  expect rig.send(clean_pack()) + rig.send(samples) + rig.send(clean_pack(), 2)
    == [:verdict(11, :held), :verdict(12, verdict), :verdict(13, :held), :verdict(14, :pass)]
}

test "the three packs after an unreadable piece are held, even if its test is canceled" {
  var rig = Rig.testing()
  rig.head.queue_pack([])
  events = if each(true, false) { rig.poll() } else { [] }
  rig.cancel_test()
  expect events + rig.send(clean_pack(), 4)
    == [unread(8, :ferrous)] + verdicts(9, 11, :held) + [:verdict(12, :pass)]
}

type FewPacks = Int where 0 <= it <= 4
data Trial { is_false_count: [Bool; 3], is_missed: [Bool; 3], is_canceled: Bool, gap: FewPacks }

test "whichever of a test's packs are false counts, no pack with a piece in it passes" (
  trials: [Trial; 3],
) {
  var rig = Rig.tested()
  for trial in trials {
    _ = rig.begin_test()
    var carriers = List<Int>()
    for at in 0..6 {
      if trial.is_false_count.get(at) == true {
        rig.head.queue_pack([])
      } else if trial.is_missed.get(carriers.size) is some(is_missed) {
        rig.head.queue_pack(if is_missed { clean_pack() } else { piece_pack })
        carriers.push(rig.head.packs_out)
      }
    }

    if trial.is_canceled { rig.cancel_test() }
    events = rig.poll() + rig.send(clean_pack(), trial.gap)
    for pack in carriers { expect not events.has(:verdict(pack, :pass)) }
  }
}

test "a repeated test's packs count as the three after an unreadable piece" {
  var rig = Rig.tested()
  expect rig.begin_test() == 6
  expect rig.send(piece_pack, 2) + rig.send([])
    == [found(6, :ferrous), found(7, :non_ferrous), unread(8, :stainless), :notice(:test_spoiled)]
  expect rig.begin_test() == 9
  expect rig.send(piece_pack, 3) == all_found(9) + [:notice(:test_succeeded)]
  expect rig.send(clean_pack()) == [:verdict(12, :pass)]
}
