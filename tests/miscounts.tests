// The eyes count a pack that isn't there, so a test's pieces come late.

import metalcheck { Verdict }
import ./helpers/events { all_found, found, unread, verdicts }
import ./helpers/rig { Rig, Sample, clean_pack, piece_pack, swinging_pack }

// A test has been begun for packs 8 to 10.
fn Rig.testing() -> Rig {
  var rig = Rig.tested()
  expect rig.send(clean_pack(), 2) == verdicts(6, 7, :pass)
  expect rig.begin_test() == 8
  rig
}

test "a missed piece that a false count has made late is held, and the last test stays in force" {
  var rig = Rig.testing()
  expect rig.send([]) + rig.send(piece_pack, 2)
    == [unread(8, :ferrous), found(9, :non_ferrous), found(10, :stainless), :notice(:test_spoiled)]
  expect rig.send(clean_pack(), 2) == [:verdict(11, :held), :verdict(12, :pass)]
  expect rig.driver.is_trusted() and rig.driver.last_good_test() == 5
}

test "of the three packs after an unreadable piece, only those that would have passed are held" {
  var rig = Rig.testing()
  expect rig.send(piece_pack, 2) + rig.send([])
    == [found(8, :ferrous), found(9, :non_ferrous), unread(10, :stainless), :notice(:test_spoiled)]
  (samples, verdict): (List<Sample>, Verdict) = each(
    (piece_pack, :metal),
    (swinging_pack(20, 500), :unreadable(:weak)),
    ([], :unreadable(:incomplete)),
  )

  expect rig.send(clean_pack()) + rig.send(samples) + rig.send(clean_pack(), 2)
    == [:verdict(11, :held), :verdict(12, verdict), :verdict(13, :held), :verdict(14, :pass)]
}

test "they're held even if the test is canceled, before that piece's verdict or after it" {
  var rig = Rig.testing()
  rig.head.queue_pack([])
  events = if each(true, false) { rig.poll() } else { [] }
  rig.cancel_test()
  expect events + rig.send(clean_pack(), 4)
    == [unread(8, :ferrous)] + verdicts(9, 11, :held) + [:verdict(12, :pass)]
}

type FewPacks = Int where 0 <= it <= 4
data Trial { is_false_count: [Bool; 3], is_missed: [Bool; 3], is_canceled: Bool, gap: FewPacks }

test "whichever of a test's packs are false counts, no pack with a piece in it passes" (
  trials: [Trial; 3],
) {
  var rig = Rig.tested()
  for trial in trials {
    _ = rig.begin_test()
    var carriers = List<Int>()
    for at in 0..6 {
      if trial.is_false_count.get(at) == true {
        rig.head.queue_pack([])
      } else if trial.is_missed.get(carriers.size) is some(is_missed) {
        rig.head.queue_pack(if is_missed { clean_pack() } else { piece_pack })
        carriers.push(rig.head.packs_out)
      }
    }

    if trial.is_canceled { rig.cancel_test() }
    events = rig.poll() + rig.send(clean_pack(), trial.gap)
    for pack in carriers { expect not events.has(:verdict(pack, :pass)) }
  }
}

test "a repeated test's packs count as the three after an unreadable piece" {
  var rig = Rig.tested()
  expect rig.begin_test() == 6
  expect rig.send(piece_pack, 2) + rig.send([])
    == [found(6, :ferrous), found(7, :non_ferrous), unread(8, :stainless), :notice(:test_spoiled)]
  expect rig.begin_test() == 9
  expect rig.send(piece_pack, 3) == all_found(9) + [:notice(:test_succeeded)]
  expect rig.send(clean_pack()) == [:verdict(12, :pass)]
}
