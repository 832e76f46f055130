// The belt stops with a pack inside.

import metalcheck { Learning, Settings, Verdict }
import ./helpers/events { failure_text, found, hold, verdicts }
import ./helpers/rig {
  Rig, Sample, clean_pack, due_after, metal_pack, piece_pack, quick, swinging_pack,
}

// While it stands still, both components drift by 24 counts.
fn stopped_pack() -> List<Sample> {
  clean_pack() + List.filled_by(30_000, at => (i16(at / 1200), i16(at / 1200)))
}

test "a stopped pack isn't learned from, so metal is still found" {
  var rig = Rig.balanced(Settings { min_samples: 4 })
  expect rig.send(stopped_pack()) == [:verdict(1, :unreadable(:too_long))]
  expect rig.send(clean_pack(), 50) == verdicts(2, 51, :reference) + [:notice(:learned)]
  expect rig.is_at(90.0)
  rig.pass_test()
  expect rig.send(clean_pack() + [(80, 0)]) == [:verdict(55, :metal)]
}

test "a stopped pack isn't followed, so clean packs still pass" {
  var rig = Rig.tested(Settings { ..quick, learning: Learning { max_turn_degrees: 2 } })
  expect rig.send(stopped_pack()) == [:verdict(54, :unreadable(:too_long))]
  expect rig.send(clean_pack(), 1024) == verdicts(55, 1078, :pass)
  expect rig.is_at(90.0)
}

test "by default a pack may have 10,000 samples, and a test piece with more spoils its test" {
  var rig = Rig.tested()
  expect rig.send(clean_pack(10_000)) == [:verdict(6, :pass)]
  expect rig.send(clean_pack(10_001)) == [:verdict(7, :unreadable(:too_long))]
  expect rig.send(clean_pack(10_000) + [(32_767, 0)]) == [:verdict(8, :unreadable(:overloaded))]
  expect rig.begin_test() == 9
  expect rig.send(each(clean_pack(10_001), metal_pack(10_001))) + rig.send(piece_pack, 2) == [
    :verdict(9, :test_piece(:ferrous, :unreadable(:too_long))),
    found(10, :non_ferrous),
    found(11, :stainless),
    :notice(:test_spoiled),
  ]
}

test "the caller can raise max_samples" {
  var rig = Rig.tested(Settings { ..quick, max_samples: 20_000 })
  expect rig.send(clean_pack(10_001)) + rig.send(clean_pack(20_000)) == verdicts(6, 7, :pass)
  expect rig.send(clean_pack(20_001)) == [:verdict(8, :unreadable(:too_long))]
}

test "a long pack that's also incomplete or unbalanced is reported as that" {
  var rig = Rig.tested()
  rig.head.clock += 1
  expect rig.send(stopped_pack()) == [:verdict(6, :unreadable(:incomplete))]
  rig.driver.rebalance()
  expect rig.poll() == []
  expect rig.send(stopped_pack()) == [:verdict(7, :unreadable(:unbalanced)), :notice(:balance_slow)]
}

test "a long pack is too_long even if it's weak or has metal, and counts toward the schedule" {
  var rig = Rig.tested(Settings { ..due_after(1, grace_packs: 1), max_samples: 10 })
  padding: List<Sample> = List.filled(7, (0, 0))
  too_long: Verdict = :unreadable(:too_long)
  expect rig.send(piece_pack + padding) == [:verdict(6, too_long), :notice(:test_due)]
  expect rig.send(swinging_pack(20, 500) + padding) == [:verdict(7, too_long)]
  expect rig.send(clean_pack() + padding) == [:verdict(8, too_long), hold(6, 8, :overdue)]
}

test "with max_samples under min_samples, no pack is readable, so nothing is learned" {
  var rig = Rig.balanced(Settings { ..quick, min_samples: 6, max_samples: 4 })
  expect rig.send(clean_pack(4)) + rig.send(clean_pack(5)) + rig.send(clean_pack(6))
    == verdicts(1, 2, :unreadable(:incomplete)) + [:verdict(3, :unreadable(:too_long))]
  expect failure_text(() => { _ = rig.begin_test() }) == "the product hasn't been learned yet"
}
