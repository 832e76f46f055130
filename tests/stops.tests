// The belt stops with a pack inside.

import metalcheck { Learning, Settings }
import ./plant { verdicts }
import ./rig { Rig, Sample, clean_pack, swinging_pack }

const piece_pack: List<Sample> = swinging_pack(1000, 1000)

// While it stands still, both components drift by 24 counts.
fn stopped_pack() -> List<Sample> {
  clean_pack() + List.filled_by(30_000, at => (i16(at / 1200), i16(at / 1200)))
}

fn Rig.is_at(self, degrees: F64) -> Bool {
  @driver.direction_degrees() is some(angle) and (angle - degrees).abs() < 0.005
}

test "a stopped pack isn't learned from, so metal is still found" {
  var rig = Rig.balanced(Settings { min_samples: 4 })
  expect rig.send(stopped_pack()) is [:verdict(1, :unreadable(_))]
  expect rig.send(clean_pack(), 50) == verdicts(2, 51, :reference) + [:notice(:learned)]
  expect rig.is_at(90.0)
  expect rig.begin_test() == 52
  expect rig.send(piece_pack, 3).last() == :notice(:test_succeeded)
  expect rig.send(clean_pack() + [(80, 0)]) == [:verdict(55, :metal)]
}

test "a stopped pack isn't followed, so clean packs still pass" {
  var rig = Rig.balanced(Settings { min_samples: 4, learning: Learning { max_turn_degrees: 2 } })
  expect rig.send(clean_pack(), 50).last() == :notice(:learned)
  expect rig.begin_test() == 51
  expect rig.send(piece_pack, 3).last() == :notice(:test_succeeded)
  expect rig.send(stopped_pack()) is [:verdict(54, :unreadable(_))]
  expect rig.send(clean_pack(), 1024) == verdicts(55, 1078, :pass)
  expect rig.is_at(90.0)
}
