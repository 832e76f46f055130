// The product's direction, and how the driver follows it.

import metalcheck { Learning, Settings }
import ./plant { Plant }
import ./rig { Rig, leaning_pack }

fn Rig.is_at(self, degrees: F64) -> Bool {
  @driver.direction_degrees() is some(angle) and (angle - degrees).abs() <= 0.01
}

test "there's no angle until learning has ended, even once the first group has been read" {
  var rig = Rig.balanced(Settings { min_samples: 4, learning: Learning { packs_per_group: 1 } })
  for _ in 0..2 {
    expect rig.driver.direction_degrees() is none
    _ = rig.send(leaning_pack(0))
  }

  expect rig.is_at(90.0)
}

test "the angle is measured as the simulator's are" {
  expect Plant.with_defaults().driver.direction_degrees() is some(angle) and 69.8 < angle < 70.2
}
