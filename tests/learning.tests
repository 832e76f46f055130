// Which packs are learned from, and the angle that comes of them.

import metalcheck { Learning, Settings }
import metalcheck/simulator { Pack }
import ./helpers/events { hold }
import ./helpers/plant { Plant, clean, test_packs }
import ./helpers/rig { Rig, leaning_pack, quick }

test "a flawed reading isn't learned from" {
  var plant = Plant.balanced()
  expect plant.send(List.filled(9, clean)).all(event => event is :verdict(_, :reference))
  expect plant.send([Pack { samples: 20 }, clean])
    == [:verdict(10, :unreadable(:incomplete)), :verdict(11, :reference), :notice(:learned)]
}

test "metal in a pack that sets the limits makes the first test fail" {
  var plant = Plant.balanced()
  expect plant.send(List.filled(9, clean) + [test_packs[2]]).last() == :notice(:learned)
  expect plant.run_test().last() == hold(1, 13, :missed(:stainless))
}

test "there's no angle until learning has ended, even once the first group has been read" {
  learning = Learning { packs_per_group: 1, max_turn_degrees: each(0, 2) }
  var rig = Rig.balanced(Settings { ..quick, learning })
  for _ in 0..2 {
    expect rig.driver.direction_degrees() is none
    _ = rig.send(leaning_pack(0))
  }

  expect rig.is_at(90.0)
}

test "the angle is measured as the simulator's are" {
  expect Plant.with_defaults().driver.direction_degrees() is some(angle) and 69.8 < angle < 70.2
}
