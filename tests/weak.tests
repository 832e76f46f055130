// The lower limit on a pack's whole signal.

import metalcheck { Hold, Verdict }
import metalcheck/simulator { Pack }
import ./plant { Plant, bolted, clean, verdicts }
import ./rig { Rig, swinging_pack }

test "a deaf head passes no pack, and a clean one passes once it hears again" {
  var plant = Plant.with_defaults()
  plant.line.faults.gain = 0.0
  expect plant.send(List.filled(10, bolted)) == verdicts(54, 63, :unreadable(:weak))
  plant.line.faults.gain = 1.0
  expect plant.send([clean]) == [:verdict(64, :pass)]
  plant.line.faults.gain = 0.2
  expect plant.send(List.filled(100, Pack { metal: simulator.stainless }))
    == verdicts(65, 164, :unreadable(:weak))
}

test "a pack is weak under half of a clean one's signal, unless it shows metal" {
  var rig = Rig.tested()
  expect rig.send(swinging_pack(20, 990)) == [:verdict(6, :pass)]
  expect rig.send(swinging_pack(20, 989)) == [:verdict(7, :unreadable(:weak))]
  expect rig.send(swinging_pack(41, 500)) == [:verdict(8, :metal)]
}

test "a deaf head still misses each test piece, and gives the holds" {
  var plant = Plant.with_defaults()
  plant.line.faults.gain = 0.0
  expect plant.send(List.filled(10, clean)) == verdicts(54, 63, :unreadable(:weak))
  expect plant.run_test() == [
    :verdict(64, :test_piece(:ferrous, :missed)),
    :hold(Hold { first_pack: 54, last_pack: 64, reason: :missed(:ferrous) }),
    :verdict(65, :test_piece(:non_ferrous, :missed)),
    :hold(Hold { first_pack: 54, last_pack: 65, reason: :missed(:non_ferrous) }),
    :verdict(66, :test_piece(:stainless, :missed)),
    :hold(Hold { first_pack: 54, last_pack: 66, reason: :missed(:stainless) }),
  ]
}
