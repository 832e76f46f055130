// The lower limit on a pack's whole signal.

import metalcheck { Learning, Settings, Verdict }
import metalcheck/simulator { Pack }
import ./helpers/events { hold, verdicts }
import ./helpers/plant { Plant, bolted, clean }
import ./helpers/rig { Rig, quick, swinging_pack }

test "a deaf head passes no pack, and a clean one passes once it hears again" {
  var plant = Plant.with_defaults()
  plant.line.faults.gain = 0.0
  expect plant.send(List.filled(10, bolted)) == verdicts(54, 63, :unreadable(:weak))
  plant.line.faults.gain = 1.0
  expect plant.send([clean]) == [:verdict(64, :pass)]
  plant.line.faults.gain = 0.2
  expect plant.send(List.filled(100, Pack { metal: simulator.stainless }))
    == verdicts(65, 164, :unreadable(:weak))
}

test "a pack is weak under half of a clean one's signal, unless it shows metal" {
  var rig = Rig.tested()
  expect rig.send(swinging_pack(20, 990)) == [:verdict(6, :pass)]
  expect rig.send(swinging_pack(20, 989)) == [:verdict(7, :unreadable(:weak))]
  expect rig.send(swinging_pack(41, 500)) == [:verdict(8, :metal)]
}

test "a deaf head still misses each test piece, and gives the holds" {
  var plant = Plant.with_defaults()
  plant.line.faults.gain = 0.0
  expect plant.send(List.filled(10, clean)) == verdicts(54, 63, :unreadable(:weak))
  expect plant.run_test() == [
    :verdict(64, :test_piece(:ferrous, :missed)),
    hold(54, 64, :missed(:ferrous)),
    :verdict(65, :test_piece(:non_ferrous, :missed)),
    hold(54, 65, :missed(:non_ferrous)),
    :verdict(66, :test_piece(:stainless, :missed)),
    hold(54, 66, :missed(:stainless)),
  ]
}

test "one silent pack among those that set the limits leaves the lower one catching nothing" {
  var rig = Rig.balanced(Settings { ..quick, learning: Learning { packs_per_group: 2 } })
  noise = swinging_pack(3, 3)
  _ = rig.send(swinging_pack(20, 2000), 3)
  expect rig.send(noise).last() == :notice(:learned)
  rig.pass_test(swinging_pack(500, 2000))
  expect rig.send(noise) == [:verdict(8, :pass)]
}

type Swing = i16 where 100 <= it <= 4000
type Percent = Int where 100 <= it <= 400

test "the lower limit comes from the weakest pack that set the limits, with or without a test" (
  swings: [Swing; 3],
  limit_percent: Percent,
  drawn: Swing,
  is_tested: Bool,
) {
  learning = Learning { packs_per_group: 3, limit_percent }
  var rig = Rig.balanced(Settings { ..quick, learning })

  // These only give the direction, so it doesn't matter that they're weaker than any other.
  _ = rig.send([(1, 0), (-1, 0), (0, 9), (0, -9)], 3)
  for swing in swings {
    expect rig.send(swinging_pack(20, swing))[0] is :verdict(_, :reference)
  }

  if is_tested { rig.pass_test(swinging_pack(81, 1)) }

  sums = swings.map(swing => 20 + Int(swing)).sorted()
  near_limit = sums[0] * 100 / limit_percent
  for sum in [2, near_limit - 1, near_limit, near_limit + 1, sums[0], Int(drawn)] {
    expected: Verdict = if sum * 100 > sums[2] * limit_percent {
      :metal
    } else if sum * limit_percent / 100 < sums[0] {
      :unreadable(:weak)
    } else {
      if is_tested { :pass } else { :held }
    }

    pack = rig.driver.packs_judged() + 1
    expect rig.send(swinging_pack(1, i16(sum - 1))) == [:verdict(pack, expected)]
  }
}
