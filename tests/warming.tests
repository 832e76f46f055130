// Shrimp that turn slowly as they warm, on the simulator.

import metalcheck/simulator { Echo, Pack }
import ./helpers/events { hold }
import ./helpers/plant { Plant, test_packs }

fn shrimp_at(degrees: F64) -> Echo { Echo { ..Pack {}.shrimp, degrees } }

test "a turn of 2 degrees is followed, and stainless steel is still found" {
  var plant = Plant.with_defaults(max_turn_degrees: 3), packs = List<Pack>()
  for number in 1..=2000 {
    metal = if number % 100 == 0 { simulator.stainless } else { none }
    packs.push(Pack { shrimp: shrimp_at(70.0 + F64(number) / 1000.0), metal })
  }

  events = plant.send(packs)
  for number in 100..=2000 by 100 { expect events.has(:verdict(53 + number, :metal)) }
  expect events.count(event => event is :verdict(_, :metal)) <= 20 + 10
  expect events.count(event => event is :verdict(_, :metal | :pass)) == 2000
  expect events.filter(event => event is not :verdict(_, _)) == [:notice(:product_turned)]
  expect plant.driver.direction_degrees() is some(angle) and 71.8 < angle < 72.2
}

test "a long turn toward stainless steel ends in a missed piece, and its hold" {
  set_time_limit(120s)
  var plant = Plant.with_defaults(max_turn_degrees: 2), good_test = 53
  for number in 1..=6000 {
    shrimp = shrimp_at(70.0 - F64(number) / 200.0)
    if not plant.send([Pack { shrimp }]).has(:notice(:product_turned)) { continue }

    var pieces = test_packs
    for edit piece in pieces { piece.shrimp = shrimp }
    events = plant.run_test(pieces)
    last_pack = plant.line.packs_out
    if events.last() == :notice(:test_succeeded) {
      good_test = last_pack
      continue
    }

    expect events[2..] == [
      :verdict(last_pack, :test_piece(:stainless, :missed)),
      hold(good_test + 1, last_pack, :missed(:stainless)),
    ]

    expect plant.driver.direction_degrees() is some(angle) and 42.0 < angle < 58.0
    return
  }

  panic("no test missed the stainless piece")
}
