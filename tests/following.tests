// How the driver follows the product's direction. following_model.tests has drawn runs.

import metalcheck { Event, HeadRestarted, Learning, Schedule, Settings }
import metalcheck/simulator { Echo, Pack }
import ./helpers/events { found, hold, verdicts }
import ./helpers/plant { Plant, test_packs }
import ./helpers/rig { Rig, Sample, ScriptedHead, clean_pack, leaning_pack, piece_pack, quick }

// It has learned an angle of 90 degrees and a limit across of 40, and has passed a test. With
// groups of 1, the next pack is number 6, and with groups of 2 it's number 8.
fn Rig.following(
  max_turn_degrees: Int = 2,
  packs_per_group: Size = 1,
  schedule: Schedule = Schedule {},
) -> Rig {
  learning = Learning { packs_per_group, max_turn_degrees }
  Rig.tested(Settings { ..quick, learning, schedule })
}

const turned: Event = :notice(:product_turned)

fn Rig.lean(edit self, lean: i16) -> List<Event> { @send(leaning_pack(lean)) }

test "the direction follows up to the bound, and goes further only after a test" {
  var rig = Rig.following()
  expect rig.lean(14) == [:verdict(6, :pass)] and rig.is_at(90.802)
  expect rig.lean(28) == [:verdict(7, :pass), turned] and rig.is_at(91.604)
  expect rig.lean(42) == [:verdict(8, :pass)] and rig.is_at(92.0)
  expect rig.lean(56) == [:verdict(9, :metal)]
  rig.pass_test()
  expect rig.lean(42) == [:verdict(13, :pass)] and rig.is_at(92.405)
  expect rig.lean(56) == [:verdict(14, :pass), turned] and rig.is_at(93.205)
}

test "with a bound of 0, the direction stays as it was learned" {
  var rig = Rig.following(max_turn_degrees: 0)
  expect rig.lean(14) == [:verdict(6, :pass)] and rig.is_at(90.0)
  expect rig.lean(28) == [:verdict(7, :metal)] and rig.is_at(90.0)
}

test "the direction comes back from one bound and stops at the other, even across 0 degrees" {
  is_swapped = each(false, true)
  learning = Learning { packs_per_group: 1, max_turn_degrees: 2 }
  var rig = Rig.learned(Settings { ..quick, learning }, swapped_if(is_swapped, clean_pack()))
  rig.pass_test()
  expect rig.is_at(if is_swapped { 0.0 } else { 90.0 })

  angles = if is_swapped {
    [0.802, 1.604, 2.0, 1.604, 0.802, 0.0, 179.198, 178.396, 178.0]
  } else {
    [89.198, 88.396, 88.0, 88.396, 89.198, 90.0, 90.802, 91.604, 92.0]
  }

  for at, lean in [i16(-14), -28, -42, -28, -14, 0, 14, 28, 42] {
    notices: List<Event> = if at == 1 { [turned] } else { [] }
    expect rig.send(swapped_if(is_swapped, leaning_pack(lean)))
      == verdicts(6 + at, 6 + at, :pass) + notices
    expect rig.is_at(angles[at])
  }
}

fn swapped_if(is_swapped: Bool, samples: [Sample]) -> List<Sample> {
  samples.map(((x, y)) => if is_swapped { (y, x) } else { (x, y) })
}

test "no pack that's rejected moves the direction" {
  var rig = Rig.following()
  expect rig.lean(28) == [:verdict(6, :metal)] and rig.is_at(90.0)
  rig.head.is_occupied = true
  rig.head.queue_burst(leaning_pack(14), is_overloaded: true)
  rig.head.end_pack()
  expect rig.poll() == [:verdict(7, :unreadable(:overloaded))] and rig.is_at(90.0)
  expect rig.send([(-14, 1000), (14, -1000)]) == [:verdict(8, :unreadable(:incomplete))]
  expect rig.is_at(90.0)
  expect rig.send([(10, 0), (-10, 0), (-6, 400), (6, -400)]) == [:verdict(9, :unreadable(:weak))]
  expect rig.is_at(90.0)
  expect rig.lean(0) == [:verdict(10, :pass)] and rig.is_at(90.0)
}

test "a balance and a successful test keep a partly filled group" {
  var rig = Rig.following(packs_per_group: 2)
  expect rig.lean(14) == [:verdict(8, :pass)] and rig.is_at(90.0)
  rig.driver.rebalance()
  rig.finish_balance()
  rig.pass_test()
  expect rig.lean(14) == [:verdict(12, :pass)] and rig.is_at(90.802)
}

test "a hold drops a partly filled group, and held packs don't count toward the next" {
  var rig = Rig.following(packs_per_group: 2)
  expect rig.lean(14) == [:verdict(8, :pass)]
  expect rig.begin_test() == 9
  expect rig.lean(14)
    == [:verdict(9, :test_piece(:ferrous, :missed)), hold(8, 9, :missed(:ferrous))]

  _ = rig.send(piece_pack, 2)
  expect rig.send(leaning_pack(14), 2) == verdicts(12, 13, :held) and rig.is_at(90.0)
  rig.pass_test()
  expect rig.lean(14) == [:verdict(17, :pass)] and rig.is_at(90.0)
  expect rig.lean(14) == [:verdict(18, :pass)] and rig.is_at(90.802)
}

test "the pack after a full group is judged on the new direction, even if it was already queued" {
  var rig = Rig.following()
  for lean in [i16(14), 28] {
    rig.head.is_occupied = true
    rig.head.queue_burst(leaning_pack(lean))
    rig.head.packs_out += 1
  }

  rig.head.is_occupied = false
  expect rig.poll() == verdicts(6, 7, :pass) + [turned]
}

test "a test that's begun before a group fills is judged on that group's direction" {
  var rig = Rig.following()
  rig.head.queue_pack(leaning_pack(14))
  expect rig.begin_test() == 7

  // This would be found at 90 degrees.
  expect rig.lean(28)[..2] == [:verdict(6, :pass), :verdict(7, :test_piece(:ferrous, :missed))]
}

test "product_turned needs a turn of over half the bound, on either side" {
  // These lean 0.46, 0.52, 0.97 and 1.03 degrees.
  (bound, lean, has_notice) = each((1, 8, false), (1, 9, true), (2, 17, false), (2, 18, true))
  var rig = Rig.following(max_turn_degrees: bound)
  expect rig.lean(i16(lean * each(1, -1))).has(turned) == has_notice
}

test "product_turned comes after test_due, and moves no deadline" {
  var rig = Rig.following(schedule: Schedule { packs_between_tests: 2, grace_packs: 1 })
  expect rig.lean(14) + rig.lean(28) == verdicts(6, 7, :pass) + [:notice(:test_due), turned]
  expect rig.send(leaning_pack(28), 2)
    == [:verdict(8, :pass), :verdict(9, :held), hold(6, 9, :overdue)]
}

test "test_due and product_turned come before a restart's hold, even after a refused test" {
  var rig = Rig.following(schedule: Schedule { packs_between_tests: 2 })
  expect rig.lean(14) == [:verdict(6, :pass)]
  rig.head.queue_pack(leaning_pack(28))
  expect rig.poll_once() == :verdict(7, :pass)
  rig.head = ScriptedHead {}
  if each(false, true) { expect rig.begin_test() fails :head_restarted }
  expect rig.poll_once() == :notice(:test_due)
  expect rig.poll_once() == turned
  expect rig.poll_once() == hold(6, 7, :restarted)
  expect rig.poll_once() fails HeadRestarted {}
}

test "a spoiled test doesn't move the bound, or allow a second product_turned" {
  var rig = Rig.following()
  expect (rig.lean(14) + rig.lean(28)).last() == turned
  _ = rig.begin_test()
  expect (rig.send(piece_pack, 2) + rig.send([])).last() == :notice(:test_spoiled)
  expect rig.send(leaning_pack(42), 3) == verdicts(11, 13, :held) and rig.is_at(91.604)
  expect rig.lean(42) == [:verdict(14, :pass)] and rig.is_at(92.0)
}

test "a canceled test moves neither the direction nor the bound" {
  var rig = Rig.following()
  expect rig.lean(14) == [:verdict(6, :pass)] and rig.is_at(90.802)
  expect rig.begin_test() == 7
  expect rig.send(piece_pack, 2).last() == found(8, :non_ferrous)
  rig.cancel_test()
  expect rig.is_at(90.802)
  expect rig.lean(28) == [:verdict(9, :pass), turned] and rig.is_at(91.604)
  expect rig.lean(42) == [:verdict(10, :pass)] and rig.is_at(92.0)
}

test "a canceled test keeps a partly filled group" {
  var rig = Rig.following(packs_per_group: 2)
  expect rig.lean(14) == [:verdict(8, :pass)]
  expect rig.begin_test() == 9
  expect rig.send(piece_pack) == [found(9, :ferrous)]
  rig.cancel_test()
  expect rig.is_at(90.0)
  expect rig.lean(14) == [:verdict(10, :pass)] and rig.is_at(90.802)
}

// Shrimp that turn slowly as they warm, on the simulator.

fn shrimp_at(degrees: F64) -> Echo { Echo { ..Pack {}.shrimp, degrees } }

test "a turn of 2 degrees is followed, and stainless steel is still found" {
  var plant = Plant.with_defaults(max_turn_degrees: 3), packs = List<Pack>()
  for number in 1..=2000 {
    metal = if number % 100 == 0 { simulator.stainless } else { none }
    packs.push(Pack { shrimp: shrimp_at(70.0 + F64(number) / 1000.0), metal })
  }

  events = plant.send(packs)
  for number in 100..=2000 by 100 { expect events.has(:verdict(53 + number, :metal)) }
  expect events.count(event => event is :verdict(_, :metal)) <= 20 + 10
  expect events.count(event => event is :verdict(_, :metal | :pass)) == 2000
  expect events.filter(event => event is not :verdict(_, _)) == [:notice(:product_turned)]
  expect plant.driver.direction_degrees() is some(angle) and 71.8 < angle < 72.2
}

test "a long turn toward stainless steel ends in a missed piece, and its hold" {
  set_time_limit(120s)
  var plant = Plant.with_defaults(max_turn_degrees: 2), good_test = 53
  for number in 1..=6000 {
    shrimp = shrimp_at(70.0 - F64(number) / 200.0)
    if not plant.send([Pack { shrimp }]).has(:notice(:product_turned)) { continue }

    var pieces = test_packs
    for edit piece in pieces { piece.shrimp = shrimp }
    events = plant.run_test(pieces)
    last_pack = plant.line.packs_out
    if events.last() == :notice(:test_succeeded) {
      good_test = last_pack
      continue
    }

    expect events[2..] == [
      :verdict(last_pack, :test_piece(:stainless, :missed)),
      hold(good_test + 1, last_pack, :missed(:stainless)),
    ]

    expect plant.driver.direction_degrees() is some(angle) and 42.0 < angle < 58.0
    return
  }

  panic("no test missed the stainless piece")
}
