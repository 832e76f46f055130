// The schedule of tests, and the holds that a missed piece or an overdue test gives. The hold for a
// restart is in restarts.tests.

import metalcheck { Piece }
import metalcheck/simulator { Echo, Pack }
import ./helpers/events { found, hold, unread, verdicts, without_verdicts }
import ./helpers/plant { Plant, clean, test_packs }
import ./helpers/rig { Rig, clean_pack, due_after, metal_pack, piece_pack }

test "nothing passes until the first test has succeeded" {
  var plant = Plant.learned()
  expect plant.send([clean, test_packs[0]]) == [:verdict(11, :held), :verdict(12, :metal)]
  expect plant.run_test() == [
    found(13, :ferrous),
    found(14, :non_ferrous),
    found(15, :stainless),
    :notice(:test_succeeded),
  ]

  expect plant.send([clean]) == [:verdict(16, :pass)]
}

test "missing any piece holds the packs since the last successful test, and those that follow" {
  var plant = Plant.tested(), packs = test_packs
  piece = each(Piece.all)
  packs[Int(piece)] = clean
  expect plant.send([clean, clean]) == [:verdict(14, :pass), :verdict(15, :pass)]
  expect without_verdicts(plant.run_test(packs)) == [hold(14, 16 + Int(piece), :missed(piece))]
  expect plant.send([clean]) == [:verdict(19, :held)]
}

test "a hold reaches back past a failed test, but not past a successful one" {
  var plant = Plant.tested()
  deaf_test = [test_packs[0], test_packs[1], clean]
  expect plant.run_test(deaf_test).last() == hold(14, 16, :missed(:stainless))
  expect plant.run_test(deaf_test).last() == hold(14, 19, :missed(:stainless))
  expect plant.run_test().last() == :notice(:test_succeeded)
  expect plant.send([clean]) == [:verdict(23, :pass)]
  expect plant.run_test(deaf_test).last() == hold(23, 26, :missed(:stainless))
}

test "metal that a weakened head let through is held at the next test" {
  var plant = Plant.tested()
  plant.line.faults.gain = 0.2

  // It's so salty that its signal is still within the limits.
  briny = Pack { shrimp: Echo { counts: 21_000.0, degrees: 70.0 }, metal: simulator.stainless }
  expect plant.send([briny]) == [:verdict(14, :pass)]
  expect plant.run_test().last() == hold(14, 17, :missed(:stainless))
}

test "a test comes due, and counts as missed if it isn't run" {
  var plant = Plant.tested()
  expect plant.send(List.filled(8, clean))[7..] == [:verdict(21, :pass), :notice(:test_due)]
  expect plant.send(List.filled(6, clean))[3..]
    == [:verdict(25, :pass), :verdict(26, :held), hold(14, 26, :overdue), :verdict(27, :held)]
}

test "a test just after the last pack of grace is in time" {
  var plant = Plant.tested()
  expect plant.send(List.filled(12, clean)).last() == :verdict(25, :pass)
  expect without_verdicts(plant.run_test()) == [:notice(:test_succeeded)]
}

test "an unreadable piece spoils the test, and leaves its deadline alone" {
  var plant = Plant.tested(), packs = test_packs
  packs[each(0..3)].metal = Echo { counts: 60_000.0, degrees: 0.0 }
  expect without_verdicts(plant.run_test(packs)) == [:notice(:test_spoiled)]
  expect plant.send(List.filled(10, clean)).last_items(3)
    == [:verdict(25, :pass), :verdict(26, :held), hold(14, 26, :overdue)]
}

test "if a spoiled test took the due pack, test_due comes once, with the next ordinary pack" {
  var rig = Rig.tested(due_after(3, grace_packs: 6))
  expect rig.send(clean_pack()) == [:verdict(6, :pass)]
  expect rig.begin_test() == 7
  expect without_verdicts(rig.send([]) + rig.send(metal_pack(), 2)) == [:notice(:test_spoiled)]
  expect rig.send(clean_pack()) == [:verdict(10, :held), :notice(:test_due)]
  expect rig.send(clean_pack(), 4) == verdicts(11, 14, :pass)
  expect rig.send(clean_pack()) == [:verdict(15, :held), hold(6, 15, :overdue)]
}

test "by default a test is due after 6,000 packs, and all of them are held 600 later" {
  before = each(0, 5_000_000_000)
  var rig = Rig.tested(packs_out: before)
  good_test = before + 5
  events = rig.send(clean_pack(), 6602)
  expect events.count(event => event is :verdict(_, :pass)) == 6600
  expect events[5999..6001] == [:verdict(good_test + 6000, :pass), :notice(:test_due)]
  expect events[6601..] == [
    :verdict(good_test + 6601, :held),
    hold(good_test + 1, good_test + 6601, :overdue),
    :verdict(good_test + 6602, :held),
  ]

  expect rig.driver.last_good_test() == good_test and not rig.driver.is_trusted()
}

test "a missed piece holds every pack of a long run" {
  var rig = Rig.tested()
  packs = each(6000, 10_000)
  _ = rig.send(clean_pack(), packs)
  expect rig.begin_test() == packs + 6
  expect rig.send(clean_pack()).last() == hold(6, packs + 6, :missed(:ferrous))
}

test "a pack that's rejected anyway still brings the hold for an overdue test" {
  var rig = Rig.tested(due_after(1, grace_packs: 0))
  expect rig.send(clean_pack()) == [:verdict(6, :pass), :notice(:test_due)]
  expect rig.send(each(metal_pack(), [])).last() == hold(6, 7, :overdue)
}

test "beginning a test doesn't put off the deadline for the packs ahead of it" {
  var rig = Rig.tested(due_after(1, grace_packs: 0))
  for _ in 0..2 { rig.head.queue_pack(clean_pack()) }
  expect rig.begin_test() == 8
  expect without_verdicts(rig.send(metal_pack(), 3))
    == [:notice(:test_due), hold(6, 7, :overdue), :notice(:test_succeeded)]
  expect rig.driver.last_good_test() == 10
}

test "if a spoiled test runs up to the deadline, the next pack brings the hold and no test_due" {
  var rig = Rig.tested(due_after(2, grace_packs: 2))
  expect rig.send(clean_pack()) == [:verdict(6, :pass)]
  expect rig.begin_test() == 7
  expect rig.send([]) + rig.send(piece_pack, 2)
    == [unread(7, :ferrous), found(8, :non_ferrous), found(9, :stainless), :notice(:test_spoiled)]
  expect rig.driver.is_trusted()
  expect rig.send(clean_pack(), 2)
    == [:verdict(10, :held), hold(6, 10, :overdue), :verdict(11, :held)]
}
