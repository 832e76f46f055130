// Canceling a test. What that does to following is in following.tests.

import metalcheck { Finding, HeadRestarted, Verdict }
import ./helpers/events { all_found, failure_text, found, hold, unread, verdicts }
import ./helpers/plant { Plant, clean, test_packs }
import ./helpers/rig { Rig, ScriptedHead, clean_pack, due_after, piece_pack }

test "after a test is canceled at once, its packs are ordinary ones" {
  var rig = Rig.tested()
  expect rig.send(clean_pack(), 2) == verdicts(6, 7, :pass)
  expect rig.begin_test() == 8
  rig.cancel_test()
  expect rig.poll() == []
  expect rig.send(clean_pack(), 2) == verdicts(8, 9, :pass)
  expect rig.send(piece_pack) == [:verdict(10, :metal)]
  expect rig.driver.last_good_test() == 5
}

test "the test after a canceled one needs all three pieces again" {
  var rig = Rig.tested()
  expect rig.begin_test() == 6
  expect rig.send(piece_pack) == [found(6, :ferrous)]
  rig.cancel_test()
  expect rig.send(clean_pack()) == [:verdict(7, :pass)]
  expect rig.begin_test() == 8
  expect rig.send(piece_pack, 2) == [found(8, :ferrous), found(9, :non_ferrous)]
  expect rig.driver.last_good_test() == 5
  expect rig.send(piece_pack) == [found(10, :stainless), :notice(:test_succeeded)]
  expect rig.driver.last_good_test() == 10
}

test "a cancel is refused during learning, after a successful test, and after another cancel" {
  var rig = Rig.balanced()
  expect rig.cancel_test() fails :no_test
  expect rig.send(clean_pack(), 2).last() == :notice(:learned)
  rig.pass_test()
  expect rig.cancel_test() fails :no_test
  expect rig.begin_test() == 6
  rig.cancel_test()
  expect rig.cancel_test() fails :no_test
  expect rig.send(clean_pack()) == [:verdict(6, :pass)]
}

test "if the first test is canceled, packs are held until another succeeds" {
  var rig = Rig.learned()
  expect rig.begin_test() == 3
  expect rig.send(piece_pack, 2) == [found(3, :ferrous), found(4, :non_ferrous)]
  rig.cancel_test()
  expect rig.send(clean_pack()) == [:verdict(5, :held)]
  expect rig.begin_test() == 6
  expect rig.send(piece_pack, 3) == all_found(6) + [:notice(:test_succeeded)]
  expect rig.send(clean_pack()) == [:verdict(9, :pass)]
}

test "canceling moves no deadline, and test_due isn't given again" {
  var rig = Rig.tested(due_after(2, grace_packs: 2))
  expect rig.send(clean_pack(), 2) == verdicts(6, 7, :pass) + [:notice(:test_due)]
  expect rig.begin_test() == 8
  expect rig.send(piece_pack) == [found(8, :ferrous)]
  rig.cancel_test()
  expect rig.send(clean_pack()) == [:verdict(9, :pass)]
  expect rig.send(clean_pack()) == [:verdict(10, :held), hold(6, 10, :overdue)]
}

test "if a canceled test took the due pack, test_due comes once, with the next ordinary pack" {
  var rig = Rig.tested(due_after(2, grace_packs: 2))
  rig.head.queue_pack(clean_pack())
  expect rig.begin_test() == 7
  rig.head.queue_pack(piece_pack)
  var events = if each(false, true) { rig.poll() } else { [] }
  rig.cancel_test()
  events.append(rig.poll())
  expect events == [:verdict(6, :pass), found(7, :ferrous)]
  expect rig.send(clean_pack(), 3) == [
    :verdict(8, :pass),
    :notice(:test_due),
    :verdict(9, :pass),
    :verdict(10, :held),
    hold(6, 10, :overdue),
  ]
}

test "a test_due that a canceled test put off isn't carried past a successful test" {
  var rig = Rig.tested(due_after(1, grace_packs: 2))
  expect rig.begin_test() == 6
  expect rig.send(piece_pack) == [found(6, :ferrous)]
  rig.cancel_test()
  rig.pass_test()
  expect rig.send(clean_pack(), 2) == [:verdict(10, :pass), :notice(:test_due), :verdict(11, :pass)]
}

test "a cancel is refused once the head has restarted, even if it's the first call to see that" {
  var rig = Rig.tested()
  expect rig.send(clean_pack()) == [:verdict(6, :pass)]
  expect rig.begin_test() == 7
  rig.head = ScriptedHead {}
  if each(false, true) {
    expect rig.cancel_test() fails :head_restarted
    expect rig.head.is_gate_closed
  }

  expect rig.poll_once() == hold(6, 6, :restarted)
  expect rig.poll_once() fails HeadRestarted {}
  expect rig.cancel_test() fails :head_restarted
}

test "a test that's begun by mistake 500 packs after a good one puts none of them on hold" {
  var plant = Plant.with_defaults()
  expect plant.send(List.filled(500, clean)) == verdicts(54, 553, :pass)
  expect plant.begin_test() == 554
  plant.cancel_test()
  expect plant.send(List.filled(10, clean)) == verdicts(554, 563, :pass)
}

test "a pack that's inside at the cancel is still judged as its piece, so a miss gives its hold" {
  var plant = Plant.tested()
  expect plant.send([clean]) == [:verdict(14, :pass)]
  expect plant.begin_test() == 15
  plant.line.faults.gain = 0.0
  plant.send_halfway(test_packs[0])
  plant.cancel_test()
  expect plant.send([])
    == [:verdict(15, :test_piece(:ferrous, :missed)), hold(14, 15, :missed(:ferrous))]

  plant.line.faults.gain = 1.0
  expect plant.send([clean]) == [:verdict(16, :held)]
}

test "a test that's canceled with all its pieces in, but not yet polled, ends with no notice" {
  var rig = Rig.tested()
  expect rig.begin_test() == 6
  last: Finding = each(:found, :unreadable(:incomplete))
  for _ in 0..2 { rig.head.queue_pack(piece_pack) }
  rig.head.queue_pack(if last is :found { piece_pack } else { [] })
  rig.cancel_test()
  next: Verdict = if last is :found { :pass } else { :held }
  expect rig.send(clean_pack())
    == all_found(6)[..2] + [:verdict(8, :test_piece(:stainless, last)), :verdict(9, next)]
  expect rig.driver.last_good_test() == 5
}

test "a test can be begun before the pieces of canceled ones have had their verdicts" {
  var rig = Rig.tested()
  for first in [6, 8] {
    expect rig.begin_test() == first
    for _ in 0..2 { rig.head.queue_pack(piece_pack) }
    rig.cancel_test()
  }

  expect rig.begin_test() == 10
  expect rig.send(piece_pack, 3)
    == all_found(6)[..2] + all_found(8)[..2] + all_found(10) + [:notice(:test_succeeded)]
}

test "canceling takes back no hold, even one that's yet to be polled" {
  var rig = Rig.tested()
  expect rig.begin_test() == 6
  rig.head.queue_pack(clean_pack())
  expect rig.poll_once() == :verdict(6, :test_piece(:ferrous, :missed))
  rig.cancel_test()
  expect rig.send(clean_pack()) == [hold(6, 6, :missed(:ferrous)), :verdict(7, :held)]
}

test "a piece that the eyes have lost sight of at the cancel doesn't pass, polled or not" {
  var rig = Rig.tested()
  expect rig.begin_test() == 6
  rig.head.queue_hidden_pack(piece_pack)
  is_polled = each(false, true)
  if is_polled { expect rig.poll() == [] }
  rig.cancel_test()
  expect rig.send(clean_pack(), 2)
    == if is_polled {
      [unread(6, :ferrous), :verdict(7, :held)]
    } else {
      [:verdict(6, :unreadable(:incomplete)), :verdict(7, :pass)]
    }
}

test "a test that skips a hidden pack can be canceled, and another run, all before a poll" {
  var rig = Rig.tested()
  rig.head.queue_hidden_pack(clean_pack())
  expect rig.begin_test() == 6
  rig.head.end_pack()
  rig.head.queue_pack(piece_pack)
  rig.cancel_test()
  rig.head.queue_pack(clean_pack())
  expect rig.begin_test() == 9
  for _ in 0..3 { rig.head.queue_pack(piece_pack) }
  expect rig.poll()
    == [:verdict(6, :unreadable(:incomplete)), found(7, :ferrous), :verdict(8, :pass)]
      + all_found(9)
      + [:notice(:test_succeeded)]
}

test "each refusal has its text, and after a restart a second test is still test_under_way" {
  var rig = Rig.tested()
  restarted = "the detector head restarted, and needs a new driver"
  expect failure_text(() => rig.cancel_test()) == "there's no test to cancel"
  expect rig.begin_test() == 6
  expect failure_text(() => { _ = rig.begin_test() }) == "a test is under way"
  rig.head.clock = 0
  expect failure_text(() => { _ = rig.poll_once() }) == restarted
  expect failure_text(() => rig.cancel_test()) == restarted
  expect failure_text(() => { _ = rig.begin_test() }) == "a test is under way"
}
