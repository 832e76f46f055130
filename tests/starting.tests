// A new driver, on a line that's already running.

import metalcheck { Event }
import metalcheck/simulator { Line }
import ./helpers/plant { Plant }
import ./helpers/rig { Rig, clean_pack, piece_pack }

test "a driver that starts on a running line begins with the pack that's inside" {
  var line = Line.new(1)
  for _ in 0..3 { line.feed() }
  line.run(500)
  var plant = Plant.on(line)
  expect plant.send([])
    == [:verdict(2, :unreadable(:unbalanced)), :notice(:balanced), :verdict(3, :reference)]
}

test "a driver starts on a slow bus, and doesn't wait for the packs that had already left" {
  var line = Line.new(1)
  for _ in 0..3 { line.feed() }
  line.run(each(630, 5000))
  line.faults.bus_delay = 3
  var plant = Plant.on(line)
  expect plant.run(4000).first() == :notice(:balanced)
}

test "a pack that leaves between two drivers gets no verdict from either" {
  var rig = Rig.tested()
  rig.head.queue_pack(piece_pack)
  rig.start_new_driver()
  expect rig.driver.packs_judged() == 6 and rig.driver.last_good_test() == 6
  expect not rig.driver.is_trusted()
  expect rig.run_empty(400) == [:notice(:balanced)]
  expect rig.send(clean_pack()) == [:verdict(7, :reference)]
}

test "a new driver's balance waits for a pack that only the samples from before its start show" {
  var rig = Rig.tested()
  rig.head.queue_hidden_pack(clean_pack())
  rig.start_new_driver()
  rig.expect_balance_to_wait(:unbalanced)
}

test "a new driver isn't stalled by a hand whose samples the old one has read" {
  var rig = Rig.with_hidden_pack(each(true, false))
  rig.start_new_driver()
  rig.finish_balance()
  expect rig.send(clean_pack()) == [:verdict(6, :reference)]
}

test "a hand that no driver has read stalls a new driver's balance, but not the next driver's" {
  var rig = Rig.tested()
  trims_written = rig.head.trims_written
  rig.head.queue_hidden_pack(clean_pack())
  rig.start_new_driver()
  expect rig.run_empty(400) == [:notice(:balance_slow)]
  expect rig.head.trims_written == trims_written
  rig.start_new_driver()
  expect rig.run_empty(400) == [:notice(:balanced)]
  expect rig.send(clean_pack()) == [:verdict(6, :reference)]
}

// Polls this many times, with 32 samples of the empty aperture before each.
fn Rig.run_empty(edit self, polls: Size) -> List<Event> {
  var events = List<Event>()
  for _ in 0..polls {
    @head.queue_silence()
    events.append(@poll())
  }

  events
}
