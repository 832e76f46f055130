import metalcheck/simulator { Echo, Faults, Line, Pack }
import ./helpers/events { verdicts }
import ./helpers/plant { Plant, clean }

test "clean packs pass, even if they touch" {
  var plant = Plant.tested()
  expect plant.send([clean, Pack { gap: 0 }]) == [:verdict(14, :pass), :verdict(15, :pass)]
}

test "each metal is found anywhere in a pack, and isn't blamed on the packs that touch it" {
  var plant = Plant.tested()
  metal = each(simulator.ferrous, simulator.non_ferrous, simulator.stainless)
  tainted = Pack { metal, metal_position: each(0.0, 0.2, 0.5, 1.0), gap: 0 }
  expect plant.send([clean, tainted, Pack { gap: 0 }])
    == [:verdict(14, :pass), :verdict(15, :metal), :verdict(16, :pass)]
}

test "a large piece at just the product's angle is found" {
  var plant = Plant.tested()
  expect plant.send([Pack { metal: Echo { counts: 15_000.0, degrees: 70.0 } }])
    == [:verdict(14, :metal)]
}

test "a pack that clips the converter doesn't pass" {
  var plant = Plant.tested()
  expect plant.send([Pack { shrimp: Echo { counts: 50_000.0, degrees: 70.0 } }, clean])
    == [:verdict(14, :unreadable(:overloaded)), :verdict(15, :pass)]
}

test "a pack with one overloaded sample doesn't pass" {
  var plant = Plant.tested()
  plant.send_halfway()
  plant.line.faults.is_overloaded = true
  plant.line.run(1)
  plant.line.faults.is_overloaded = false
  expect plant.send([clean]) == [:verdict(14, :unreadable(:overloaded)), :verdict(15, :pass)]
}

test "a pack with one lost sample doesn't pass" {
  var plant = Plant.tested()
  plant.send_halfway()
  plant.line.faults.is_losing_samples = true
  plant.line.run(1)
  plant.line.faults.is_losing_samples = false
  expect plant.send([clean]) == [:verdict(14, :unreadable(:incomplete)), :verdict(15, :pass)]
}

test "a pack with too few samples doesn't pass" {
  var plant = Plant.tested()
  expect plant.send([Pack { samples: 149 }, Pack { samples: 150 }])
    == [:verdict(14, :unreadable(:incomplete)), :verdict(15, :pass)]
}

test "packs get their verdicts though no sample ever comes" {
  var plant = Plant.tested()
  plant.line.faults.is_losing_samples = true
  expect plant.send([clean, clean])
    == [:verdict(14, :unreadable(:incomplete)), :verdict(15, :unreadable(:incomplete))]
}

test "after a late poll, the packs that fitted in the queue pass, and the rest are incomplete" {
  var plant = Plant.tested()
  for _ in 0..4 { plant.line.feed(Pack { samples: 350 }) }
  plant.line.run(3000)
  expect plant.poll() == [
    :verdict(14, :pass),
    :verdict(15, :pass),
    :verdict(16, :unreadable(:incomplete)),
    :verdict(17, :unreadable(:incomplete)),
  ]
}

test "a flawed reading isn't learned from" {
  var plant = Plant.balanced()
  expect plant.send(List.filled(9, clean)).all(event => event is :verdict(_, :reference))
  expect plant.send([Pack { samples: 20 }, clean])
    == [:verdict(10, :unreadable(:incomplete)), :verdict(11, :reference), :notice(:learned)]
}

test "a balance that's asked for with a pack inside costs no pack its pass" {
  var plant = Plant.tested()
  plant.send_halfway()
  plant.driver.rebalance()
  expect plant.send([Pack { gap: 0 }])
    == [:verdict(14, :pass), :notice(:balanced), :verdict(15, :pass)]
}

test "a pack that gets past the gate during a balance doesn't pass, and the balance waits for it" {
  var plant = Plant.tested()
  plant.driver.rebalance()
  expect plant.run(200) == []
  plant.line.faults.is_gate_stuck_open = true
  plant.send_halfway()
  plant.line.faults.is_gate_stuck_open = false
  expect plant.send([clean])
    == [:verdict(14, :unreadable(:unbalanced)), :notice(:balanced), :verdict(15, :pass)]
}

test "a failed balance stops the packs until another succeeds" {
  var plant = Plant.tested()
  plant.line.faults.imbalance.counts = 150_000.0
  plant.line.feed()
  expect plant.run(6000) == [:notice(:balance_failed)]
  plant.line.faults.imbalance.counts = 20_000.0
  plant.driver.rebalance()
  expect plant.send([]) == [:notice(:balanced), :verdict(14, :pass)]
}

test "a driver that starts on a running line begins with the pack that's inside" {
  var line = Line.new(1)
  for _ in 0..3 { line.feed() }
  line.run(500)
  var plant = Plant.on(line)
  expect plant.send([])
    == [:verdict(2, :unreadable(:unbalanced)), :notice(:balanced), :verdict(3, :reference)]
}

test "a driver starts on a slow bus, and doesn't wait for the packs that had already left" {
  var line = Line.new(1)
  for _ in 0..3 { line.feed() }
  line.run(each(630, 5000))
  line.faults.bus_delay = 3
  var plant = Plant.on(line)
  expect plant.run(4000).first() == :notice(:balanced)
}

test "on a slow bus, no pack slips in between the check of the aperture and a trim's write" {
  var plant = Plant.tested()
  plant.line.feed()
  plant.line.feed(Pack { gap: each(0..40) })
  while plant.line.packs_out < 14 { plant.line.run(1) }
  plant.line.faults.bus_delay = 3
  plant.driver.rebalance()
  events = plant.poll() + plant.run(5000)
  expect events.size == 3 and events.has(:notice(:balanced))
  expect events.has(:verdict(14, :pass)) and events.has(:verdict(15, :pass))
}

test "a balance ends on a slow bus, where the queue is never empty" {
  var plant = Plant.with_defaults()
  plant.line.faults.bus_delay = 3
  plant.send_halfway()
  plant.driver.rebalance()
  expect plant.send(List.filled(19, clean))
    == [:verdict(54, :pass), :notice(:balanced)] + verdicts(55, 73, :pass)
}

test "each balance that can't go on is reported once, and finishes when it can" {
  var plant = Plant.tested()
  fault = each(Faults { is_losing_samples: true }, Faults { is_gate_stuck_open: true })
  for _ in 0..2 {
    plant.line.faults = fault
    plant.driver.rebalance()
    expect plant.run(9000) == []
    expect plant.run(15_000) == [:notice(:balance_slow)]
    plant.line.faults = Faults {}
    expect plant.run(4000) == [:notice(:balanced)]
  }
}
