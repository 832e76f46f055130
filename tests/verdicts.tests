import metalcheck/simulator { Echo, Line, Pack }
import ./plant { Plant }

const clean: Pack = Pack {}

test "clean packs pass, even if they touch" {
  var plant = Plant.learned()
  expect plant.send([clean, Pack { gap: 0 }]) == [:verdict(11, :pass), :verdict(12, :pass)]
}

test "each metal is found anywhere in a pack, and isn't blamed on the packs that touch it" {
  var plant = Plant.learned()
  metal = each(simulator.ferrous, simulator.non_ferrous, simulator.stainless)
  tainted = Pack { metal, metal_position: each(0.0, 0.2, 0.5, 1.0), gap: 0 }
  expect plant.send([clean, tainted, Pack { gap: 0 }])
    == [:verdict(11, :pass), :verdict(12, :metal), :verdict(13, :pass)]
}

test "a large piece at just the product's angle is found" {
  var plant = Plant.learned()
  expect plant.send([Pack { metal: Echo { counts: 15_000.0, degrees: 70.0 } }])
    == [:verdict(11, :metal)]
}

test "a pack that clips the converter doesn't pass" {
  var plant = Plant.learned()
  expect plant.send([Pack { shrimp: Echo { counts: 50_000.0, degrees: 70.0 } }, clean])
    == [:verdict(11, :unreadable(:overloaded)), :verdict(12, :pass)]
}

test "a pack with one overloaded sample doesn't pass" {
  var plant = Plant.learned()
  plant.send_halfway()
  plant.line.faults.is_overloaded = true
  plant.line.run(1)
  plant.line.faults.is_overloaded = false
  expect plant.send([clean]) == [:verdict(11, :unreadable(:overloaded)), :verdict(12, :pass)]
}

test "a pack with one lost sample doesn't pass" {
  var plant = Plant.learned()
  plant.send_halfway()
  plant.line.faults.is_losing_samples = true
  plant.line.run(1)
  plant.line.faults.is_losing_samples = false
  expect plant.send([clean]) == [:verdict(11, :unreadable(:incomplete)), :verdict(12, :pass)]
}

test "a pack with too few samples doesn't pass" {
  var plant = Plant.learned()
  expect plant.send([Pack { samples: 149 }, Pack { samples: 150 }])
    == [:verdict(11, :unreadable(:incomplete)), :verdict(12, :pass)]
}

test "packs get their verdicts though no sample ever comes" {
  var plant = Plant.learned()
  plant.line.faults.is_losing_samples = true
  expect plant.send([clean, clean])
    == [:verdict(11, :unreadable(:incomplete)), :verdict(12, :unreadable(:incomplete))]
}

test "after a late poll, the packs that fitted in the queue pass, and the rest are incomplete" {
  var plant = Plant.learned()
  for _ in 0..4 { plant.line.feed(Pack { samples: 350 }) }
  plant.line.run(3000)
  expect plant.poll() == [
    :verdict(11, :pass),
    :verdict(12, :pass),
    :verdict(13, :unreadable(:incomplete)),
    :verdict(14, :unreadable(:incomplete)),
  ]
}

test "a flawed reading isn't learned from" {
  var plant = Plant.balanced()
  expect plant.send(List.filled(9, clean)).all(event => event is :verdict(_, :reference))
  expect plant.send([Pack { samples: 20 }, clean])
    == [:verdict(10, :unreadable(:incomplete)), :verdict(11, :reference), :notice(:learned)]
}

test "a balance that's asked for with a pack inside costs no pack its pass" {
  var plant = Plant.learned()
  plant.send_halfway()
  plant.driver.rebalance()
  expect plant.send([Pack { gap: 0 }])
    == [:verdict(11, :pass), :notice(:balanced), :verdict(12, :pass)]
}

test "a pack that gets past the gate during a balance doesn't pass, and the balance waits for it" {
  var plant = Plant.learned()
  plant.driver.rebalance()
  expect plant.run(200) == []
  plant.line.faults.is_gate_stuck_open = true
  plant.send_halfway()
  plant.line.faults.is_gate_stuck_open = false
  expect plant.send([clean])
    == [:verdict(11, :unreadable(:unbalanced)), :notice(:balanced), :verdict(12, :pass)]
}

test "a failed balance stops the packs until another succeeds" {
  var plant = Plant.learned()
  plant.line.faults.imbalance.counts = 150_000.0
  plant.line.feed()
  expect plant.run(6000) == [:notice(:balance_failed)]
  plant.line.faults.imbalance.counts = 20_000.0
  plant.driver.rebalance()
  expect plant.send([]) == [:notice(:balanced), :verdict(11, :pass)]
}

test "a driver that starts on a running line begins with the pack that's inside" {
  var line = Line.new(1)
  for _ in 0..3 { line.feed() }
  line.run(500)
  var plant = Plant.on(line)
  expect plant.send([])
    == [:verdict(2, :unreadable(:unbalanced)), :notice(:balanced), :verdict(3, :reference)]
}
