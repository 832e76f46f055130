import metalcheck/simulator { Echo, Pack }
import ./helpers/plant { Plant, clean }

test "clean packs pass, even if they touch" {
  var plant = Plant.tested()
  expect plant.send([clean, Pack { gap: 0 }]) == [:verdict(14, :pass), :verdict(15, :pass)]
}

test "each metal is found anywhere in a pack, and isn't blamed on the packs that touch it" {
  var plant = Plant.tested()
  metal = each(simulator.ferrous, simulator.non_ferrous, simulator.stainless)
  tainted = Pack { metal, metal_position: each(0.0, 0.2, 0.5, 1.0), gap: 0 }
  expect plant.send([clean, tainted, Pack { gap: 0 }])
    == [:verdict(14, :pass), :verdict(15, :metal), :verdict(16, :pass)]
}

test "a large piece at just the product's angle is found" {
  var plant = Plant.tested()
  expect plant.send([Pack { metal: Echo { counts: 15_000.0, degrees: 70.0 } }])
    == [:verdict(14, :metal)]
}

test "a pack that clips the converter doesn't pass" {
  var plant = Plant.tested()
  expect plant.send([Pack { shrimp: Echo { counts: 50_000.0, degrees: 70.0 } }, clean])
    == [:verdict(14, :unreadable(:overloaded)), :verdict(15, :pass)]
}

test "a pack with one overloaded sample doesn't pass" {
  var plant = Plant.tested()
  plant.send_halfway()
  plant.line.faults.is_overloaded = true
  plant.line.run(1)
  plant.line.faults.is_overloaded = false
  expect plant.send([clean]) == [:verdict(14, :unreadable(:overloaded)), :verdict(15, :pass)]
}

test "a pack with one lost sample doesn't pass" {
  var plant = Plant.tested()
  plant.send_halfway()
  plant.line.faults.is_losing_samples = true
  plant.line.run(1)
  plant.line.faults.is_losing_samples = false
  expect plant.send([clean]) == [:verdict(14, :unreadable(:incomplete)), :verdict(15, :pass)]
}

test "a pack with too few samples doesn't pass" {
  var plant = Plant.tested()
  expect plant.send([Pack { samples: 149 }, Pack { samples: 150 }])
    == [:verdict(14, :unreadable(:incomplete)), :verdict(15, :pass)]
}

test "packs get their verdicts though no sample ever comes" {
  var plant = Plant.tested()
  plant.line.faults.is_losing_samples = true
  expect plant.send([clean, clean])
    == [:verdict(14, :unreadable(:incomplete)), :verdict(15, :unreadable(:incomplete))]
}

test "after a late poll, the packs that fitted in the queue pass, and the rest are incomplete" {
  var plant = Plant.tested()
  for _ in 0..4 { plant.line.feed(Pack { samples: 350 }) }
  plant.line.run(3000)
  expect plant.poll() == [
    :verdict(14, :pass),
    :verdict(15, :pass),
    :verdict(16, :unreadable(:incomplete)),
    :verdict(17, :unreadable(:incomplete)),
  ]
}

test "a flawed reading isn't learned from" {
  var plant = Plant.balanced()
  expect plant.send(List.filled(9, clean)).all(event => event is :verdict(_, :reference))
  expect plant.send([Pack { samples: 20 }, clean])
    == [:verdict(10, :unreadable(:incomplete)), :verdict(11, :reference), :notice(:learned)]
}
