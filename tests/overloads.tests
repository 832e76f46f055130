// What overloads do to a balance.

import ./plant { Plant, clean }

test "a balance fails while the amplifier is overloaded, and keeps the gate closed" {
  var plant = Plant.tested()
  plant.line.faults.is_overloaded = true
  plant.driver.rebalance()
  expect plant.run(6000) == [:notice(:balance_failed)]
  expect plant.line.is_gate_closed()
  plant.line.faults.is_overloaded = false
  plant.driver.rebalance()
  expect plant.send([clean]) == [:notice(:balanced), :verdict(14, :pass)]
}
