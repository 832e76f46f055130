// What overloads do to a balance.

import metalcheck { Event }
import metalcheck/simulator { Echo, Pack }
import ./helpers/events { verdicts }
import ./helpers/plant { Plant, bolted, clean }
import ./helpers/rig { Rig, Sample, clean_pack, metal_pack, swinging_pack }

test "a balance fails while the amplifier is overloaded, and keeps the gate closed" {
  var plant = Plant.tested()
  plant.line.faults.is_overloaded = true
  plant.driver.rebalance()
  expect plant.run(6000) == [:notice(:balance_failed)]
  expect plant.line.is_gate_closed()
  plant.line.faults.is_overloaded = false
  plant.driver.rebalance()
  expect plant.send([clean]) == [:notice(:balanced), :verdict(14, :pass)]
}

type Overload = flagged | in_phase_high | in_phase_low | quadrature_high | quadrature_low

// Each pair cancels out, so the mean gives nothing away.
table pair_with(overload: Overload?) -> [Sample; 2] {
  some(:in_phase_high)   => [(32_767, 0), (-32_767, 0)]
  some(:in_phase_low)    => [(32_766, 0), (-32_768, 0)]
  some(:quadrature_high) => [(0, -32_767), (0, 32_767)]
  some(:quadrature_low)  => [(0, -32_768), (0, 32_766)]
  else                   => [(32_766, -32_767), (-32_767, 32_766)]
}

test "one overload anywhere in a measurement costs its round, unless the trims were settling" {
  var rig = Rig.tested(), events = List<Event>(), measurements = 0
  (overload, bad_pair) = (each(Overload.all), each(0..12))
  (pairs_per_burst, bad_rounds) = (each(1, 3, 12), each(1, 6))
  rig.driver.rebalance()
  expect rig.poll() == []

  // A round has a measurement for each bit of the two trims, and then one that checks them.
  while events.is_empty() {
    for pairs in List.filled_by(12, at => at).chunks(pairs_per_burst) {
      is_bad = measurements < 25 * bad_rounds and pairs.has(bad_pair)
      samples = pairs.flat_map(
        at => copy pair_with(if is_bad and at == bad_pair { overload } else { none })[..]
      )
      rig.head.queue_burst(samples, is_overloaded: is_bad and overload is :flagged)
    }

    measurements += 1
    events = rig.poll()
  }

  // The first four pairs are settling, and a flag covers its whole burst.
  last_in_burst = (bad_pair + 1).round_up(pairs_per_burst) - 1
  is_measured = (if overload is :flagged { last_in_burst } else { bad_pair }) >= 4
  has_failed = is_measured and bad_rounds == 6
  expect events == [:notice(if has_failed { :balance_failed } else { :balanced })]
  expect rig.head.is_gate_closed == has_failed
  expect measurements == 25 * if is_measured { min(bad_rounds + 1, 6) } else { 1 }
}

test "drift on a belt with no gaps is balanced out once three packs have been overloaded" {
  var plant = Plant.with_defaults()
  plant.send_halfway()
  plant.line.faults.imbalance = Echo { counts: 78_000.0, degrees: 250.0 }
  expect plant.send(List.filled(99, Pack { gap: 0 }))
    == verdicts(54, 57, :unreadable(:overloaded)) + [:notice(:balanced)] + verdicts(58, 153, :pass)
}

test "overloaded packs with a clean one among them start no balance" {
  var plant = Plant.with_defaults()
  trims_written = plant.line.trims_written
  expect plant.send([bolted, bolted, clean, bolted, bolted]) + plant.run(4000)
    == verdicts(54, 55, :unreadable(:overloaded))
      + [:verdict(56, :pass)]
      + verdicts(57, 58, :unreadable(:overloaded))
  expect plant.line.trims_written == trims_written and not plant.line.is_gate_closed()
}

test "a lasting overload stops the line after three packs, until it's cleared" {
  var plant = Plant.with_defaults()
  plant.line.faults.is_overloaded = true
  for _ in 0..100 { plant.line.feed() }
  expect plant.run(40_000)
    == verdicts(54, 56, :unreadable(:overloaded)) + [:notice(:balance_failed)]
  expect plant.line.is_gate_closed()
  plant.line.faults.is_overloaded = false
  plant.driver.rebalance()
  expect plant.send([]) == [:notice(:balanced)] + verdicts(57, 153, :pass)
}

type Other = clean | metal | weak | unread
type Step = flagged | clipped | other(Other) | begin_test | rebalance

test "a balance starts just at the third overloaded pack since any other verdict or balance" (
  steps: [Step; 24],
) {
  var rig = Rig.tested(), in_a_row = 0
  for step in steps {
    match step {
      :flagged | :clipped => {
        rig.head.is_occupied = true
        samples = swinging_pack(20, if step is :clipped { 32_767 } else { 2000 })
        rig.head.queue_burst(samples, is_overloaded: step is :flagged)
        rig.head.end_pack()
        in_a_row += 1
      }
      :other(other) => {
        rig.head.queue_pack(match other {
          :clean => clean_pack()
          :metal => metal_pack()
          :weak => swinging_pack(20, 500)
          :unread => []
        })

        in_a_row = 0
      }
      :begin_test => _ = rig.begin_test() catch :test_under_way {}
      :rebalance => rig.driver.rebalance()
    }

    _ = rig.poll()
    expect rig.head.is_gate_closed == (in_a_row == 3 or step is :rebalance)
    if rig.head.is_gate_closed {
      rig.finish_balance()
      in_a_row = 0
    }
  }
}
