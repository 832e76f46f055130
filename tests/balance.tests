// The exact figures that NOTES.md gives for a balance. The scripted head ignores its trims.

import metalcheck { Event }
import ./helpers/rig { Rig, Sample }

fn each_way(counts: i16) -> Sample { each((counts, 0), (-counts, 0), (0, counts), (0, -counts)) }

// Delivers these samples from the empty aperture after each poll, until there's an event.
fn next_event(edit rig: Rig, samples: [Sample]) -> Event {
  loop {
    if rig.poll_once() is some(event) { return event }
    rig.head.queue_burst(samples)
  }
}

test "a balance starts once either component is over 2,048 counts" {
  var rig = Rig.tested()
  counts: i16 = each(2048, 2049)
  rig.head.queue_burst(List.filled(each(16, 256), each_way(counts)))
  expect rig.poll() == []
  expect rig.head.is_gate_closed == (counts == 2049)
}

test "a balance succeeds only within 256 counts, and ignores the samples that are settling" {
  var rig = Rig.tested()
  counts: i16 = each(256, 257)
  settling: List<Sample> = List.filled(8, (30_000, 30_000))
  rig.driver.rebalance()
  event = next_event(edit rig, settling + List.filled(16, each_way(counts)))
  expect event == :notice(if counts == 256 { :balanced } else { :balance_failed })
  expect rig.head.is_gate_closed == (counts == 257)
}

test "a balance is slow once it has taken 10,000 samples" {
  var rig = Rig.tested()
  rig.driver.rebalance()
  expect rig.poll() == []
  rig.head.clock += 9999
  expect rig.poll() == []
  rig.head.clock += 1
  expect rig.poll() == [:notice(:balance_slow)]
}

test "a balance that has failed isn't then reported as slow" {
  var rig = Rig.tested()
  expect next_event(edit rig, List.filled(24, each_way(3000))) == :notice(:balance_failed)
  rig.head.clock += 20_000
  expect rig.poll() == [] and rig.head.is_gate_closed
}

test "samples from before a trim's write can't make a bad balance look good" {
  var rig = Rig.tested(), events = List<Event>()
  rig.driver.rebalance()
  while events.is_empty() {
    events = rig.poll()

    // The second burst is too short to be measured, and would just cancel the next measurement.
    rig.head.queue_burst(List.filled(24, (i16(1000), i16(0))))
    rig.head.queue_burst([(-16_000, 0)])
  }

  expect events == [:notice(:balance_failed)]
}
