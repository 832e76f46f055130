import ../head { Aperture }

fn tracker_at_start(is_occupied: Bool = false) -> Tracker {
  Tracker.new(Status {
    clock: 0,
    aperture: Aperture { packs_out: 0, is_occupied },
    is_gate_closed: false,
  })
}

// Includes a burst of 10 samples, in which both components move.
fn Tracker.see(edit self, start: Size, is_occupied: Bool = true, is_overloaded: Bool = false) {
  var buffer = Buffer {}
  buffer.in_phase[0] = 1
  buffer.quadrature[0] = 1
  aperture = Aperture { packs_out: @packs_finished, is_occupied }
  @include(Burst { start, size: 10, aperture, is_overloaded }, buffer, none)
}

test "a reading is complete if it has no gaps and is long enough" {
  var tracker = tracker_at_start()
  tracker.see(0)
  tracker.see(10)
  reading = tracker.finish(20)
  expect not reading.is_overloaded() and not reading.is_incomplete(min_samples: 20)
  expect reading.is_incomplete(min_samples: 21)
}

test "one sample lost at a pack's start, middle or end makes it incomplete" {
  var tracker = tracker_at_start()
  (first, second, left_by) = each((1, 11, 21), (0, 11, 21), (0, 10, 21))
  tracker.see(first)
  tracker.see(second)
  expect tracker.finish(left_by).is_incomplete(min_samples: 1)
}

test "a loss where two packs touch spoils both" {
  var tracker = tracker_at_start()
  tracker.see(0)
  expect tracker.finish(11).is_incomplete(min_samples: 1)
  tracker.see(11)
  expect tracker.finish(21).is_incomplete(min_samples: 1)
}

test "a loss while the aperture is empty spoils nothing" {
  var tracker = tracker_at_start()
  tracker.see(50, is_occupied: false)
  tracker.see(60)
  expect not tracker.finish(70).is_incomplete(min_samples: 1)
}

test "a pack that was inside at the start is incomplete" {
  var tracker = tracker_at_start(is_occupied: true)
  tracker.see(0)
  expect tracker.finish(10).is_incomplete(min_samples: 1)
}

test "a pack that the eyes lose sight of is incomplete" {
  var tracker = tracker_at_start()
  tracker.see(0)
  tracker.see(10, is_occupied: false)
  tracker.see(20)
  expect tracker.finish(30).is_incomplete(min_samples: 1)
}

test "a pack with no samples is incomplete, whatever the minimum" {
  var tracker = tracker_at_start()
  expect tracker.finish(0).is_incomplete(min_samples: 0)
}

test "an overload marks its own pack, and not the next" {
  var tracker = tracker_at_start()
  tracker.see(0, is_overloaded: true)
  tracker.see(10)
  expect tracker.finish(20).is_overloaded()
  tracker.see(20)
  expect not tracker.finish(30).is_overloaded()
}

test "each of a pack's bursts counts toward the direction" {
  var tracker = tracker_at_start()
  signal_at = each(0..3)
  aperture = Aperture { packs_out: 0, is_occupied: true }
  for at in 0..3 {
    silence = Burst { start: at * 10, size: 10, aperture, is_overloaded: false }
    if at == signal_at { tracker.see(at * 10) } else { tracker.include(silence, Buffer {}, none) }
  }

  expect tracker.finish(30).scatter.direction() == Direction.from_radians(45.0.to_radians())
}
