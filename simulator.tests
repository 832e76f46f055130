with Head = Line.new(1)

// The start, size and pack number of each queued burst. An empty aperture has the number 0.
fn drain() -> List<(Int, Int, Int)> {
  var buffer = Buffer {}, bursts = List<(Int, Int, Int)>()
  while Head.read_burst(edit buffer) is some(burst) {
    pack = if burst.aperture.is_occupied { burst.aperture.packs_out + 1 } else { 0 }
    bursts.push((burst.start, burst.size, pack))
  }

  bursts
}

test "a burst ends at each pack's edge, and when the buffer is full" {
  Head.feed()
  Head.feed(Pack { gap: 0, samples: 300 })
  Head.run(610)
  expect drain() == [(0, 100, 0), (100, 200, 1), (300, 256, 2), (556, 44, 2), (600, 10, 0)]
  expect Head.is_empty()
}

test "a full queue loses samples, but the head still counts them and the packs" {
  Head.feed(Pack { gap: 1500 })
  Head.run(2000)
  expect drain().sum(burst => burst.1) == queue_capacity
  Head.run(5)
  expect drain() == [(2000, 5, 0)]
  expect Head.status().aperture == Aperture { packs_out: 1, is_occupied: false }
}

test "a closed gate lets the pack inside leave, and keeps the next one out" {
  Head.feed()
  Head.feed()
  Head.run(150)
  Head.close_gate()
  Head.run(1000)
  expect Head.status().aperture == Aperture { packs_out: 1, is_occupied: false }
  Head.open_gate()
  Head.run(1)
  expect Head.status().aperture.is_occupied
}

test "a trim takes effect once it has settled" {
  var buffer = Buffer {}
  Head.write_trim(:in_phase, middle_trim + 1175)
  Head.run(head.settling_samples + 1)
  _ = Head.read_burst(edit buffer)
  expect buffer.in_phase[head.settling_samples - 1] == head.low_rail
  expect buffer.in_phase[head.settling_samples].abs() < 50
}
