// A simulated belt and detector head, with the faults that a driver has to survive.
//
// Time only passes in `Line.run`, or on a slow bus. A sample stands for a millisecond, and signals
// are in converter counts. The figures are plausible, but they weren't measured on a real detector.

pub module

import math { tau }
import random
import ./head { Aperture, Buffer, Burst, Component, Head, Status, Trim }

pub const queue_capacity = 1024

const middle_trim = 1 << (head.trim_bits - 1)
const counts_per_trim = 40.0
const trim_crosstalk = 0.15
const noise_counts = 6.0

// The peak of an object's signal, and its angle in the plane of the two components.
pub data Echo { counts: F64, degrees: F64 }

// Each is under a tenth as strong as the shrimp. Stainless steel is the hardest to find, because
// its angle is the nearest to theirs.
pub const ferrous: Echo = Echo { counts: 500.0, degrees: 165.0 }
pub const non_ferrous: Echo = Echo { counts: 550.0, degrees: 10.0 }
pub const stainless: Echo = Echo { counts: 590.0, degrees: 40.0 }

pub data Pack {
  shrimp: Echo = Echo { counts: 6000.0, degrees: 70.0 },
  metal: Echo? = none,
  metal_position: F64 = 0.5,  // From 0 at the pack's front to 1 at its back.
  samples: Size = 200,        // How long it's inside the aperture.
  gap: Size = 100,            // How long the aperture is empty before it, at least.
} where samples >= 1

// What's wrong with the head. Any of it may be changed between two calls of `Line.run`.
pub data Faults {
  imbalance: Echo = Echo { counts: 50_000.0, degrees: 200.0 },  // With both trims in the middle.
  gain: F64 = 1.0,
  is_overloaded: Bool = false,
  is_losing_samples: Bool = false,
  is_gate_stuck_open: Bool = false,
  bus_delay: Size = 0,  // How many samples pass before each of the port's operations takes effect.
}

data Sample { in_phase: i16, quadrature: i16, clock: Size, aperture: Aperture, is_overloaded: Bool }
data Signal { in_phase: F64, quadrature: F64 }

pub type Line {
  pub faults: Faults = Faults {},
  pub readonly packs_out: Size = 0,
  pub readonly trims_written: Size = 0,
  rng: random.Rng,
  clock: Size = 0,
  waiting: Deque<Pack> = Deque(),
  inside: Pack? = none,
  elapsed: Size = 0,  // Samples since a pack last entered or left.
  is_gate_told_to_close: Bool = false,
  written_trims: [Trim; 2] = [middle_trim; 2],
  settled_trims: [Trim; 2] = [middle_trim; 2],
  settles_at: Int = 0,
  queue: Deque<Sample> = Deque(),
}

// The same seed and the same calls give the same samples.
pub fn Line.new(seed: Int) -> Line { Line { rng: random.new(seed) } }

// Puts a pack on the belt. Its shrimp vary a little from those given, as weight and brine do.
pub fn Line.feed(edit self, pack: Pack = Pack {}) {
  shrimp = Echo {
    counts: pack.shrimp.counts * (0.85 + 0.3 * @rng.float()),
    degrees: pack.shrimp.degrees + 0.2 * @rng.normal(),
  }

  @waiting.push_back(Pack { ..pack, shrimp })
}

// Whether every pack that was fed has come out.
pub fn Line.is_empty(self) -> Bool { @waiting.is_empty() and @inside is none }

pub fn Line.run(edit self, samples: Size) {
  for _ in 0..samples {
    @move_belt()
    if @clock >= @settles_at { @settled_trims = @written_trims }
    if @queue.size < queue_capacity and not @faults.is_losing_samples { @queue_sample() }
    @clock += 1
    @elapsed += 1
  }
}

fn Line.move_belt(edit self) {
  if @inside is some(pack) and @elapsed == pack.samples {
    @inside = none
    @packs_out += 1
    @elapsed = 0
  }

  if @inside is not none or @is_gate_closed() { return }
  if @waiting.first() is some(next) and @elapsed >= next.gap {
    @inside = @waiting.pop_front()
    @elapsed = 0
  }
}

fn Line.queue_sample(edit self) {
  var signal = @trim_signal()
  signal.add(@faults.imbalance, 1.0)
  if @inside is some(pack) {
    progress = F64(@elapsed) / F64(pack.samples)
    signal.add(pack.shrimp, @faults.gain * passage(progress))

    // A fragment is small, so it's between the coils for only a quarter of the time.
    if pack.metal is some(metal) {
      signal.add(metal, @faults.gain * passage(4.0 * progress - 3.0 * pack.metal_position))
    }
  }

  @queue.push_back(Sample {
    in_phase: digitize(signal.in_phase + noise_counts * @rng.normal()),
    quadrature: digitize(signal.quadrature + noise_counts * @rng.normal()),
    clock: @clock,
    aperture: @aperture(),
    is_overloaded: @faults.is_overloaded,
  })
}

fn Line.trim_signal(self) -> Signal {
  first = F64(@settled_trims[0] - middle_trim) * counts_per_trim
  second = F64(@settled_trims[1] - middle_trim) * counts_per_trim
  Signal { in_phase: first + trim_crosstalk * second, quadrature: second - trim_crosstalk * first }
}

fn Signal.add(edit self, echo: Echo, scale: F64) {
  @in_phase += scale * echo.counts * echo.degrees.to_radians().cos()
  @quadrature += scale * echo.counts * echo.degrees.to_radians().sin()
}

// The two receiving coils oppose each other, so an object swings the signal one way and then the
// other as its progress goes from 0 to 1.
fn passage(progress: F64) -> F64 {
  if 0.0 < progress < 1.0 { (tau * progress).sin() } else { 0.0 }
}

fn digitize(counts: F64) -> i16 {
  i16(counts.round().to_int_clamped(head.low_rail, head.high_rail))
}

pub fn Line.is_gate_closed(self) -> Bool {
  @is_gate_told_to_close and not @faults.is_gate_stuck_open
}

fn Line.aperture(self) -> Aperture {
  Aperture { packs_out: @packs_out, is_occupied: @inside is not none }
}

fn Line.current_status(self) -> Status {
  Status { clock: @clock, aperture: @aperture(), is_gate_closed: @is_gate_closed() }
}

fn Line.wait_for_bus(edit self) { @run(@faults.bus_delay) }

pub Line is Head {
  fn status(edit self) -> Status {
    @wait_for_bus()
    @current_status()
  }

  fn read_burst(edit self, edit buffer: Buffer) -> Burst? {
    @wait_for_bus()
    Sample { clock, aperture, is_overloaded, .. } = try @queue.first()
    var size = 0
    while size < head.max_burst and @queue.first() is some(sample) {
      if sample.clock != clock + size { break }
      if sample.aperture != aperture or sample.is_overloaded != is_overloaded { break }
      buffer.in_phase[size] = sample.in_phase
      buffer.quadrature[size] = sample.quadrature
      size += 1
      _ = @queue.pop_front()
    }

    Burst { start: clock, size, aperture, is_overloaded }
  }

  fn clear_queue(edit self) -> Status {
    @wait_for_bus()
    @queue.clear()
    @current_status()
  }

  fn write_trim(edit self, component: Component, trim: Trim) {
    @wait_for_bus()
    if @inside is not none { panic("a trim was written with a pack inside") }
    @written_trims[Int(component)] = trim
    @trims_written += 1
    @settles_at = @clock + head.settling_samples
  }

  fn close_gate(edit self) {
    @wait_for_bus()
    @is_gate_told_to_close = true
  }

  fn open_gate(edit self) {
    @wait_for_bus()
    @is_gate_told_to_close = false
  }
}
