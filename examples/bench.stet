// Times the driver on eight hours of samples. The head replays a recording, since the simulator is
// far slower than the driver.

import metalcheck { Driver, Learning, Schedule, Settings }
import metalcheck/head { Aperture, Buffer, Burst, Component, Head, Status, Trim }
import metalcheck/simulator { Line, Pack, ferrous, non_ferrous, stainless }

const shift_packs = 96_000
const samples_per_pack = 300

// Plays the same bursts again and again, with counters that keep rising.
type Replay {
  bursts: List<(Burst, Buffer)>,
  clock: Size,
  packs_out: Size,
  end: Status,
  at: Size = 0,
}

Replay is Head {
  fn status(self) -> Status { @end }

  fn read_burst(edit self, edit buffer: Buffer) -> Burst? {
    recorded = @bursts[@at].0
    buffer = @bursts[@at].1
    @at = (@at + 1) % @bursts.size
    aperture = Aperture { ..recorded.aperture, packs_out: @packs_out }
    burst = Burst { ..recorded, start: @clock, aperture }
    @clock += burst.size
    if aperture.is_occupied { @packs_out += 1 }  // A whole pack fits in one burst.
    burst
  }

  fn clear_queue(self) -> Status { panic("the driver has already started") }
  fn write_trim(self, _component: Component, _trim: Trim) { panic("the recording doesn't drift") }
  fn close_gate(self) { panic("the recording doesn't drift") }
  fn open_gate(self) { panic("the recording doesn't drift") }
}

fn run(edit driver: Driver, edit line: Line) {
  while not line.is_empty() {
    line.run(1)
    with Head = edit line {
      while driver.poll() is not none {}
    }
  }
}

fn record(edit line: Line) -> Replay {
  var bursts = List<(Burst, Buffer)>(), buffer = Buffer {}
  start = with Head = edit line { Head.status() }
  for _ in 0..100 {
    line.feed()
    while not line.is_empty() { line.run(1) }
    with Head = edit line {
      while Head.read_burst(edit buffer) is some(burst) { bursts.push((burst, buffer)) }
    }
  }

  end = Status {
    ..start,
    clock: start.clock + shift_packs * samples_per_pack,
    aperture: Aperture { packs_out: start.aperture.packs_out + shift_packs, is_occupied: false },
  }

  Replay { bursts, clock: start.clock, packs_out: start.aperture.packs_out, end }
}

fn main() {
  for max_turn_degrees in [0, 2] { time_shift(Learning { max_turn_degrees }) }
}

fn time_shift(learning: Learning) {
  var line = Line.new(seed: 1)
  schedule = Schedule { packs_between_tests: shift_packs }
  settings = Settings { min_samples: 150, learning, schedule }
  var driver = with Head = edit line { Driver.start(settings) }
  for _ in 0..50 { line.feed() }
  run(edit driver, edit line)
  _ = with Head = edit line { driver.begin_test() }
  for metal in [ferrous, non_ferrous, stainless] { line.feed(Pack { metal }) }
  run(edit driver, edit line)

  var replay = record(edit line), passed = 0
  first_sample = replay.clock
  began = Clock.monotonic()
  with Head = edit replay {
    while driver.poll() is some(event) { passed += Int(event is :verdict(_, :pass)) }
  }

  took = Clock.monotonic() - began
  samples = replay.clock - first_sample
  nanoseconds = took.float_seconds() * 1e9 / F64(samples)
  Console.print("With max_turn_degrees {learning.max_turn_degrees}:")
  Console.print(
    "  {passed} packs passed, {samples} samples in {took}: {nanoseconds.to_fixed(2)} ns each"
  )
}
