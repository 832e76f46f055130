// A driver on a simulated line, for the other tests. The line panics if a trim is written with a
// pack inside.

import metalcheck { Driver, Event, HeadRestarted, Learning, Schedule, Settings }
import metalcheck/head { Head }
import metalcheck/simulator { Echo, Line, Pack }

pub data Plant { line: Line, driver: Driver, samples_per_poll: Size = 25 }

const settings: Settings = Settings {
  min_samples: 150,
  learning: Learning { packs_per_group: 5 },
  schedule: Schedule { packs_between_tests: 8, grace_packs: 4 },
}

pub const clean: Pack = Pack {}

pub const bolted: Pack = Pack { metal: Echo { counts: 90_000.0, degrees: 165.0 } }

pub const test_packs: [Pack; 3] = [
  Pack { metal: simulator.ferrous },
  Pack { metal: simulator.non_ferrous },
  Pack { metal: simulator.stainless },
]

pub fn Plant.on(take line: Line) -> Plant {
  driver = with Head = edit line { Driver.start(settings) }
  Plant { line, driver }
}

pub fn Plant.balanced() -> Plant {
  var plant = Plant.on(Line.new(1))
  expect plant.run(4000) == [:notice(:balanced)]
  plant
}

// The next pack is number 11.
pub fn Plant.learned() -> Plant {
  var plant = Plant.balanced()

  // Five packs at random may all be alike, and give a limit that rejects clean ones. So the last is
  // from the edge of the product's range.
  briny = Pack { shrimp: Echo { counts: 6000.0, degrees: 70.6 } }
  expect plant.send(List.filled(9, clean) + [briny]).last() == :notice(:learned)
  plant
}

// The next pack is number 14.
pub fn Plant.tested() -> Plant {
  var plant = Plant.learned()
  expect plant.run_test().last() == :notice(:test_succeeded)
  plant
}

// It has the default learning and schedule, and has passed a test. The next pack is number 54.
pub fn Plant.with_defaults(max_turn_degrees: Int = 0) -> Plant {
  var line = Line.new(1)
  learning = Learning { max_turn_degrees }
  driver = with Head = edit line { Driver.start(Settings { min_samples: 150, learning }) }
  var plant = Plant { line, driver, samples_per_poll: 20 }
  expect plant.send(List.filled(50, clean)).last() == :notice(:learned)
  expect plant.run_test().last() == :notice(:test_succeeded)
  plant
}

pub fn Plant.begin_test(edit self) -> Int {
  with Head = edit @line { @driver.begin_test() }
}

pub fn Plant.cancel_test(edit self) {
  with Head = edit @line { @driver.cancel_test() }
}

pub fn Plant.run_test(edit self, packs: [Pack; 3] = test_packs) -> List<Event> {
  _ = @begin_test()
  @send(packs)
}

fn Plant.poll_once(edit self) -> Event? {
  with Head = edit @line { @driver.poll() }
}

pub fn Plant.poll(edit self) -> List<Event> {
  var events = List<Event>()
  while @poll_once() is some(event) { events.push(event) }
  events
}

// Expects these events behind a closed gate, and then that every poll fails.
pub fn Plant.expect_stop(edit self, events: [Event]) {
  for event in events {
    expect @poll_once() == event
    expect @line.is_gate_closed()
  }

  for _ in 0..3 {
    expect @poll_once() fails HeadRestarted {}
    expect @line.is_gate_closed()
    @line.run(30_000)
  }
}

// Runs the line, and polls as it goes.
pub fn Plant.run(edit self, samples: Size) -> List<Event> {
  var events = List<Event>()
  for done in 0..samples by @samples_per_poll {
    @line.run(min(@samples_per_poll, samples - done))
    events.append(@poll())
  }

  events
}

// Feeds packs, and runs the line until they've all come out.
pub fn Plant.send(edit self, packs: [Pack]) -> List<Event> {
  var events = List<Event>()
  for pack in packs { @line.feed(pack) }
  while not @line.is_empty() { events.append(@run(@samples_per_poll)) }
  events
}

// Feeds a pack, and runs the line until half of it has been read.
pub fn Plant.send_halfway(edit self, pack: Pack = Pack {}) {
  @line.feed(Pack { ..pack, gap: 0 })
  expect @run(pack.samples / 2) == []
}
