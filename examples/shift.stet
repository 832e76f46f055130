// A bad day at the freezing plant: a fragment, drift, a late poll, an overload, a weakening head,
// shrimp that warm and a mislaid test piece.

import metalcheck { Driver, Event, Learning, Schedule, Settings }
import metalcheck/head { Head }
import metalcheck/simulator { Echo, Line, Pack, ferrous, non_ferrous, stainless }

type Plant { line: Line, driver: Driver, shrimp: Echo = Pack {}.shrimp }

fn main() {
  var line = Line.new(seed: 1)
  settings = Settings {
    min_samples: 150,
    learning: Learning { max_turn_degrees: 2 },
    schedule: Schedule { packs_between_tests: 200 },
  }

  driver = with Head = edit line { Driver.start(settings) }
  var plant = Plant { line, driver }

  plant.feed_clean(50)
  plant.show("The shift starts with packs that are known to be clean.")
  plant.show_test("The test pieces go through.")

  plant.feed_clean(60)
  plant.line.feed(Pack { metal: stainless, metal_position: 0.8 })
  plant.feed_clean(40)
  plant.show("The tip of a deveining blade ends up in a pack.")

  plant.line.faults.imbalance.counts += 4000.0
  plant.feed_clean(30)
  plant.show("Cold air from the freezer pulls the coils out of balance.")

  plant.feed_clean(10)
  plant.line.run(2000)
  plant.show("The computer stalls for two seconds.")

  plant.line.feed(Pack { metal: Echo { counts: 90_000.0, degrees: 165.0 } })
  plant.show("A bolt overloads the head.")

  plant.line.faults.gain = 0.25
  plant.feed_clean(58)
  plant.show("Water gets into the head and weakens it.")
  plant.show_test("The scheduled test casts doubt on the earlier packs too.")
  plant.feed_clean(5)
  plant.show("More packs arrive.")

  plant.line.faults.gain = 1.0
  plant.show_test("The head is dried, and tested again.")
  plant.feed_clean(60)
  plant.show("Production starts again.")

  plant.feed_clean(130, turn_degrees: 1.5)
  plant.show("The shrimp warm as they wait for the belt, and their direction turns.")
  plant.show_direction()
  plant.show_test("A test lets the driver follow them further.")
  plant.feed_clean(180, turn_degrees: 0.9)
  plant.show("They go on warming.")
  plant.show_direction()

  _ = with Head = edit plant.line { plant.driver.begin_test() }
  plant.line.feed(Pack { shrimp: plant.shrimp, metal: ferrous })
  plant.show("A test is begun, but the non-ferrous piece has been mislaid.")
  with Head = edit plant.line { plant.driver.cancel_test() }
  plant.feed_clean(10)
  plant.show("The test is canceled, and production carries on.")
  plant.show_test("The piece turns up, and the shift ends with a test.")
}

// The shrimp turn evenly, by this much in all.
fn Plant.feed_clean(edit self, packs: Size, turn_degrees: F64 = 0.0) {
  for _ in 0..packs {
    @shrimp.degrees += turn_degrees / F64(packs)
    @line.feed(Pack { shrimp: @shrimp })
  }
}

fn Plant.show_direction(self) {
  degrees = @driver.direction_degrees() else panic("learning has ended")
  Console.print(
    "  shrimp at {@shrimp.degrees.to_fixed(1)} degrees, driver at {degrees.to_fixed(1)}"
  )
}

fn Plant.show_test(edit self, caption: Str) {
  _ = with Head = edit @line { @driver.begin_test() }
  for metal in [ferrous, non_ferrous, stainless] { @line.feed(Pack { shrimp: @shrimp, metal }) }
  @show(caption)
}

// Runs the belt until it's empty, and prints the events. Like verdicts in a row share a line.
fn Plant.show(edit self, caption: Str) {
  var events = List<Event>()
  while not @line.is_empty() {
    @line.run(20)
    with Head = edit @line {
      while @driver.poll() is some(event) { events.push(event) }
    }
  }

  Console.print(caption)
  var streak = 0
  for at, event in events {
    match event {
      :verdict(pack, verdict) => {
        streak += 1
        if events.get(at + 1) is some(:verdict(_, next)) and next == verdict { continue }
        Console.print("  {name_packs(pack - streak + 1, pack)}: {verdict}")
        streak = 0
      }
      :hold(hold) =>
        Console.print("  HOLD {name_packs(hold.first_pack, hold.last_pack)}: {hold.reason}")
      :notice(notice) => Console.print("  {notice}")
    }
  }
}

fn name_packs(first: Int, last: Int) -> Text {
  if first == last { "pack {first}" } else { "packs {first} to {last}" }
}
