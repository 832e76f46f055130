// Learns the product, tests the detector, and then checks three packs. README.md shows this
// program.

import metalcheck { Driver, Settings }
import metalcheck/head { Head }
import metalcheck/simulator { Line, Pack, ferrous, non_ferrous, stainless }

fn main() {
  var line = Line.new(seed: 1)
  var driver = with Head = edit line { Driver.start(Settings { min_samples: 150 }) }

  for _ in 0..50 { line.feed() }  // Clean packs to learn from.
  run(edit driver, edit line)

  _ = with Head = edit line { driver.begin_test() }
  for metal in [ferrous, non_ferrous, stainless] { line.feed(Pack { metal }) }
  for pack in [Pack {}, Pack { metal: stainless }, Pack {}] { line.feed(pack) }
  run(edit driver, edit line)
}

fn run(edit driver: Driver, edit line: Line) {
  while not line.is_empty() {
    line.run(20)
    with Head = edit line {
      while driver.poll() is some(event) {
        match event {
          :verdict(pack, :pass) => Console.print("pack {pack} passes")
          :verdict(pack, why) => Console.print("divert pack {pack}: {why}")
          :hold(hold) => Console.print("HOLD packs {hold.first_pack} to {hold.last_pack}")
          :notice(notice) => Console.print("{notice}")
        }
      }
    }
  }
}
