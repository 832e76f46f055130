// Runs an eight-hour shift with the default settings, while the coils drift. Every fragment has to
// be found, and under 1 in 1,000 clean packs rejected.

import metalcheck { Driver, Settings }
import metalcheck/head { Head }
import metalcheck/simulator { Echo, Line, Pack, ferrous, non_ferrous, stainless }

const metals: [Echo; 3] = [ferrous, non_ferrous, stainless]
const batches = 16
const batch_size = 6000

data Counts { judged: Int = 0, passed: Int = 0, false_rejects: Int = 0, balances: Int = 0 }

// Runs the belt until it's empty. `tainted` has the numbers of the packs with metal.
fn run(edit driver: Driver, edit line: Line, tainted: Set<Int>, edit counts: Counts) {
  while not line.is_empty() {
    line.run(50)
    line.faults.imbalance.degrees += 0.0001
    while (with Head = edit line { driver.poll() }) is some(event) {
      if event is :verdict(pack, _) {
        counts.judged += 1
        if pack != counts.judged { panic("a verdict is out of order") }
      }

      match event {
        :verdict(pack, :pass) if not tainted.has(pack) => counts.passed += 1
        :verdict(pack, :metal) => counts.false_rejects += Int(not tainted.has(pack))
        :verdict(_, :reference | :test_piece(_, :found)) => {}
        :notice(:balanced) => counts.balances += 1
        :notice(:learned | :test_due | :test_succeeded) => {}
        else => panic("unexpected {event}")
      }
    }
  }
}

fn main() -> u8 {
  var line = Line.new(seed: 7), tainted = Set<Int>(), counts = Counts {}
  var driver = with Head = edit line { Driver.start(Settings { min_samples: 150 }) }
  for _ in 0..50 { line.feed() }
  run(edit driver, edit line, tainted, edit counts)

  for _ in 0..batches {
    first_pack = metals.size + (with Head = edit line { driver.begin_test() })
    for metal in metals { line.feed(Pack { metal }) }
    for at in 0..batch_size {
      var pack = Pack {}
      if at % 100 == 0 {
        pack = Pack { metal: metals[at % 3], metal_position: F64(at) / F64(batch_size) }
        tainted.add(first_pack + at)
      }

      line.feed(pack)
    }

    run(edit driver, edit line, tainted, edit counts)
  }

  Console.print("{tainted.size} fragments, {counts}")
  is_good = counts.judged == line.packs_out
    and counts.passed + counts.false_rejects + tainted.size == batches * batch_size
    and counts.false_rejects * 1000 < counts.passed
    and counts.balances > 1
  if is_good { 0 } else { 1 }
}
