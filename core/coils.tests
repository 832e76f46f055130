import ../simulator { Echo, Line, Pack }

// Runs the line until a balance ends, or for at most this many samples. The simulator panics if a
// trim is written with a pack inside.
fn Coils.run(edit self, edit line: Line, samples: Int = 6000) -> Outcome? {
  var buffer = Buffer {}
  for _ in 0..samples by 25 {
    line.run(25)
    with Head = edit line {
      while Head.read_burst(edit buffer) is some(burst) {
        if @listen(burst, buffer) is some(outcome) { return outcome }
      }

      drained = Head.status()
      var counters = Counters.new(drained)
      @adjust(edit counters, counters.packs_out, drained)
    }
  }

  none
}

fn is_quiet(edit line: Line) -> Bool {
  var buffer = Buffer {}
  line.run(1)
  expect (with Head = edit line { Head.read_burst(edit buffer) }) is not none
  -300 < buffer.in_phase[0] < 300 and -300 < buffer.quadrature[0] < 300
}

test "any imbalance within the trims' reach is removed" (counts: u16, degrees: u16) {
  var coils = Coils.new(), line = Line.new(1)
  line.faults.imbalance = Echo { counts: F64(counts), degrees: F64(degrees) }
  expect not coils.are_usable()
  expect coils.run(edit line) == :balanced
  expect coils.are_usable() and is_quiet(edit line) and not line.is_gate_closed()
}

test "an imbalance beyond the trims' reach keeps the gate closed, until a balance succeeds" {
  var coils = Coils.new(), line = Line.new(1)
  line.faults.imbalance.counts = 150_000.0
  expect coils.run(edit line) == :failed
  line.faults.imbalance.counts = 10_000.0
  expect coils.run(edit line) is none
  expect not coils.are_usable() and line.is_gate_closed()
  coils.request_balance()
  expect not coils.are_usable()
  expect coils.run(edit line) == :balanced
}

test "a small drift is left alone, and a large one is balanced out" {
  var coils = Coils.new(), line = Line.new(1)
  expect coils.run(edit line) == :balanced
  line.faults.imbalance.counts += 1500.0
  expect coils.run(edit line) is none
  line.faults.imbalance.counts += 1500.0
  expect coils.run(edit line) == :balanced
  expect is_quiet(edit line)
}

test "a pack isn't mistaken for drift" {
  var coils = Coils.new(), line = Line.new(1)
  expect coils.run(edit line) == :balanced
  line.feed()
  expect coils.run(edit line) is none
}

test "a balance waits for the pack inside, and the next pack waits for the balance" {
  var coils = Coils.new(), line = Line.new(1)
  expect coils.run(edit line) == :balanced
  line.feed(Pack { samples: 1000 })
  line.feed(Pack { gap: 0 })
  line.run(1)
  coils.request_balance()
  expect coils.run(edit line, 900) is none and coils.are_usable()
  expect coils.run(edit line) == :balanced
  expect line.packs_out == 1
}

test "no trim is written while the gate won't close" {
  var coils = Coils.new(), line = Line.new(1)
  line.faults.is_gate_stuck_open = true
  expect coils.run(edit line, 500) is none
  expect line.trims_written == 0
}

test "no trim is written while a pack that has left still needs its verdict" {
  var coils = Coils.new(), line = Line.new(1)
  var counters = with Head = edit line { Counters.new(Head.status()) }
  line.feed()
  line.run(400)
  with Head = edit line {
    coils.adjust(edit counters, packs_judged: 0, drained: Head.status())
  }

  expect line.trims_written == 0
}
