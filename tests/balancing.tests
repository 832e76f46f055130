// Balancing the coils, with the whole driver. The search for the trims is in core/coils.tests.

import metalcheck { Event }
import metalcheck/head { Buffer, Burst, Component, Head, Status, Trim }
import metalcheck/simulator { Echo, Faults, Pack }
import ./helpers/events { verdicts }
import ./helpers/plant { Plant, bolted, clean }
import ./helpers/rig { Change, Rig, Sample, ScriptedHead, clean_pack, metal_pack, swinging_pack }

// When a balance starts, and how it ends. The scripted head ignores its trims.

fn each_way(counts: i16) -> Sample { each((counts, 0), (-counts, 0), (0, counts), (0, -counts)) }

// Delivers these samples from the empty aperture after each poll, until there's an event.
fn next_event(edit rig: Rig, samples: [Sample]) -> Event {
  loop {
    if rig.poll_once() is some(event) { return event }
    rig.head.queue_burst(samples)
  }
}

test "a balance starts once either component is over 2,048 counts" {
  var rig = Rig.tested()
  counts: i16 = each(2048, 2049)
  rig.head.queue_burst(List.filled(each(16, 256), each_way(counts)))
  expect rig.poll() == []
  expect rig.head.is_gate_closed == (counts == 2049)
}

test "a balance succeeds only within 256 counts, and ignores the samples that are settling" {
  var rig = Rig.tested()
  counts: i16 = each(256, 257)
  settling: List<Sample> = List.filled(8, (30_000, 30_000))
  rig.driver.rebalance()
  event = next_event(edit rig, settling + List.filled(16, each_way(counts)))
  expect event == :notice(if counts == 256 { :balanced } else { :balance_failed })
  expect rig.head.is_gate_closed == (counts == 257)
}

test "a balance is slow once it has taken 10,000 samples" {
  var rig = Rig.tested()
  rig.driver.rebalance()
  expect rig.poll() == []
  rig.head.clock += 9999
  expect rig.poll() == []
  rig.head.clock += 1
  expect rig.poll() == [:notice(:balance_slow)]
}

test "a balance that has failed isn't then reported as slow" {
  var rig = Rig.tested()
  expect next_event(edit rig, List.filled(24, each_way(3000))) == :notice(:balance_failed)
  rig.head.clock += 20_000
  expect rig.poll() == [] and rig.head.is_gate_closed
}

test "samples from before a trim's write can't make a bad balance look good" {
  var rig = Rig.tested(), events = List<Event>()
  rig.driver.rebalance()
  while events.is_empty() {
    events = rig.poll()

    // The second burst is too short to be measured, and would just cancel the next measurement.
    rig.head.queue_burst(List.filled(24, (i16(1000), i16(0))))
    rig.head.queue_burst([(-16_000, 0)])
  }

  expect events == [:notice(:balance_failed)]
}

test "a failed balance stops the packs until another succeeds" {
  var plant = Plant.tested()
  plant.line.faults.imbalance.counts = 150_000.0
  plant.line.feed()
  expect plant.run(6000) == [:notice(:balance_failed)]
  plant.line.faults.imbalance.counts = 20_000.0
  plant.driver.rebalance()
  expect plant.send([]) == [:notice(:balanced), :verdict(14, :pass)]
}

test "a balance ends on a slow bus, where the queue is never empty" {
  var plant = Plant.with_defaults()
  plant.line.faults.bus_delay = 3
  plant.send_halfway()
  plant.driver.rebalance()
  expect plant.send(List.filled(19, clean))
    == [:verdict(54, :pass), :notice(:balanced)] + verdicts(55, 73, :pass)
}

test "each balance that can't go on is reported once, and finishes when it can" {
  var plant = Plant.tested()
  fault = each(Faults { is_losing_samples: true }, Faults { is_gate_stuck_open: true })
  for _ in 0..2 {
    plant.line.faults = fault
    plant.driver.rebalance()
    expect plant.run(9000) == []
    expect plant.run(15_000) == [:notice(:balance_slow)]
    plant.line.faults = Faults {}
    expect plant.run(4000) == [:notice(:balanced)]
  }
}

// What overloads do to a balance.

test "a balance fails while the amplifier is overloaded, and keeps the gate closed" {
  var plant = Plant.tested()
  plant.line.faults.is_overloaded = true
  plant.driver.rebalance()
  expect plant.run(6000) == [:notice(:balance_failed)]
  expect plant.line.is_gate_closed()
  plant.line.faults.is_overloaded = false
  plant.driver.rebalance()
  expect plant.send([clean]) == [:notice(:balanced), :verdict(14, :pass)]
}

type Overload = flagged | in_phase_high | in_phase_low | quadrature_high | quadrature_low

// Each pair cancels out, so the mean gives nothing away.
table pair_with(overload: Overload?) -> [Sample; 2] {
  some(:in_phase_high)   => [(32_767, 0), (-32_767, 0)]
  some(:in_phase_low)    => [(32_766, 0), (-32_768, 0)]
  some(:quadrature_high) => [(0, -32_767), (0, 32_767)]
  some(:quadrature_low)  => [(0, -32_768), (0, 32_766)]
  else                   => [(32_766, -32_767), (-32_767, 32_766)]
}

test "one overload anywhere in a measurement costs its round, unless the trims were settling" {
  var rig = Rig.tested(), events = List<Event>(), measurements = 0
  (overload, bad_pair) = (each(Overload.all), each(0..12))
  (pairs_per_burst, bad_rounds) = (each(1, 3, 12), each(1, 6))
  rig.driver.rebalance()
  expect rig.poll() == []

  // A round has a measurement for each bit of the two trims, and then one that checks them.
  while events.is_empty() {
    for pairs in List.filled_by(12, at => at).chunks(pairs_per_burst) {
      is_bad = measurements < 25 * bad_rounds and pairs.has(bad_pair)
      samples = pairs.flat_map(
        at => copy pair_with(if is_bad and at == bad_pair { overload } else { none })[..]
      )
      rig.head.queue_burst(samples, is_overloaded: is_bad and overload is :flagged)
    }

    measurements += 1
    events = rig.poll()
  }

  // The first four pairs are settling, and a flag covers its whole burst.
  last_in_burst = (bad_pair + 1).round_up(pairs_per_burst) - 1
  is_measured = (if overload is :flagged { last_in_burst } else { bad_pair }) >= 4
  has_failed = is_measured and bad_rounds == 6
  expect events == [:notice(if has_failed { :balance_failed } else { :balanced })]
  expect rig.head.is_gate_closed == has_failed
  expect measurements == 25 * if is_measured { min(bad_rounds + 1, 6) } else { 1 }
}

test "drift on a belt with no gaps is balanced out once three packs have been overloaded" {
  var plant = Plant.with_defaults()
  plant.send_halfway()
  plant.line.faults.imbalance = Echo { counts: 78_000.0, degrees: 250.0 }
  expect plant.send(List.filled(99, Pack { gap: 0 }))
    == verdicts(54, 57, :unreadable(:overloaded)) + [:notice(:balanced)] + verdicts(58, 153, :pass)
}

test "overloaded packs with a clean one among them start no balance" {
  var plant = Plant.with_defaults()
  trims_written = plant.line.trims_written
  expect plant.send([bolted, bolted, clean, bolted, bolted]) + plant.run(4000)
    == verdicts(54, 55, :unreadable(:overloaded))
      + [:verdict(56, :pass)]
      + verdicts(57, 58, :unreadable(:overloaded))
  expect plant.line.trims_written == trims_written and not plant.line.is_gate_closed()
}

test "a lasting overload stops the line after three packs, until it's cleared" {
  var plant = Plant.with_defaults()
  plant.line.faults.is_overloaded = true
  for _ in 0..100 { plant.line.feed() }
  expect plant.run(40_000)
    == verdicts(54, 56, :unreadable(:overloaded)) + [:notice(:balance_failed)]
  expect plant.line.is_gate_closed()
  plant.line.faults.is_overloaded = false
  plant.driver.rebalance()
  expect plant.send([]) == [:notice(:balanced)] + verdicts(57, 153, :pass)
}

type Other = clean | metal | weak | unread
type Step = flagged | clipped | other(Other) | begin_test | rebalance

test "a balance starts just at the third overloaded pack since any other verdict or balance" (
  steps: [Step; 24],
) {
  var rig = Rig.tested(), in_a_row = 0
  for step in steps {
    match step {
      :flagged | :clipped => {
        rig.head.is_occupied = true
        samples = swinging_pack(20, if step is :clipped { 32_767 } else { 2000 })
        rig.head.queue_burst(samples, is_overloaded: step is :flagged)
        rig.head.end_pack()
        in_a_row += 1
      }
      :other(other) => {
        rig.head.queue_pack(match other {
          :clean => clean_pack()
          :metal => metal_pack()
          :weak => swinging_pack(20, 500)
          :unread => []
        })

        in_a_row = 0
      }
      :begin_test => _ = rig.begin_test() catch :test_under_way {}
      :rebalance => rig.driver.rebalance()
    }

    _ = rig.poll()
    expect rig.head.is_gate_closed == (in_a_row == 3 or step is :rebalance)
    if rig.head.is_gate_closed {
      rig.finish_balance()
      in_a_row = 0
    }
  }
}

// No balance is made with a pack inside, whether or not the eyes see it.

test "a balance that's asked for with a pack inside costs no pack its pass" {
  var plant = Plant.tested()
  plant.send_halfway()
  plant.driver.rebalance()
  expect plant.send([Pack { gap: 0 }])
    == [:verdict(14, :pass), :notice(:balanced), :verdict(15, :pass)]
}

test "a pack that gets past the gate during a balance doesn't pass, and the balance waits for it" {
  var plant = Plant.tested()
  plant.driver.rebalance()
  expect plant.run(200) == []
  plant.line.faults.is_gate_stuck_open = true
  plant.send_halfway()
  plant.line.faults.is_gate_stuck_open = false
  expect plant.send([clean])
    == [:verdict(14, :unreadable(:unbalanced)), :notice(:balanced), :verdict(15, :pass)]
}

test "on a slow bus, no pack slips in between the check of the aperture and a trim's write" {
  var plant = Plant.tested()
  plant.line.feed()
  plant.line.feed(Pack { gap: each(0..40) })
  while plant.line.packs_out < 14 { plant.line.run(1) }
  plant.line.faults.bus_delay = 3
  plant.driver.rebalance()
  events = plant.poll() + plant.run(5000)
  expect events.size == 3 and events.has(:notice(:balanced))
  expect events.has(:verdict(14, :pass)) and events.has(:verdict(15, :pass))
}

test "a balance waits until a pack that's out of sight has been counted out" {
  var rig = Rig.with_hidden_pack(each(true, false))
  trims_written = rig.head.trims_written
  rig.driver.rebalance()
  expect rig.poll() == []
  expect rig.head.trims_written == trims_written and rig.head.is_gate_closed
  rig.head.end_pack()
  expect rig.poll() == [:verdict(6, :unreadable(:incomplete))]
  expect rig.head.trims_written > trims_written
}

test "a balance that a hand has stalled goes on once a pack is put through, as README.md says" {
  var rig = Rig.with_hidden_pack(each(true, false))
  rig.driver.rebalance()
  expect rig.poll() == []
  rig.head.clock += 10_000
  expect rig.poll() == [:notice(:balance_slow)]
  expect rig.send(clean_pack()) == [:verdict(6, :unreadable(:incomplete))]
  rig.finish_balance()
  expect rig.send(clean_pack()) == [:verdict(7, :pass)]
}

test "a balance waits for a pack that was only seen slipping in as the gate closed" {
  var rig = Rig.tested()
  trims_written = rig.head.trims_written
  rig.driver.rebalance()
  rig.head.change_after(1, Change { clock: 3, is_occupied: true })
  expect rig.poll() == []
  rig.head.is_occupied = false
  rig.head.queue_silence()
  expect rig.poll() == []
  expect rig.head.trims_written == trims_written
}

test "a balance waits for a pack that slipped in and out of sight during one poll" {
  var rig = Rig.tested()
  rig.driver.rebalance()
  rig.head.is_occupied = true
  rig.head.queue_burst(clean_pack())
  rig.head.is_occupied = false
  rig.head.queue_burst([(0, 0)])

  // Those five samples are taken just after the poll's first status.
  rig.head.clock -= 5
  rig.head.change_after(1, Change { clock: 5 })
  rig.expect_balance_to_wait(:incomplete)
}

test "a pack that's out of sight isn't mistaken for drift" {
  var rig = Rig.with_hidden_pack(each(true, false))
  rig.head.queue_burst(List.filled(256, (i16(0), i16(6000))))
  expect rig.poll() == []
  expect not rig.head.is_gate_closed
}

test "a balance doesn't end with a pack out of sight, whichever measurement it got in during" {
  var rig = Rig.tested()
  rig.driver.rebalance()
  for _ in 0..each(1..=25) {
    rig.head.queue_silence()
    expect rig.poll() == []
  }

  rig.hide_pack(each(true, false))
  expect rig.head.is_gate_closed
  rig.head.end_pack()
  expect rig.poll_once() == :verdict(6, :unreadable(:unbalanced))
}

// A pack races the gate while a balance begins, and the eyes soon lose sight of it.

// Each of these is in samples.
type Delay = Int where 0 <= it <= 12
type Stay = Int where 1 <= it <= 6
data Timing { bus: Delay, gate: Delay, between_polls: Stay, arrival: Delay, seen: Stay, hidden: u8 }

// Time passes in each of its calls. It knows where the pack is, whatever its eyes say.
type SlowHead {
  head: ScriptedHead,
  timing: Timing,
  now: Size = 0,
  closes_at: Int? = none,
  entered_at: Int? = none,
  is_inside: Bool = false,
}

fn SlowHead.run(edit self, samples: Size) {
  for _ in 0..samples {
    if @closes_at is some(time) and @now >= time { @head.is_gate_closed = true }
    if @entered_at is none and @now >= @timing.arrival and not @head.is_gate_closed {
      @entered_at = @now
      (@is_inside, @head.is_occupied) = (true, true)
    }

    if @entered_at == @now - @timing.seen { @head.is_occupied = false }
    if @entered_at == @now - @timing.seen - Int(@timing.hidden) {
      @is_inside = false
      @head.packs_out += 1
    }

    @head.queue_sample((0, 0))
    @now += 1
  }
}

SlowHead is Head {
  fn status(edit self) -> Status {
    @run(@timing.bus)
    with Head = edit @head { Head.status() }
  }

  fn read_burst(edit self, edit buffer: Buffer) -> Burst? {
    @run(@timing.bus)
    with Head = edit @head { Head.read_burst(edit buffer) }
  }

  fn clear_queue(self) -> Status { panic("the driver has already started") }

  fn write_trim(edit self, _component: Component, _trim: Trim) {
    @run(@timing.bus)
    if @is_inside { panic("a trim was written with a pack inside") }
  }

  fn close_gate(edit self) {
    @run(@timing.bus)
    @closes_at = @closes_at else (@now + @timing.gate)
    if @timing.gate == 0 { @head.is_gate_closed = true }
  }

  fn open_gate(edit self) {
    @run(@timing.bus)
    (@closes_at, @head.is_gate_closed) = (none, false)
  }
}

test "however slow the bus and the gate are, a balance ends, and no trim finds a pack inside" (
  timing: Timing,
) {
  Rig { head: scripted, driver: started } = Rig.tested()
  var driver = started, slow = SlowHead { head: scripted, timing }, events = List<Event>()
  driver.rebalance()
  while not events.any(event => event is :notice(_)) {
    slow.run(timing.between_polls)
    if (with Head = edit slow { driver.poll() }) is some(event) { events.push(event) }
  }

  rejects: List<Event> = if slow.entered_at is none {
    []
  } else {
    [:verdict(6, :unreadable(:incomplete))]
  }

  expect events == rejects + [:notice(:balanced)]
}
