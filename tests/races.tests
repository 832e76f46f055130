// A pack races the gate while a balance begins, and the eyes soon lose sight of it.

import metalcheck { Event }
import metalcheck/head { Buffer, Burst, Component, Head, Status, Trim }
import ./helpers/rig { Rig, ScriptedHead }

// Each of these is in samples.
type Delay = Int where 0 <= it <= 12
type Stay = Int where 1 <= it <= 6
data Timing { bus: Delay, gate: Delay, between_polls: Stay, arrival: Delay, seen: Stay, hidden: u8 }

// Time passes in each of its calls. It knows where the pack is, whatever its eyes say.
type SlowHead {
  head: ScriptedHead,
  timing: Timing,
  now: Size = 0,
  closes_at: Int? = none,
  entered_at: Int? = none,
  is_inside: Bool = false,
}

fn SlowHead.run(edit self, samples: Size) {
  for _ in 0..samples {
    if @closes_at is some(time) and @now >= time { @head.is_gate_closed = true }
    if @entered_at is none and @now >= @timing.arrival and not @head.is_gate_closed {
      @entered_at = @now
      (@is_inside, @head.is_occupied) = (true, true)
    }

    if @entered_at == @now - @timing.seen { @head.is_occupied = false }
    if @entered_at == @now - @timing.seen - Int(@timing.hidden) {
      @is_inside = false
      @head.packs_out += 1
    }

    @head.queue_sample((0, 0))
    @now += 1
  }
}

SlowHead is Head {
  fn status(edit self) -> Status {
    @run(@timing.bus)
    with Head = edit @head { Head.status() }
  }

  fn read_burst(edit self, edit buffer: Buffer) -> Burst? {
    @run(@timing.bus)
    with Head = edit @head { Head.read_burst(edit buffer) }
  }

  fn clear_queue(self) -> Status { panic("the driver has already started") }

  fn write_trim(edit self, _component: Component, _trim: Trim) {
    @run(@timing.bus)
    if @is_inside { panic("a trim was written with a pack inside") }
  }

  fn close_gate(edit self) {
    @run(@timing.bus)
    @closes_at = @closes_at else (@now + @timing.gate)
    if @timing.gate == 0 { @head.is_gate_closed = true }
  }

  fn open_gate(edit self) {
    @run(@timing.bus)
    (@closes_at, @head.is_gate_closed) = (none, false)
  }
}

test "however slow the bus and the gate are, a balance ends, and no trim finds a pack inside" (
  timing: Timing,
) {
  Rig { head: scripted, driver: started } = Rig.tested()
  var driver = started, slow = SlowHead { head: scripted, timing }, events = List<Event>()
  driver.rebalance()
  while not events.any(event => event is :notice(_)) {
    slow.run(timing.between_polls)
    if (with Head = edit slow { driver.poll() }) is some(event) { events.push(event) }
  }

  rejects: List<Event> = if slow.entered_at is none {
    []
  } else {
    [:verdict(6, :unreadable(:incomplete))]
  }

  expect events == rejects + [:notice(:balanced)]
}
