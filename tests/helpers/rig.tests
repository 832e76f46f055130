// A driver on a scripted head, for the other tests. Unlike the simulator, it lets a test choose
// each sample, burst and counter, and it's quick enough for thousands of packs.

import metalcheck { Driver, Event, Flaw, Learning, Schedule, Settings }
import metalcheck/head { Aperture, Buffer, Burst, Component, Head, Status, Trim }

// The in-phase component, and then the quadrature one.
pub type Sample = (i16, i16)

// How far each counter moves, with no samples queued, and what the eyes then see.
pub data Change { clock: Int = 0, packs_out: Int = 0, is_occupied: Bool = false }

// A status, or the last sample of a burst, that the driver has read.
pub data Report { clock: Int, aperture: Aperture }

pub data ScriptedHead {
  clock: Size = 0,
  packs_out: Size = 0,
  is_occupied: Bool = false,
  is_gate_closed: Bool = false,
  trims_written: Size = 0,
  queue: Deque<(Burst, List<Sample>)> = Deque(),
  changes: Deque<Change> = Deque(),  // One happens just before each status, even within a poll.
  reports: List<Report> = [],
}

fn ScriptedHead.aperture(self) -> Aperture {
  Aperture { packs_out: @packs_out, is_occupied: @is_occupied }
}

fn ScriptedHead.current_status(self) -> Status {
  Status { clock: @clock, aperture: @aperture(), is_gate_closed: @is_gate_closed }
}

pub ScriptedHead is Head {
  fn status(edit self) -> Status {
    if @changes.pop_front() is some(change) {
      @clock += change.clock
      @packs_out += change.packs_out
      @is_occupied = change.is_occupied
    }

    @reports.push(Report { clock: @clock, aperture: @aperture() })
    @current_status()
  }

  // What's past the burst in the buffer is clipped, so that a driver that reads it is caught.
  fn read_burst(edit self, edit buffer: Buffer) -> Burst? {
    (burst, samples) = try @queue.pop_front()
    buffer.in_phase = [head.high_rail; head.max_burst]
    buffer.quadrature = [head.low_rail; head.max_burst]
    for at, sample in samples { (buffer.in_phase[at], buffer.quadrature[at]) = sample }
    @reports.push(Report { clock: burst.start + burst.size, aperture: burst.aperture })
    burst
  }

  fn clear_queue(edit self) -> Status {
    @queue.clear()
    @current_status()
  }

  fn write_trim(edit self, _component: Component, _trim: Trim) {
    if @is_occupied { panic("a trim was written with a pack inside") }
    @trims_written += 1
  }

  fn close_gate(edit self) { @is_gate_closed = true }
  fn open_gate(edit self) { @is_gate_closed = false }
}

// Makes a change once this many more statuses have been read.
pub fn ScriptedHead.change_after(edit self, statuses: Size, change: Change) {
  for _ in 0..statuses { @changes.push_back(Change {}) }
  @changes.push_back(change)
}

pub fn ScriptedHead.queue_burst(edit self, samples: [Sample], is_overloaded: Bool = false) {
  burst = Burst { start: @clock, size: samples.size, aperture: @aperture(), is_overloaded }
  @queue.push_back((burst, copy samples))
  @clock += samples.size
}

// Adds a sample to the newest burst, if it can be part of that.
pub fn ScriptedHead.queue_sample(edit self, sample: Sample) {
  if @queue.last() is some((burst, samples))
      and burst.start + burst.size == @clock
      and burst.aperture == @aperture()
      and burst.size < head.max_burst {
    @queue[@queue.size - 1] = (Burst { ..burst, size: burst.size + 1 }, samples + [sample])
    @clock += 1
  } else {
    @queue_burst([sample])
  }
}

pub fn ScriptedHead.queue_silence(edit self) { @queue_burst(List.filled(32, (i16(0), i16(0)))) }

// A pack enters and gives these samples, and then the eyes lose sight of it.
pub fn ScriptedHead.queue_hidden_pack(edit self, samples: [Sample]) {
  @is_occupied = true
  @queue_burst(samples)
  @is_occupied = false
  @queue_silence()
}

// Counts out the pack that's inside.
pub fn ScriptedHead.end_pack(edit self) {
  @is_occupied = false
  @packs_out += 1
  @queue_silence()
}

pub fn ScriptedHead.queue_pack(edit self, samples: [Sample]) {
  @is_occupied = true
  for burst in samples.chunks(head.max_burst) { @queue_burst(burst) }
  @end_pack()
}

// It swings 2,000 counts along the quadrature axis, and 20 across it. So the rig learns limits of
// 40 for the in-phase swing, and 4,040 for the two swings together.
pub fn clean_pack(size: Size = 4) -> List<Sample> {
  var samples: List<Sample> = [(10, 0), (-10, 0), (0, 1000), (0, -1000)]
  samples.grow_to(size, (0, 0))
  samples
}

// It swings this far across the quadrature axis, and this far along it.
pub fn swinging_pack(in_phase: i16, quadrature: i16) -> List<Sample> {
  [(0, 0), (in_phase, 0), (0, quadrature), (0, 0)]
}

// It's a clean pack, turned by about 0.057 degree for each count that it leans.
pub fn leaning_pack(lean: i16) -> List<Sample> { [(10, 0), (-10, 0), (-lean, 1000), (lean, -1000)] }

// It's one count over the limit.
pub fn metal_pack(size: Size = 5) -> List<Sample> { clean_pack(size - 1) + [(31, 0)] }

// It shows metal on any direction near either axis.
pub const piece_pack: List<Sample> = swinging_pack(1000, 1000)

// With these, learning takes two packs.
pub const quick: Settings = Settings { min_samples: 4, learning: Learning { packs_per_group: 1 } }

pub fn due_after(packs_between_tests: Size, grace_packs: Size) -> Settings {
  Settings { ..quick, schedule: Schedule { packs_between_tests, grace_packs } }
}

pub data Rig { head: ScriptedHead, driver: Driver }

pub fn Rig.balanced(settings: Settings = quick, packs_out: Size = 0) -> Rig {
  var scripted = ScriptedHead { packs_out }
  driver = with Head = edit scripted { Driver.start(settings) }
  var rig = Rig { head: scripted, driver }
  rig.finish_balance()
  rig
}

// It has balanced, and then learned from packs that all have these samples.
pub fn Rig.learned(
  settings: Settings = quick,
  samples: List<Sample> = clean_pack(),
  packs_out: Size = 0,
) -> Rig {
  var rig = Rig.balanced(settings, packs_out)
  expect rig.send(samples, 2 * settings.learning.packs_per_group).last() == :notice(:learned)
  rig
}

// It has learned from clean packs, at 90 degrees, and passed a test. With groups of one pack, the
// next is number `packs_out + 6`.
pub fn Rig.tested(settings: Settings = quick, packs_out: Size = 0) -> Rig {
  var rig = Rig.learned(settings, packs_out: packs_out)
  expect rig.driver.packs_judged() == packs_out + 2 * settings.learning.packs_per_group
  rig.pass_test(metal_pack())
  rig
}

pub fn Rig.start_new_driver(edit self) {
  @driver = with Head = edit @head { Driver.start(quick) }
}

pub fn Rig.finish_balance(edit self) {
  while @poll() != [:notice(:balanced)] { @head.queue_silence() }
}

// Runs a successful test on the next three packs, which all have these samples.
pub fn Rig.pass_test(edit self, samples: List<Sample> = piece_pack) {
  first_pack = @driver.packs_judged() + 1
  expect @begin_test() == first_pack
  expect @send(samples, 3).last() == :notice(:test_succeeded)
}

pub fn Rig.is_at(self, degrees: F64) -> Bool {
  @driver.direction_degrees() is some(angle) and (angle - degrees).abs() < 0.005
}

pub fn Rig.begin_test(edit self) -> Int {
  with Head = edit @head { @driver.begin_test() }
}

pub fn Rig.cancel_test(edit self) {
  with Head = edit @head { @driver.cancel_test() }
}

pub fn Rig.poll_once(edit self) -> Event? {
  with Head = edit @head { @driver.poll() }
}

pub fn Rig.poll(edit self) -> List<Event> {
  var events = List<Event>()
  while @poll_once() is some(event) { events.push(event) }
  events
}

// Sends some packs that are alike, and polls after each.
pub fn Rig.send(edit self, samples: [Sample], packs: Size = 1) -> List<Event> {
  var events = List<Event>()
  for _ in 0..packs {
    @head.queue_pack(samples)
    events.append(@poll())
  }

  events
}

// A pack enters, and the eyes lose sight of it without counting it out, so it's still inside. The
// driver learns of it from a burst, or from a status while samples are being lost.
pub fn Rig.hide_pack(edit self, is_seen_in_burst: Bool) {
  if is_seen_in_burst {
    @head.queue_hidden_pack(clean_pack())
  } else {
    @head.is_occupied = true
    @head.clock += 10
    expect @poll() == []
    @head.is_occupied = false
    @head.queue_silence()
  }

  expect @poll() == []
}

// It has passed a test, and pack 6 is inside but out of sight.
pub fn Rig.with_hidden_pack(is_seen_in_burst: Bool) -> Rig {
  var rig = Rig.tested()
  rig.hide_pack(is_seen_in_burst)
  rig
}

// Nothing is written until pack 6 has been counted out, and then the balance goes on.
pub fn Rig.expect_balance_to_wait(edit self, flaw: Flaw) {
  trims_written = @head.trims_written
  for _ in 0..3 {
    expect @poll() == []
    expect @head.trims_written == trims_written
    @head.queue_silence()
  }

  @head.end_pack()
  expect @poll() == [:verdict(6, :unreadable(flaw))]
  @finish_balance()
}
