// A metal detector driver for packs of frozen shrimp.
//
// Provide the port in head.stet, start a Driver, and call `poll` until it returns none, often
// enough that the head's queue doesn't fill. No call waits.

pub module

import ./head { Buffer, Burst, Head }
import ./core/coils { Coils }
import ./core/events
import ./core/product { Product }
import ./core/tracker { Reading, Tracker }

pub type Event = events.Event
pub type Verdict = events.Verdict
pub type Flaw = events.Flaw
pub type Notice = events.Notice
pub type Learning = product.Learning

pub data Settings {
  // The fewest samples that a whole pack gives, at the belt's speed.
  min_samples: Size,
  learning: Learning = Learning {},
}

// It's unique because a copy would give the same pack a second verdict.
pub unique type Driver {
  settings: Settings,
  coils: Coils = Coils.new(),
  tracker: Tracker,
  product: Product,
  buffer: Buffer = Buffer {},
  unread: Burst? = none,     // It's in the buffer, waiting for the verdicts on earlier packs.
  follow_up: Event? = none,  // What the latest verdict led to.
}
  claim @follow_up is not some(:verdict(_, _))

// Takes over the head. Its gate is closed until polling has balanced the coils, and then the first
// packs have to be clean ones, since they're learned from.
pub fn Driver.start(settings: Settings) -> Driver uses Head {
  Head.close_gate()
  status = Head.clear_queue()
  Driver { settings, tracker: Tracker.new(status), product: Product.new(settings.learning) }
}

// The number of the latest pack to get a verdict, or to leave before the driver started.
pub fn Driver.packs_judged(self) -> Size { @tracker.packs_finished }

// Asks for a balance, which begins once the aperture is empty. Drift starts one without this.
pub fn Driver.rebalance(edit self) { @coils.request_balance() }

// Returns the next event, or none once the driver has caught up with the head.
pub fn Driver.poll(edit self) -> Event? uses Head {
  // Verdicts come in order, with none skipped or repeated, and none is owed when polling stops.
  claim if result is some(:verdict(pack, _)) {
    pack == (old self).packs_judged() + 1 and @packs_judged() == pack
  } else {
    @packs_judged() == (old self).packs_judged()
  }

  claim if result is none {
    any Head.status() returned seen { seen.aperture.packs_out <= @packs_judged() }
  }

  // The coils are never rebalanced with a pack inside.
  claim before Head.write_trim(_, _) {
    last Head.status() returned seen and seen.is_gate_closed and not seen.aperture.is_occupied
  }

  claim before Head.write_trim(_, _) { Head.open_gate never called }

  if @follow_up.take() is some(event) { return event }

  // This is read before the queue, so that an empty queue means no older sample is still to come.
  status = Head.status()
  while @next_burst() is some(burst) {
    if burst.aperture.packs_out > @packs_judged() {
      @unread = burst
      return @finish_pack(left_by: burst.start)
    }

    @tracker.include(burst, @buffer, @product.direction)
    match @coils.listen(burst, @buffer) {
      some(:balanced) => return :notice(:balanced)
      some(:failed) => return :notice(:balance_failed)
      none => {}
    }
  }

  // A pack that left while samples were being lost needs its verdict too.
  if status.aperture.packs_out > @packs_judged() { return @finish_pack(left_by: status.clock) }
  @coils.adjust(@packs_judged())
  none
}

fn Driver.next_burst(edit self) -> Burst? { @unread.take() else Head.read_burst(edit @buffer) }

fn Driver.finish_pack(edit self, left_by: Size) -> Event {
  // A pack passes only if its reading is whole, isn't overloaded, and shows no metal.
  spec gathered = old @tracker.reading

  claim if result is :verdict(_, :pass) {
    not gathered.has_lost_samples
      and left_by == old @tracker.next_sample
      and gathered.samples >= @settings.min_samples
      and not gathered.is_amplifier_overloaded
      and not gathered.extent.is_clipped()
      and @coils.are_usable()
      and (old @product).is_learned()
      and not @product.sees_metal(gathered.extent)
  }

  reading = @tracker.finish(left_by)
  :verdict(@packs_judged(), @judge(reading))
}

fn Driver.judge(edit self, reading: Reading) -> Verdict {
  if @flaw_in(reading) is some(flaw) { return :unreadable(flaw) }
  if not @product.is_learned() {
    @product.learn(reading)
    if @product.is_learned() { @follow_up = :notice(:learned) }
    return :reference
  }

  if @product.sees_metal(reading.extent) { :metal } else { :pass }
}

fn Driver.flaw_in(self, reading: Reading) -> Flaw? {
  if not @coils.are_usable() { return :unbalanced }
  if reading.is_overloaded() { return :overloaded }
  if reading.is_incomplete(@settings.min_samples) { return :incomplete }
  none
}
