// Remembers how far the head's counters have come, and notices when they go backward.
//
// Comparing them with the driver's own progress isn't enough, since that's far behind when samples
// are lost or polling is late. A pack could then take the number of one that had left unread.

import ../head { Aperture, Burst, Head, Status }
import ./sightings { Sightings, are_in_order }

pub type Counters {
  // The highest values that the head has reported, in a status or a burst.
  pub readonly clock: Int,
  pub readonly packs_out: Size,
  pub readonly packs_in: Int,  // This still counts a pack that the eyes have lost sight of.
  pub readonly have_gone_back: Bool = false,

  pub readonly drained_to: Size,  // Each sample before this one has been read or lost.
  pub readonly sightings: Sightings,
}
  claim @packs_out <= @packs_in <= @packs_out + 1

  // A pack takes at least one sample, so no report can make up more packs than that allows.
  claim every pub method { @packs_out - old @packs_out <= max(@clock - old @clock, 1) }
  claim every pub method except [read_status] { identical(@sightings, old @sightings) }

pub fn Counters.new(status: Status) -> Counters {
  Counters {
    clock: status.clock,
    packs_out: status.aperture.packs_out,
    packs_in: packs_in(status.aperture),
    drained_to: status.clock,
    sightings: Sightings.new(status),
  }
}

fn packs_in(aperture: Aperture) -> Int { aperture.packs_out + Int(aperture.is_occupied) }

pub spec fn Counters.have_counted(self, aperture: Aperture) -> Bool {
  @packs_out >= aperture.packs_out and (not aperture.is_occupied or @packs_in > aperture.packs_out)
}

pub spec fn Counters.have_reached(self, status: Status) -> Bool {
  @clock >= status.clock and @have_counted(status.aperture)
}

pub spec fn Counters.are_ahead_of(self, status: Status) -> Bool {
  @clock > status.clock or @packs_out > status.aperture.packs_out
}

// Whether nothing that the earlier ones knew has been forgotten.
pub spec fn Counters.follow(self, earlier: Counters) -> Bool {
  @clock >= earlier.clock
    and @packs_out >= earlier.packs_out
    and @packs_in >= earlier.packs_in
    and @have_gone_back >= earlier.have_gone_back
}

// Every status is read through this, so that none is overlooked.
pub fn Counters.read_status(edit self, packs_judged: Size) -> Status uses Head {
  claim @sightings.cover(result) and @sightings.keep(old @sightings, packs_judged)
  claim @packs_in
    == max(old @packs_in, result.aperture.packs_out + Int(result.aperture.is_occupied))

  status = Head.status()
  if status.clock < @clock or status.aperture.packs_out < @packs_out { @have_gone_back = true }
  @sightings.record(status, packs_judged)
  @raise_to(status.clock, status.aperture)
  status
}

pub fn Counters.check_burst(edit self, burst: Burst, next_sample: Int, packs_judged: Size) {
  claim @packs_in == max(old @packs_in, burst.aperture.packs_out + Int(burst.aperture.is_occupied))
  claim if not @have_gone_back {
    burst.start >= @drained_to and every status: Status {
      if @sightings.cover(status) { are_in_order(burst, status) }
    }
  }

  is_behind = burst.start < max(next_sample, @drained_to) or burst.aperture.packs_out < packs_judged
  if is_behind or @sightings.contradict(burst) { @have_gone_back = true }
  @raise_to(burst.start + burst.size, burst.aperture)
}

pub fn Counters.mark_drained(edit self, status: Status) { @drained_to = status.clock }

fn Counters.raise_to(edit self, clock: Int, aperture: Aperture) {
  @clock = max(@clock, clock)
  @packs_out = max(@packs_out, aperture.packs_out)
  @packs_in = max(@packs_in, packs_in(aperture))
}
