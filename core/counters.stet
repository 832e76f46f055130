// Remembers how far the head's counters have come, and notices when they go backward, or when the
// pack count leaps ahead of the clock. Either is taken as a restart.
//
// Comparing them with the driver's own progress isn't enough, since that's far behind when samples
// are lost or polling is late. A pack could then take the number of one that had left unread.

import ../head { Aperture, Burst, Head, Status }
import ./eyes { packs_entered, packs_in }
import ./sightings { Sightings, are_in_order }

pub type Counters {
  // The highest values that the head has reported, in a status or a burst that wasn't false.
  pub readonly clock: Int,
  pub readonly packs_out: Size,
  pub readonly packs_in: Int,  // This still counts a pack that the eyes have lost sight of.
  pub readonly show_restart: Bool = false,

  pub readonly drained_to: Size,  // Each sample before this one has been read or lost.
  pub readonly sightings: Sightings,
}
  claim @packs_out <= @packs_in <= @packs_out + 1

  // A pack takes at least one sample, so no report can make up more packs than that allows.
  claim every pub method { @packs_out - old @packs_out <= max(@clock - old @clock, 1) }
  claim every pub method except [read_status] { identical(@sightings, old @sightings) }

// A hidden pack is one that has entered and hasn't been counted out, though the status may show an
// empty aperture.
pub fn Counters.new(status: Status, has_hidden_pack: Bool = false) -> Counters {
  Counters {
    clock: status.clock,
    packs_out: status.aperture.packs_out,
    packs_in: if has_hidden_pack {
      status.aperture.packs_out + 1
    } else {
      packs_in(status.aperture)
    },
    drained_to: status.clock,
    sightings: Sightings.new(status),
  }
}

pub spec fn Counters.have_counted(self, aperture: Aperture) -> Bool {
  @packs_out >= aperture.packs_out and @packs_in >= packs_entered(aperture)
}

pub spec fn Counters.have_reached(self, status: Status) -> Bool {
  @clock >= status.clock and @have_counted(status.aperture)
}

// Whether a report is false, since it has more new packs than there was time for.
spec fn Counters.rule_out(self, clock: Int, aperture: Aperture) -> Bool {
  aperture.packs_out > @packs_out + max(clock - @clock, 1)
}

// Whether the status has been counted, or else was false and has been taken as a restart.
pub spec fn Counters.have_heeded(self, status: Status) -> Bool {
  @have_reached(status) or (@show_restart and @rule_out(status.clock, status.aperture))
}

pub spec fn Counters.are_ahead_of(self, status: Status) -> Bool {
  @clock > status.clock or @packs_out > status.aperture.packs_out
}

// Whether nothing that the earlier ones knew has been forgotten.
pub spec fn Counters.follow(self, earlier: Counters) -> Bool {
  @clock >= earlier.clock
    and @packs_out >= earlier.packs_out
    and @packs_in >= earlier.packs_in
    and @show_restart >= earlier.show_restart
}

// Once a driver has started, every status is read through this, so that none is overlooked.
pub fn Counters.read_status(edit self, packs_judged: Size) -> Status uses Head {
  claim @sightings.cover(result) and @sightings.keep(old @sightings, packs_judged)
  claim if (old self).rule_out(result.clock, result.aperture) {
    @show_restart and @packs_in == old @packs_in
  } else {
    @packs_in == max(old @packs_in, packs_entered(result.aperture))
  }

  status = Head.status()
  if status.clock < @clock or status.aperture.packs_out < @packs_out { @show_restart = true }
  @sightings.record(status, packs_judged)
  @raise_to(status.clock, status.aperture)
  status
}

pub fn Counters.check_burst(edit self, burst: Burst, next_sample: Int, packs_judged: Size) {
  claim if (old self).rule_out(burst.start + burst.size, burst.aperture) {
    @show_restart and @packs_in == old @packs_in
  } else {
    @packs_in == max(old @packs_in, packs_entered(burst.aperture))
  }

  claim if not @show_restart {
    burst.start >= @drained_to and every status: Status {
      if @sightings.cover(status) { are_in_order(burst, status) }
    }
  }

  is_behind = burst.start < max(next_sample, @drained_to) or burst.aperture.packs_out < packs_judged
  if is_behind or @sightings.contradict(burst) { @show_restart = true }
  @raise_to(burst.start + burst.size, burst.aperture)
}

pub fn Counters.mark_drained(edit self, status: Status) { @drained_to = status.clock }

fn Counters.raise_to(edit self, clock: Int, aperture: Aperture) {
  // A false count isn't kept, or each pack that it made up would be owed a verdict.
  new_packs = aperture.packs_out - @packs_out
  if new_packs > 1 and new_packs > clock - @clock {
    @show_restart = true
    return
  }

  @clock = max(@clock, clock)
  @packs_out = max(@packs_out, aperture.packs_out)
  @packs_in = max(@packs_in, packs_in(aperture))
}
