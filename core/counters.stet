// Remembers how far the head's counters have come, and notices when they go backward.
//
// Comparing them with the driver's own progress isn't enough, since that's far behind when samples
// are lost or polling is late. A pack could then take the number of one that had left unread.

import ../head { Aperture, Burst, Head, Status }

pub type Counters {
  // The highest values that the head has reported, in a status or a burst.
  pub readonly clock: Int,
  pub readonly packs_out: Size,
  pub readonly packs_in: Int,  // This still counts a pack that the eyes have lost sight of.
  pub readonly have_gone_back: Bool = false,

  // A status that's kept until each pack that it counted has had its verdict.
  checkpoint: Status,
}
  claim @packs_out <= @packs_in <= @packs_out + 1

pub fn Counters.new(status: Status) -> Counters {
  Counters {
    clock: status.clock,
    packs_out: status.aperture.packs_out,
    packs_in: packs_in(status.aperture),
    checkpoint: status,
  }
}

fn packs_in(aperture: Aperture) -> Int { aperture.packs_out + Int(aperture.is_occupied) }

pub spec fn Counters.have_counted(self, aperture: Aperture) -> Bool {
  @packs_out >= aperture.packs_out and (not aperture.is_occupied or @packs_in > aperture.packs_out)
}

pub spec fn Counters.have_reached(self, status: Status) -> Bool {
  @clock >= status.clock and @have_counted(status.aperture)
}

pub spec fn Counters.are_ahead_of(self, status: Status) -> Bool {
  @clock > status.clock or @packs_out > status.aperture.packs_out
}

// Every status is read through this, so that none is overlooked.
pub fn Counters.read_status(edit self, packs_judged: Size) -> Status uses Head {
  status = Head.status()
  if status.clock < @clock or status.aperture.packs_out < @packs_out { @have_gone_back = true }
  if @checkpoint.aperture.packs_out <= packs_judged { @checkpoint = status }
  @raise_to(status.clock, status.aperture)
  status
}

// A burst has waited in the queue, so it may rightly be behind a status that's newer than it is.
pub fn Counters.check_burst(edit self, burst: Burst, next_sample: Int, packs_judged: Size) {
  (end, packs_out) = (burst.start + burst.size, burst.aperture.packs_out)
  if burst.start < next_sample or packs_out < packs_judged { @have_gone_back = true }
  if end > @checkpoint.clock and packs_out < @checkpoint.aperture.packs_out {
    @have_gone_back = true
  }

  @raise_to(end, burst.aperture)
}

fn Counters.raise_to(edit self, clock: Int, aperture: Aperture) {
  @clock = max(@clock, clock)
  @packs_out = max(@packs_out, aperture.packs_out)
  @packs_in = max(@packs_in, packs_in(aperture))
}
