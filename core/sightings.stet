// Remembers what the statuses showed, since the bursts from that time may only be read much later.

import ../head { Aperture, Burst, Status }

// The clocks of the first and the last status to show the aperture like this.
type Sighting { aperture: Aperture, first: Size, last: Size } where first <= last

// There are at most two for each pack, however often the head is polled.
pub type Sightings { all: List<Sighting> }

pub spec fn Sightings.cover(self, status: Status) -> Bool {
  opaque

  any seen in @all {
    seen.aperture == status.aperture and seen.first <= status.clock <= seen.last
  }
}

// Whether each status that was covered still is, unless the verdicts have passed it.
pub spec fn Sightings.keep(self, earlier: Sightings, packs_judged: Int) -> Bool {
  opaque

  every status: Status {
    if earlier.cover(status) and status.aperture.packs_out >= packs_judged { @cover(status) }
  }
}

pub spec fn Sightings.have_inside(self, pack: Int, before: Int) -> Bool {
  opaque

  any status: Status { @cover(status) and has_inside(status, pack, before) }
}

spec fn has_inside(status: Status, pack: Int, before: Int) -> Bool {
  status.aperture.is_occupied and status.aperture.packs_out == pack - 1 and status.clock < before
}

// Whichever of the two is the newer hasn't counted fewer packs.
pub spec fn are_in_order(burst: Burst, status: Status) -> Bool {
  more_packs = burst.aperture.packs_out - status.aperture.packs_out
  (if burst.start + burst.size > status.clock { more_packs >= 0 })
    and if burst.start < status.clock { more_packs <= 0 }
}

spec fn Sighting.first_status(self) -> Status {
  Status { clock: @first, aperture: @aperture, is_gate_closed: false }
}

fn Sighting.new(status: Status) -> Sighting {
  Sighting { aperture: status.aperture, first: status.clock, last: status.clock }
}

pub fn Sightings.new(status: Status) -> Sightings { Sightings { all: [Sighting.new(status)] } }

// Adds a status, and forgets those that the verdicts have passed.
pub fn Sightings.record(edit self, status: Status, packs_judged: Size) {
  claim @cover(status) and @keep(old self, packs_judged)
  claim every pack: Int, before: Int {
    if @have_inside(pack, before) {
      (old self).have_inside(pack, before) or has_inside(status, pack, before)
    }
  }

  // This names the statuses that the second claim asks for.
  prove every seen in @all { @cover(seen.first_status()) }
  @all.retain(seen => seen.aperture.packs_out >= packs_judged)
  if edit @all.first_where(each => each.aperture == status.aperture) is some(seen) {
    seen.first = min(seen.first, status.clock)
    seen.last = max(seen.last, status.clock)
  } else {
    @all.push(Sighting.new(status))
  }
}

// A burst has waited in the queue, so it may rightly be behind a status that's newer than it is.
pub fn Sightings.contradict(self, burst: Burst) -> Bool {
  claim result or every status: Status {
    if @cover(status) { are_in_order(burst, status) }
  }

  (end, packs_out) = (burst.start + burst.size, burst.aperture.packs_out)
  @all.any(seen => {
    (packs_out < seen.aperture.packs_out and end > seen.first)
      or (packs_out > seen.aperture.packs_out and burst.start < seen.last)
  })
}

pub fn Sightings.show_inside(self, pack: Int, before: Int) -> Bool {
  claim result == @have_inside(pack, before)

  // This names the statuses that the claim asks for.
  prove every seen in @all { @cover(seen.first_status()) }
  @all.any(
    seen => seen.aperture.is_occupied
      and seen.aperture.packs_out + 1 == pack
      and seen.first < before
  )
}
