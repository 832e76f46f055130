// All that the head has delivered, and what that says about any one pack. Only claims use this, so
// it's written to be plainly right, and none of it is stored or run.

import ../head { Aperture, Buffer, Burst, Status }
import ./signal { Bounds, Direction, Extent, is_at_rail }

// What one call of `Head.read_burst` gave.
pub spec data Delivery { burst: Burst, buffer: Buffer }
pub spec data History { start: Status, deliveries: List<Delivery> = [] }

spec fn holds(aperture: Aperture, pack: Int) -> Bool {
  aperture.is_occupied and aperture.packs_out + 1 == pack
}

pub spec fn Delivery.is_of(self, pack: Int) -> Bool { holds(@burst.aperture, pack) }
spec fn Delivery.in_phase(self) -> [i16] { @buffer.in_phase[..@burst.size] }
spec fn Delivery.quadrature(self) -> [i16] { @buffer.quadrature[..@burst.size] }

pub spec fn Delivery.is_clipped(self) -> Bool {
  any at in 0..@burst.size { is_at_rail(@in_phase()[at]) or is_at_rail(@quadrature()[at]) }
}

// Whether one of its samples from this time on was flagged, or at a rail.
pub spec fn Delivery.is_overloaded_from(self, clock: Int) -> Bool {
  any at in 0..@burst.size {
    @burst.start + at >= clock
      and (@burst.is_overloaded
        or is_at_rail(@buffer.in_phase[at])
        or is_at_rail(@buffer.quadrature[at]))
  }
}

pub spec fn Delivery.fits(self, bounds: Bounds) -> Bool { bounds.hold(@in_phase(), @quadrature()) }

pub spec fn History.with_burst(self, burst: Burst, buffer: Buffer) -> History {
  History { start: @start, deliveries: @deliveries + [Delivery { burst, buffer }] }
}

pub spec fn History.has(self, burst: Burst, buffer: Buffer) -> Bool {
  @deliveries.has(Delivery { burst, buffer })
}

// Whether this is an earlier history, followed by these bursts.
pub spec fn History.extends(self, earlier: History, bursts: [Burst]) -> Bool {
  @start == earlier.start
    and earlier.deliveries.is_prefix_of(@deliveries)
    and @deliveries.map(each => each.burst) == earlier.deliveries.map(each => each.burst) + bursts
}

pub spec fn History.without_last(self) -> History {
  require @deliveries.size > 0

  History { start: @start, deliveries: @deliveries[..@deliveries.size - 1] }
}

// Where the next burst starts, unless samples are lost.
pub spec fn History.end(self) -> Int {
  latest = @deliveries.last() else return @start.clock
  latest.burst.start + latest.burst.size
}

pub spec fn History.ends_inside(self, pack: Int) -> Bool {
  @deliveries.last() is some(latest) and latest.is_of(pack)
}

// No pack after this one can have been seen.
pub spec fn History.newest_pack(self) -> Int {
  decreases @deliveries.size

  latest = @deliveries.last() else return @start.aperture.packs_out + 1
  max(@without_last().newest_pack(), latest.burst.aperture.packs_out + 1)
}

pub spec fn History.samples_of(self, pack: Int) -> Int {
  decreases @deliveries.size
  claim result >= 0 and (pack <= @newest_pack() or result == 0)

  latest = @deliveries.last() else return 0
  @without_last().samples_of(pack) + if latest.is_of(pack) { latest.burst.size } else { 0 }
}

// Where the pack's first burst starts, or 0 if it has none.
pub spec fn History.start_of(self, pack: Int) -> Int {
  decreases @deliveries.size
  claim @samples_of(pack) > 0 or result == 0

  latest = @deliveries.last() else return 0
  is_first = latest.is_of(pack) and @without_last().samples_of(pack) == 0
  if is_first { latest.burst.start } else { @without_last().start_of(pack) }
}

pub spec fn History.has_flagged_overload(self, pack: Int) -> Bool {
  decreases @deliveries.size
  claim pack <= @newest_pack() or not result

  latest = @deliveries.last() else return false
  @without_last().has_flagged_overload(pack) or (latest.is_of(pack) and latest.burst.is_overloaded)
}

pub spec fn History.has_clipping(self, pack: Int) -> Bool {
  decreases @deliveries.size
  claim pack <= @newest_pack() or not result

  latest = @deliveries.last() else return false
  @without_last().has_clipping(pack) or (latest.is_of(pack) and latest.is_clipped())
}

// Whether the pack was inside at the start, samples are missing on either side of one of its
// bursts, or the eyes lost sight of it without counting it out.
pub spec fn History.has_gap(self, pack: Int) -> Bool {
  decreases @deliveries.size
  claim pack <= @newest_pack() or not result

  latest = @deliveries.last() else return holds(@start.aperture, pack)
  earlier = @without_last()
  (was_inside, is_inside) = (earlier.ends_inside(pack), latest.is_of(pack))
  earlier.has_gap(pack)
    or ((was_inside or is_inside) and latest.burst.start != earlier.end())
    or (was_inside and not is_inside and latest.burst.aperture.packs_out < pack)
}

pub spec fn History.extent_of(self, pack: Int, direction: Direction) -> Extent {
  decreases @deliveries.size
  claim @samples_of(pack) > 0 or result == Extent.new()

  latest = @deliveries.last() else return Extent.new()
  earlier = @without_last().extent_of(pack, direction)
  if not latest.is_of(pack) { return earlier }
  earlier.with_samples(direction, latest.in_phase(), latest.quadrature())
}
