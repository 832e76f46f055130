// Gathers the head's bursts into one reading for each pack, and notes what's wrong with it.

import ../head { Buffer, Burst, Status }
import ./history { History }
import ./signal { Direction, Extent, Scatter }

pub data Reading {
  samples: Size = 0,
  start: Size = 0,        // Where its first burst starts.
  has_gap: Bool = false,  // Samples were lost, or the eyes lost sight of the pack.
  is_amplifier_overloaded: Bool = false,
  extent: Extent = Extent.new(),
  scatter: Scatter = Scatter.new(),  // Only gathered to find the direction, or to follow it.
}

pub fn Reading.is_overloaded(self) -> Bool { @is_amplifier_overloaded or @extent.is_clipped() }

pub fn Reading.is_incomplete(self, min_samples: Size) -> Bool {
  @has_gap or @samples < min_samples or @extent.has_dead_component()
}

// Stands in until the product's direction is known, when nothing looks at the residual.
pub const any_direction: Direction = Direction.from_radians(0.0)

pub type Tracker {
  pub readonly packs_finished: Size,
  pub readonly next_sample: Int,  // Where the next burst starts, unless samples are lost.
  pub readonly reading: Reading,  // What has come so far of pack `packs_finished + 1`.
  pub readonly history: ProofOnly<History>,
}
  claim @next_sample == @history.end() and @history.newest_pack() <= @packs_finished + 1

  // The reading sums up just this pack's bursts.
  claim @reading.samples == @history.samples_of(@packs_finished + 1)
  claim @reading.start == @history.start_of(@packs_finished + 1)
  claim @reading.has_gap == @history.has_gap(@packs_finished + 1)
  claim @reading.is_amplifier_overloaded == @history.has_flagged_overload(@packs_finished + 1)
  claim @reading.extent.is_clipped() == @history.has_clipping(@packs_finished + 1)
  claim @reading.has_gap or (@reading.samples > 0) == @history.ends_inside(@packs_finished + 1)

// Whether the whole reading was measured against this direction.
pub spec fn Tracker.is_measured_along(self, direction: Direction?) -> Bool {
  if @reading.samples == 0 { return @reading.extent == Extent.new() }
  @reading.extent == @history.extent_of(@packs_finished + 1, direction else any_direction)
}

// A pack that's already inside has lost its first samples.
pub fn Tracker.new(status: Status) -> Tracker {
  claim if status.aperture.is_occupied { result.reading.has_gap }

  Tracker {
    packs_finished: status.aperture.packs_out,
    next_sample: status.clock,
    reading: Reading { has_gap: status.aperture.is_occupied },
    history: proof_only(History { start: status }),
  }
}

pub fn Tracker.include(
  edit self,
  burst: Burst,
  buffer: Buffer,
  direction: Direction?,
  is_following: Bool = false,
) {
  require burst.aperture.packs_out == @packs_finished
  proved require burst.aperture.packs_out == @packs_finished, burst.start >= @next_sample

  // Each loss and overload is noted, and no later burst makes up for one.
  spec is_inside = burst.aperture.is_occupied

  claim @next_sample == burst.start + burst.size
  claim if old @reading.has_gap or (is_inside and burst.start != old @next_sample) {
    @reading.has_gap
  }

  claim @reading.is_amplifier_overloaded
    == (old @reading.is_amplifier_overloaded or (is_inside and burst.is_overloaded))

  claim @history == (old @history).with_burst(burst, buffer)
  claim if (old self).is_measured_along(direction) { @is_measured_along(direction) }

  @history = proof_only(@history.with_burst(burst, buffer))
  follows_loss = burst.start != @next_sample
  @next_sample = burst.start + burst.size
  if not burst.aperture.is_occupied {
    // If the eyes lost sight of a pack without counting it out, these may be its samples.
    if @reading.samples > 0 { @reading.has_gap = true }
    return
  }

  if follows_loss { @reading.has_gap = true }
  if burst.is_overloaded { @reading.is_amplifier_overloaded = true }
  if @reading.samples == 0 { @reading.start = burst.start }
  @reading.samples += burst.size

  in_phase = buffer.in_phase[..burst.size]
  quadrature = buffer.quadrature[..burst.size]
  @reading.extent.include(direction else any_direction, in_phase, quadrature)
  if direction is none or is_following { @reading.scatter.include(in_phase, quadrature) }
}

// Ends the next pack, which is known to have left by the sample `left_by`. If any samples before
// that one are missing, they may have been the pack's last.
pub fn Tracker.finish(edit self, left_by: Size) -> Reading {
  claim @packs_finished == old @packs_finished + 1
  claim result.has_gap == (old @reading.has_gap or left_by != @next_sample)
  claim result.is_amplifier_overloaded == old @reading.is_amplifier_overloaded

  if left_by != @next_sample { @reading.has_gap = true }
  @packs_finished += 1
  replace(edit @reading, Reading {})
}

// Ends the next pack, and discards what had come of it.
pub fn Tracker.abandon(edit self) {
  @packs_finished += 1
  @reading = Reading {}
}
