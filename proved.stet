// What must never be true of a pack that passes, in terms of the head's own bursts and samples.
//
// `Driver.poll` is proved to give `Evidence.verdict`. These check that rule in turn, so a mistake
// that's made in both the rule and the code is still caught.

import ./head { Status }
import ./core/history { Delivery, History }
import ./core/rules { Evidence }
import ./core/signal { Bounds, Direction }
import ./core/tracker { any_direction }

pub proof fn no_overloaded_pack_passes(evidence: Evidence, part: Delivery) {
  require evidence.verdict() is :pass
  require evidence.history.deliveries.has(part), part.is_of(evidence.pack)

  claim not part.burst.is_overloaded
  claim every at in 0..part.burst.size {
    -32_768 < part.buffer.in_phase[at] < 32_767 and -32_768 < part.buffer.quadrature[at] < 32_767
  }

  each_overload_counts(evidence.history, evidence.pack, part)
}

// Each of the pack's bursts joins the one before it and the one after it.
pub proof fn no_pack_with_lost_samples_passes(evidence: Evidence, at: Int) {
  spec parts = evidence.history.deliveries

  require evidence.verdict() is :pass, 1 <= at < parts.size
  require parts[at - 1].is_of(evidence.pack) or parts[at].is_of(evidence.pack)

  claim parts[at].burst.start == parts[at - 1].burst.start + parts[at - 1].burst.size

  each_gap_counts(evidence.history, evidence.pack, at)
}

// A pack's bursts had begun by the time of each status that showed it inside.
pub proof fn no_pack_with_a_lost_start_passes(evidence: Evidence, status: Status) {
  require evidence.verdict() is :pass, evidence.sightings.cover(status)
  require status.aperture.is_occupied, status.aperture.packs_out + 1 == evidence.pack

  claim any part in evidence.history.deliveries {
    part.is_of(evidence.pack) and part.burst.start <= status.clock
  }

  has_first_burst(evidence.history, evidence.pack)
}

pub proof fn no_unread_pack_passes(evidence: Evidence) {
  require evidence.verdict() is :pass

  claim evidence.history.deliveries.sum(part => size_in(part, evidence.pack))
    >= max(evidence.min_samples, 1)

  each_sample_counts(evidence.history, evidence.pack)
}

pub proof fn no_stopped_pack_is_readable(evidence: Evidence) {
  require evidence.verdict() is not (:unreadable(_) | :test_piece(_, :unreadable(_)))

  claim evidence.history.deliveries.sum(part => size_in(part, evidence.pack))
    <= evidence.max_samples

  each_sample_counts(evidence.history, evidence.pack)
}

// No two of its samples are further apart, across the product's direction, than the limit.
pub proof fn no_pack_that_strays_passes(evidence: Evidence, one: Sample, other: Sample) {
  require evidence.verdict() is :pass
  require one.is_of(evidence.history, evidence.pack), other.is_of(evidence.history, evidence.pack)

  claim evidence.product.direction is some(direction)
    and one.across(direction) - other.across(direction) <= evidence.product.across_limit() * 16_384

  known = evidence.product.direction else any_direction

  // The extent is within the limit, and reaches the one sample.
  extent_covers(evidence.history, evidence.pack, known, one)

  // It reaches the other too.
  extent_covers(evidence.history, evidence.pack, known, other)
}

// Any rectangle that holds all of its samples has two sides that add up to the lower limit.
pub proof fn no_weak_pack_passes(evidence: Evidence, bounds: Bounds) {
  require evidence.verdict() is :pass
  require every part in evidence.history.deliveries {
    if part.is_of(evidence.pack) { part.fits(bounds) }
  }

  claim (bounds.right - bounds.left) + (bounds.top - bounds.bottom)
    >= evidence.product.lower_limit()

  known = evidence.product.direction else any_direction
  extent_fits(evidence.history, evidence.pack, known, bounds)
}

pub spec data Sample { part: Delivery, at: Int } where 0 <= at < part.burst.size

spec fn Sample.is_of(self, history: History, pack: Int) -> Bool {
  history.deliveries.has(@part) and @part.is_of(pack)
}

// This is in 16,384ths of a count.
spec fn Sample.across(self, direction: Direction) -> Int {
  direction.across(@part.buffer.in_phase[@at], @part.buffer.quadrature[@at])
}

spec fn size_in(part: Delivery, pack: Int) -> Int {
  if part.is_of(pack) { part.burst.size } else { 0 }
}

proof fn each_overload_counts(history: History, pack: Int, part: Delivery) {
  require history.deliveries.has(part), part.is_of(pack)
  decreases history.deliveries.size

  claim if part.burst.is_overloaded { history.has_flagged_overload(pack) }
  claim if part.is_clipped() { history.has_clipping(pack) }

  if history.deliveries.last() != part { each_overload_counts(history.without_last(), pack, part) }
}

proof fn each_gap_counts(history: History, pack: Int, at: Int) {
  spec parts = history.deliveries

  require 1 <= at < parts.size, not history.has_gap(pack)
  require parts[at - 1].is_of(pack) or parts[at].is_of(pack)
  decreases parts.size

  claim parts[at].burst.start == parts[at - 1].burst.start + parts[at - 1].burst.size

  if at < parts.size - 1 { each_gap_counts(history.without_last(), pack, at) }
}

proof fn has_first_burst(history: History, pack: Int) {
  require history.samples_of(pack) > 0
  decreases history.deliveries.size

  claim any part in history.deliveries {
    part.is_of(pack) and part.burst.start == history.start_of(pack)
  }

  if history.without_last().samples_of(pack) > 0 { has_first_burst(history.without_last(), pack) }
}

proof fn each_sample_counts(history: History, pack: Int) {
  decreases history.deliveries.size

  claim history.samples_of(pack) == history.deliveries.sum(part => size_in(part, pack))

  if history.deliveries.size > 0 { each_sample_counts(history.without_last(), pack) }
}

proof fn extent_covers(history: History, pack: Int, direction: Direction, sample: Sample) {
  require sample.is_of(history, pack)
  decreases history.deliveries.size

  claim history.extent_of(pack, direction).reaches(sample.across(direction))

  if history.deliveries.last() != sample.part {
    extent_covers(history.without_last(), pack, direction, sample)
  }
}

proof fn extent_fits(history: History, pack: Int, direction: Direction, bounds: Bounds) {
  require every part in history.deliveries {
    if part.is_of(pack) { part.fits(bounds) }
  }

  decreases history.deliveries.size

  claim history.extent_of(pack, direction).fits(bounds)

  if history.deliveries.size > 0 { extent_fits(history.without_last(), pack, direction, bounds) }
}
