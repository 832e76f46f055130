// The verdict that a pack has to get, worked out from what the head delivered, and what that
// verdict may do to the product. Only claims use this. It mustn't call the code that it checks, or
// one slip would change both.

import ./events { Event, Flaw, Piece, Verdict }
import ./history { History }
import ./product { Product }
import ./sightings { Sightings }
import ./signal { Extent }
import ./tracker { any_direction }

// All that a verdict may depend on.
pub spec data Evidence {
  pack: Int,
  history: History,
  sightings: Sightings,
  status_shows_loss: Bool,  // By the head's clock, it had samples that never came.
  min_samples: Int,
  max_samples: Int,
  are_coils_usable: Bool,
  product: Product,
  piece: Piece?,
  is_test_in_force: Bool,
  last_unreadable_piece: Size?,
}

pub spec fn Evidence.extent(self) -> Extent {
  @history.extent_of(@pack, @product.direction else any_direction)
}

pub spec fn Evidence.flaw(self) -> Flaw? {
  if not @are_coils_usable { return :unbalanced }
  if @history.has_flagged_overload(@pack) or @history.has_clipping(@pack) { return :overloaded }
  if @history.has_gap(@pack) or @status_shows_loss { return :incomplete }
  if @sightings.have_inside(@pack, before: @history.start_of(@pack)) { return :incomplete }
  if @history.samples_of(@pack) < @min_samples { return :incomplete }
  if not @extent().moves_in_both_components() { return :incomplete }
  if @history.samples_of(@pack) > @max_samples { return :too_long }
  none
}

pub spec fn Evidence.verdict(self) -> Verdict {
  opaque

  looks_clean = @product.allows(@extent())
  if @piece is some(piece) {
    if @flaw() is some(flaw) { return :test_piece(piece, :unreadable(flaw)) }
    return :test_piece(piece, if looks_clean { :missed } else { :found })
  }

  if @flaw() is some(flaw) { return :unreadable(flaw) }
  if not @product.is_learned() { return :reference }
  if not looks_clean { return :metal }
  if @extent().total_width() < @product.lower_limit() { return :unreadable(:weak) }
  if @last_unreadable_piece is some(earlier) and @pack - earlier <= 3 { return :held }
  if @is_test_in_force { :pass } else { :held }
}

// Whether a pack's verdict, and the events that it led to, may change the product like this.
pub spec fn allow_change(
  before: Product,
  after: Product,
  verdict: Verdict,
  events: [Event],
) -> Bool {
  opaque

  brings_turn_notice = events.has(:notice(:product_turned))

  // Only a reference pack is learned from, so the limits never move once they're set.
  if verdict is :reference {
    return not before.is_learned() and after.tested_direction is none and not brings_turn_notice
  }

  if not after.has_limits_of(before) { return false }

  // Only a successful test changes the tested direction, to the one on which it was judged.
  is_tested = events.has(:notice(:test_succeeded))
  tested = if is_tested { before.direction } else { before.tested_direction }
  if after.tested_direction != tested { return false }

  // There's one notice at most between two successful tests.
  if brings_turn_notice and before.has_reported_turn { return false }
  has_reported = brings_turn_notice or (before.has_reported_turn and not is_tested)
  if after.has_reported_turn != has_reported { return false }

  // Only a pack that passes moves the direction, counts toward a group or brings the notice.
  if verdict is :pass and before.learning.max_turn_degrees > 0 { return true }
  after.direction == before.direction
    and not brings_turn_notice
    and if events is [:hold(_)] { after.has_empty_group() } else { after.has_group_of(before) }
}
