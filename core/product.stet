// Learns what clean packs look like, and says whether another pack differs in the way metal would.
//
// The first group of clean packs gives the product's direction. The second is measured against that
// direction, and gives the limits. So no samples have to be kept. After that, each group of packs
// that pass can turn the direction, but only so far from the one that was last tested.

import ./signal { Direction, Extent, MaxTurn, Scatter }
import ./tracker { Reading }

pub data Learning {
  packs_per_group: Int = 25,

  // Each upper limit, as a percentage of the most that a clean pack showed. The lower limit is as
  // many times smaller than the least.
  limit_percent: Int = 200,

  // How far the direction may follow the product from where it was last tested, up to 10. With 0,
  // it stays as it was learned.
  max_turn_degrees: MaxTurn = 0,
} where packs_per_group >= 1, limit_percent >= 100

type Stage = finding_direction | finding_limits | learned

pub type Product {
  pub readonly learning: Learning,
  stage: Stage = :finding_direction,
  packs_in_group: Size = 0,
  scatter: Scatter = Scatter.new(),
  pub readonly direction: Direction? = none,
  pub readonly tested_direction: Direction? = none,  // The last successful test was judged on it.
  pub readonly has_reported_turn: Bool = false,      // Since that test.
  clean_residual: Int = 0,
  clean_strength: Int = 0,
  least_strength: Int = Int.max_value(),
}
  claim (@direction is none) == (@stage is :finding_direction)
  claim @clean_residual >= 0 and @clean_strength >= 0
  claim @tested_direction is none
    or (@stage is :learned and @is_near_tested(@learning.max_turn_degrees))

pub spec fn Product.is_near_tested(self, bound: MaxTurn) -> Bool {
  @tested_direction is some(tested)
    and @direction is some(present)
    and tested.is_within(bound, present)
}

// Whether it holds nothing toward the next direction.
pub spec fn Product.has_empty_group(self) -> Bool {
  @packs_in_group == 0 and identical(@scatter, Scatter.new())
}

pub spec fn Product.has_group_of(self, earlier: Product) -> Bool {
  @packs_in_group == earlier.packs_in_group and identical(@scatter, earlier.scatter)
}

pub spec fn Product.across_limit(self) -> Int { @clean_residual * @learning.limit_percent / 100 }
spec fn Product.strength_limit(self) -> Int { @clean_strength * @learning.limit_percent / 100 }

pub spec fn Product.lower_limit(self) -> Int {
  opaque

  (@least_strength * 100).ceil_div(@learning.limit_percent)
}

// Whether it has learned just what the earlier one had, apart from the direction.
pub spec fn Product.has_limits_of(self, earlier: Product) -> Bool {
  @stage == earlier.stage
    and @across_limit() == earlier.across_limit()
    and @strength_limit() == earlier.strength_limit()
    and @lower_limit() == earlier.lower_limit()
}

pub spec fn Product.allows(self, extent: Extent) -> Bool {
  opaque

  extent.is_within(@across_limit(), @strength_limit())
}

pub fn Product.new(learning: Learning) -> Product { Product { learning } }
pub fn Product.is_learned(self) -> Bool { @stage is :learned }
pub fn Product.is_followed(self) -> Bool { @learning.max_turn_degrees > 0 }

pub fn Product.learn(edit self, clean: Reading) {
  require not @is_learned()

  @packs_in_group += 1
  ends_stage = @packs_in_group == @learning.packs_per_group
  if @stage is :finding_direction {
    @scatter.include_centered(clean.scatter)
    if ends_stage {
      @direction = @scatter.direction()
      @stage = :finding_limits
    }
  } else {
    @clean_residual = max(@clean_residual, clean.extent.residual())
    @clean_strength = max(@clean_strength, clean.extent.strength())
    @least_strength = min(@least_strength, clean.extent.strength())
    if ends_stage { @stage = :learned }
  }

  if ends_stage { @clear_group() }
}

// Counts a pack that has passed toward a group, and turns the direction if that fills it. Returns
// true for the first group since the last successful test that has used over half of the bound.
pub fn Product.follow(edit self, passed: Reading) -> Bool {
  if not @is_followed() { return false }
  @scatter.include_centered(passed.scatter)
  @packs_in_group += 1
  if @packs_in_group < @learning.packs_per_group { return false }

  tested = @tested_direction else panic("no pack passes before a test has succeeded")
  found = @scatter.direction()
  @direction = tested.turned_toward(found, @learning.max_turn_degrees)
  @clear_group()

  if @has_reported_turn { return false }
  @has_reported_turn = tested.degrees_to(found).abs() > F64(@learning.max_turn_degrees) / 2.0
  @has_reported_turn
}

pub fn Product.clear_group(edit self) {
  @packs_in_group = 0
  @scatter = Scatter.new()
}

pub fn Product.mark_tested(edit self) {
  proved require @is_learned()

  @tested_direction = @direction
  @has_reported_turn = false
}

// Metal at just the product's angle leaves no residual, however large it is. So the whole signal
// has a limit too.
pub fn Product.sees_metal(self, extent: Extent) -> Bool {
  claim result == not @allows(extent)

  @exceeds(extent.residual(), @clean_residual) or @exceeds(extent.strength(), @clean_strength)
}

// Shrimp always give a signal, so a head that hardly hears them wouldn't hear metal either.
pub fn Product.finds_weak(self, extent: Extent) -> Bool {
  claim result == (extent.total_width() < @lower_limit())

  i128(extent.strength()) * @learning.limit_percent < i128(@least_strength) * 100
}

fn Product.exceeds(self, measured: Int, clean: Int) -> Bool {
  i128(measured) * 100 > i128(clean) * @learning.limit_percent
}
