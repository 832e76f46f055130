// The arithmetic on a pack's samples. Each sample is a point in the plane of the two components.

import ../head

// A Direction is a vector of this length.
const unit = 1 << 14

type Coefficient = i16 where -unit <= it <= unit

pub type Direction { cos: Coefficient, sin: Coefficient }

pub fn Direction.from_radians(angle: F64) -> Direction {
  Direction { cos: coefficient(angle.cos()), sin: coefficient(angle.sin()) }
}

// The angle from the in-phase axis toward the quadrature one, from 0 up to but not including 180.
pub fn Direction.degrees(self) -> F64 {
  angle = F64(@sin).atan2(F64(@cos)).to_degrees()
  if @sin == 0 { 0.0 } else if @sin < 0 { angle + 180.0 } else { angle }
}

// A bound on a turn, in degrees.
pub type MaxTurn = Int where 0 <= it <= 10

const billion = 1_000_000_000

// These are in billionths, and rounded down so that a bound errs on the safe side.
table tangent(degrees: MaxTurn) -> Int {
  0  => 0
  1  => 17_455_064
  2  => 34_920_769
  3  => 52_407_779
  4  => 69_926_811
  5  => 87_488_663
  6  => 105_104_235
  7  => 122_784_560
  8  => 140_540_834
  9  => 158_384_440
  10 => 176_326_980
}

// Whether the angle between the two lines is at most this.
pub spec fn Direction.is_within(self, degrees: MaxTurn, other: Direction) -> Bool {
  opaque

  along = Int(@cos) * other.cos + Int(@sin) * other.sin
  @across(other.cos, other.sin).abs() * billion <= along.abs() * tangent(degrees)
}

// The cosine and the sine of the angle from this vector to the other, times their lengths.
fn Direction.dot(self, other: Direction) -> Int { Int(@cos) * other.cos + Int(@sin) * other.sin }
fn Direction.cross(self, other: Direction) -> Int { Int(@cos) * other.sin - Int(@sin) * other.cos }

// This uses integers, so that no rounding can let a turn past its bound.
fn Direction.can_turn_to(self, other: Direction, bound: MaxTurn) -> Bool {
  @cross(other).abs() * billion <= @dot(other).abs() * tangent(bound)
}

// The turn from this line to the other, the short way round. A right angle counts as upward.
pub fn Direction.degrees_to(self, other: Direction) -> F64 {
  if @dot(other) == 0 { 90.0 } else { (F64(@cross(other)) / F64(@dot(other))).atan().to_degrees() }
}

// Returns the goal if it's within the bound, and otherwise goes only that far toward it.
pub fn Direction.turned_toward(self, goal: Direction, bound: MaxTurn) -> Direction {
  claim @is_within(bound, result)
  claim if @is_within(bound, goal) { result == goal }

  if @can_turn_to(goal, bound) { return goal }
  side = if @degrees_to(goal) < 0.0 { -1.0 } else { 1.0 }

  // Rounding its coefficients can take a direction 0.0025 degree past the bound, so this may have
  // to step back up to three times.
  for thousandths in reverse 1..bound * 1000 + 1 {
    turned = Direction.from_radians((@degrees() + side * F64(thousandths) / 1000.0).to_radians())
    if @can_turn_to(turned, bound) { return turned }
  }

  self
}

// How far a sample is from the line in this direction, times `unit`.
pub spec fn Direction.across(self, x: Int, y: Int) -> Int { y * @cos - x * @sin }

fn coefficient(fraction: F64) -> Coefficient {
  i16((fraction * F64(unit)).round().to_int() else panic("the angle is finite"))
}

// The lowest and highest of some values. It starts out holding none.
type Span { low: Int = Int.max_value(), high: Int = Int.min_value() }

fn Span.include(edit self, low: Int, high: Int) {
  @low = min(@low, low)
  @high = max(@high, high)
}

spec fn Span.widened(self, low: Int, high: Int) -> Span {
  Span { low: min(@low, low), high: max(@high, high) }
}

spec fn Span.with_value(self, value: Int) -> Span { @widened(value, value) }

spec fn Span.width(self) -> Int { max(@high - @low, 0) }

fn Span.swing(self) -> Int {
  if @low <= @high { @high - @low } else { 0 }
}

// How far a pack's samples reach along each component, and across the product's direction. Packs
// are judged by swings from peak to peak, so whatever offset the trims have left cancels out.
pub type Extent { in_phase: Span = Span {}, quadrature: Span = Span {}, across: Span = Span {} }

pub fn Extent.new() -> Extent { Extent {} }

pub spec fn is_at_rail(value: Int) -> Bool { value == -32_768 or value == 32_767 }

pub spec fn Extent.reaches(self, across: Int) -> Bool { @across.low <= across <= @across.high }

// A rectangle in the plane of the two components.
pub data Bounds { left: i16, right: i16, bottom: i16, top: i16 } where left <= right, bottom <= top

pub spec fn Bounds.hold(self, xs: [i16], ys: [i16]) -> Bool {
  (every x in xs { @left <= x <= @right }) and every y in ys { @bottom <= y <= @top }
}

pub spec fn Extent.fits(self, bounds: Bounds) -> Bool {
  bounds.left <= @in_phase.low
    and @in_phase.high <= bounds.right
    and bounds.bottom <= @quadrature.low
    and @quadrature.high <= bounds.top
}

// A plain version of `include`, which takes one sample at a time.
pub spec fn Extent.with_samples(self, direction: Direction, xs: [i16], ys: [i16]) -> Extent {
  require xs.size == ys.size

  claim result.is_clipped()
    == (@is_clipped() or any at in 0..xs.size { is_at_rail(xs[at]) or is_at_rail(ys[at]) })

  claim result.across.low <= @across.low and result.across.high >= @across.high
  claim every at in 0..xs.size { result.reaches(direction.across(xs[at], ys[at])) }
  claim every bounds: Bounds {
    if @fits(bounds) and bounds.hold(xs, ys) { result.fits(bounds) }
  }

  if xs.is_empty() { return self }
  last = xs.size - 1
  before = @with_samples(direction, xs[..last], ys[..last])
  Extent {
    in_phase: before.in_phase.with_value(xs[last]),
    quadrature: before.quadrature.with_value(ys[last]),
    across: before.across.with_value(direction.across(xs[last], ys[last])),
  }
}

// This is the hot loop. A sample costs two multiplications, a subtraction and six comparisons.
pub simd fn Extent.include(edit self, direction: Direction, in_phase: [i16], quadrature: [i16]) {
  require in_phase.size == quadrature.size, in_phase.size > 0
  claim self == (old self).with_samples(direction, in_phase, quadrature)

  var x_low = i16.max_value(), x_high = i16.min_value()
  var y_low = i16.max_value(), y_high = i16.min_value()
  var across_low = i32.max_value(), across_high = i32.min_value()
  for at, x in in_phase {
    spec plain = @with_samples(direction, in_phase[..at], quadrature[..at])

    invariant if at == 0 {
      x_low == i16.max_value()
        and x_high == i16.min_value()
        and y_low == i16.max_value()
        and y_high == i16.min_value()
        and across_low == i32.max_value()
        and across_high == i32.min_value()
    }

    invariant at == 0 or plain.in_phase == @in_phase.widened(x_low, x_high)
    invariant at == 0 or plain.quadrature == @quadrature.widened(y_low, y_high)
    invariant at == 0 or plain.across == @across.widened(across_low, across_high)

    y = quadrature[at]
    across = i32(y) * i32(direction.cos) - i32(x) * i32(direction.sin)
    (x_low, x_high) = (min(x_low, x), max(x_high, x))
    (y_low, y_high) = (min(y_low, y), max(y_high, y))
    (across_low, across_high) = (min(across_low, across), max(across_high, across))
  }

  @in_phase.include(x_low, x_high)
  @quadrature.include(y_low, y_high)
  @across.include(across_low, across_high)
}

// What remains of the swing once the product's direction is taken out, in counts.
pub fn Extent.residual(self) -> Int { @across.swing().ceil_div(unit) }

// The size of the whole signal, in counts.
pub fn Extent.strength(self) -> Int { @in_phase.swing() + @quadrature.swing() }

pub spec fn Extent.total_width(self) -> Int { @in_phase.width() + @quadrature.width() }

// The limits are in counts, and a swing that's at its limit is within it.
pub spec fn Extent.is_within(self, across_limit: Int, strength_limit: Int) -> Bool {
  @across.width() <= across_limit * unit and @total_width() <= strength_limit
}

pub spec fn Extent.moves_in_both_components(self) -> Bool {
  @in_phase.low < @in_phase.high and @quadrature.low < @quadrature.high
}

pub fn Extent.is_clipped(self) -> Bool {
  min(@in_phase.low, @quadrature.low) <= head.low_rail
    or max(@in_phase.high, @quadrature.high) >= head.high_rail
}

// A live channel always has noise, so a component that never moves wasn't read.
pub fn Extent.has_dead_component(self) -> Bool {
  claim result == not @moves_in_both_components()

  @in_phase.swing() == 0 or @quadrature.swing() == 0
}

// Finds the direction in which samples vary the most, which is their principal axis.
pub type Scatter {
  count: F64 = 0.0,
  x: F64 = 0.0,
  y: F64 = 0.0,
  xx: F64 = 0.0,
  yy: F64 = 0.0,
  xy: F64 = 0.0,
}

pub fn Scatter.new() -> Scatter { Scatter {} }

// A sample costs three integer multiplications and five additions. Only a burst's sums are added as
// floats, which can't overflow however long a pack stays inside.
pub simd fn Scatter.include(edit self, in_phase: [i16], quadrature: [i16]) {
  require in_phase.size == quadrature.size, in_phase.size <= head.max_burst

  var x_sum: i32 = 0, y_sum: i32 = 0, xx_sum = 0, yy_sum = 0, xy_sum = 0
  for at in 0..in_phase.size {
    (x, y) = (i32(in_phase[at]), i32(quadrature[at]))
    x_sum += x
    y_sum += y
    xx_sum += x * x
    yy_sum += y * y
    xy_sum += x * y
  }

  @count += F64(in_phase.size)
  @x += F64(x_sum)
  @y += F64(y_sum)
  @xx += F64(xx_sum)
  @yy += F64(yy_sum)
  @xy += F64(xy_sum)
}

// Adds a pack's samples less their own mean, so that drift between packs can't tilt the axis.
pub fn Scatter.include_centered(edit self, pack: Scatter) {
  require pack.count > 0.0

  @count += pack.count
  @xx += pack.xx - pack.x * pack.x / pack.count
  @yy += pack.yy - pack.y * pack.y / pack.count
  @xy += pack.xy - pack.x * pack.y / pack.count
}

// The line through the origin that the samples lie nearest to.
pub fn Scatter.direction(self) -> Direction {
  Direction.from_radians((2.0 * @xy).atan2(@xx - @yy) / 2.0)
}
