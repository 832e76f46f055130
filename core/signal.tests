fn extent_of(direction: Direction, points: [(i16, i16)], burst_size: Int = 256) -> Extent {
  var extent = Extent.new()
  for burst in points.chunks(burst_size) {
    extent.include(direction, burst.map(point => point.0), burst.map(point => point.1))
  }

  extent
}

fn plain_swing(values: [Int]) -> Int {
  sorted = values.sorted()
  if sorted.is_empty() { 0 } else { sorted[sorted.size - 1] - sorted[0] }
}

test "the hot loop matches a plain version, however the samples are split" (
  direction: Direction,
  points: List<(i16, i16)>,
  split: u8,
) {
  extent = extent_of(direction, points, Int(split) + 1)
  xs = points.map(point => Int(point.0))
  ys = points.map(point => Int(point.1))
  across = points.map(((x, y)) => Int(y) * direction.cos - Int(x) * direction.sin)
  expect extent.residual() == (plain_swing(across) + 16_383) / 16_384
  expect extent.strength() == plain_swing(xs) + plain_swing(ys)
  expect extent.is_clipped() == (xs + ys).any(value => value == -32_768 or value == 32_767)
  expect extent.has_dead_component() == (xs.all(x => x == xs[0]) or ys.all(y => y == ys[0]))
}

test "one sample at either rail of either component is clipping, and one just inside isn't" {
  level = Direction.from_radians(0.0)
  rail: i16 = each(-32_768, 32_767)
  expect extent_of(level, [(0, 0), each((rail, 0), (0, rail)), (0, 0)]).is_clipped()
  expect not extent_of(level, [(-32_767, 32_766), (32_766, -32_767)]).is_clipped()
}

test "the largest samples and coefficients don't overflow" {
  corner = Direction { cos: -16_384, sin: 16_384 }
  expect extent_of(corner, [(-32_768, -32_768), (32_767, 32_767)]).residual() == 131_070
}

test "a scatter's sums are exact, however the samples are split" (
  points: List<(i16, i16)>,
  split: u8,
) {
  var scatter = Scatter.new()
  for burst in points.chunks(Int(split) + 1) {
    scatter.include(burst.map(point => point.0), burst.map(point => point.1))
  }

  expect scatter == Scatter {
    count: F64(points.size),
    x: points.sum(((x, _)) => F64(x)),
    y: points.sum(((_, y)) => F64(y)),
    xx: points.sum(((x, _)) => F64(x) * F64(x)),
    yy: points.sum(((_, y)) => F64(y) * F64(y)),
    xy: points.sum(((x, y)) => F64(x) * F64(y)),
  }
}

test "a full burst of the largest samples doesn't overflow a scatter" {
  var scatter = Scatter.new()
  scatter.include([head.low_rail; head.max_burst], [head.low_rail; head.max_burst])
  expect scatter.x == F64(-32_768 * 256) and scatter.xy == F64(32_768 * 32_768 * 256)
}

// Points that go 10,000 counts each way along a line, whose middle is at (offset, 0).
fn stroke(degrees: Int, offset: F64) -> List<(i16, i16)> {
  angle = F64(degrees).to_radians()
  List.filled_by(21, step => {
    reach = F64(step - 10) * 1000.0
    (nearest(offset + reach * angle.cos()), nearest(reach * angle.sin()))
  })
}

fn nearest(value: F64) -> i16 { i16(value.round().to_int() else panic("it's finite")) }

test "a product at any angle is learned and taken out, whatever each pack's offset" {
  degrees = each(0..360)
  var all = Scatter.new()
  for offset in [-2000.0, 9000.0] {
    var pack = Scatter.new()
    points = stroke(degrees, offset)
    pack.include(points.map(point => point.0), points.map(point => point.1))
    all.include_centered(pack)
  }

  expect extent_of(all.direction(), stroke(degrees, 500.0)).residual() <= 3
  expect (extent_of(all.direction(), stroke(degrees + 30, 500.0)).residual() - 10_000).abs() <= 3
}

test "a direction's angle is under 180 degrees, whichever way it points" {
  degrees = each(-360..=360)
  angle = Direction.from_radians(F64(degrees).to_radians()).degrees()
  expect (angle - F64(degrees.floor_mod(180))).abs() < 0.003
}

expect 179.99 < Direction { cos: 16_384, sin: -1 }.degrees() < 180.0
expect 179.99 < Direction { cos: -16_384, sin: 1 }.degrees() < 180.0

test "each tangent is rounded down to a billionth" {
  degrees = each(0..=10)
  expect F64(tangent(degrees)) == (F64(degrees).to_radians().tan() * 1e9).floor()
}

fn at_degrees(degrees: F64) -> Direction { Direction.from_radians(degrees.to_radians()) }

fn short_way(degrees: F64) -> F64 { degrees - 180.0 * (degrees / 180.0).round() }

test "a turn goes the short way round, and stops at the bound but never past it" {
  bound = each(0..=10)
  for hundredths in -18_000..18_000 by 97 {
    start = at_degrees(F64(hundredths) / 100.0)
    for turn in [0.0, 0.4, F64(bound) - 0.001, F64(bound), F64(bound) + 0.001, 45.0, 89.9] {
      for wanted in [turn, -turn, 180.0 + turn, 180.0 - turn] {
        goal = at_degrees(start.degrees() + wanted)
        expect (start.degrees_to(goal) - short_way(wanted)).abs() < 0.003

        turned = short_way(start.turned_toward(goal, bound).degrees() - start.degrees())
        expect turned.abs() <= F64(bound) + 1e-12  // This is just the test's own rounding.
        expect (turned - short_way(wanted).clamp(-F64(bound), F64(bound))).abs() < 0.006
      }
    }
  }
}

test "a turn of just 90 degrees goes upward" {
  goal = at_degrees(each(0.0, 180.0))
  expect 91.99 < at_degrees(each(90.0, 270.0)).turned_toward(goal, 2).degrees() <= 92.0
}
