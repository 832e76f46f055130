fn reading_of(points: [(i16, i16)], direction: Direction?) -> Reading {
  (xs, ys) = (points.map(point => point.0), points.map(point => point.1))
  var reading = Reading {}
  match direction {
    some(known) => reading.extent.include(known, xs, ys)
    none => reading.scatter.include(xs, ys)
  }

  reading
}

// A product that lies along the quadrature axis. A clean pack's residual is 20, and its strength is
// 2,020.
fn learned_product(limit_percent: Int) -> Product {
  var product = Product.new(Learning { packs_per_group: 2, limit_percent })
  for width in [i16(0), 0, 10, 4] {
    expect not product.is_learned()
    product.learn(reading_of([(width, 1000), (-width, -1000)], product.direction))
  }

  expect product.is_learned()
  product
}

fn Product.flags(self, points: [(i16, i16)]) -> Bool {
  @sees_metal(reading_of(points, @direction).extent)
}

test "the limit across the product comes from the worst clean pack" {
  (percent, limit) = each((100, i16(20)), (150, i16(30)), (200, i16(40)))
  product = learned_product(percent)
  expect not product.flags([(0, 500), (limit, 0), (0, -500)])
  expect product.flags([(0, 500), (each(limit + 1, -limit - 1), 0), (0, -500)])
}

test "a heavier pack isn't metal, but a far stronger signal in the product's direction is" {
  product = learned_product(200)
  expect not product.flags([(0, 2020), (0, -2020)])
  expect product.flags([(0, 2021), (0, -2020)])
}

test "an offset isn't metal" {
  expect not learned_product(200).flags([(3010, 6000), (2990, 4000)])
}

type Swing = i16 where 1 <= it <= 1000
type Percent = Int where 100 <= it <= 400

test "each limit comes from its own worst pack, wherever that is in the group" (
  packs: [(Swing, Swing); 4],
  percent: Percent,
) {
  var product = Product.new(Learning { packs_per_group: 4, limit_percent: percent })
  for _ in packs { product.learn(reading_of([(0, 9000), (0, -9000)], none)) }
  for (across, extra) in packs {
    product.learn(reading_of([(0, 0), (across, 2000 + extra)], product.direction))
  }

  widest = packs.map(pack => Int(pack.0)).sorted()[3]
  strongest = packs.map(pack => Int(pack.0) + 2000 + pack.1).sorted()[3]
  for over in [0, 1] {
    expect product.flags([(0, 0), (i16(widest * percent / 100 + over), 0)]) == (over == 1)
    expect product.flags([(0, 0), (0, i16(strongest * percent / 100 + over))]) == (over == 1)
  }
}

test "the direction comes from the whole of the first group" {
  var product = Product.new(Learning { packs_per_group: 2 })
  for tilt in [i16(100), -100] {
    product.learn(reading_of([(tilt, 1000), (-tilt, -1000)], none))
  }

  expect product.direction == Direction.from_radians(90.0.to_radians())
}

// README.md and NOTES.md promise these.
expect Learning {} == Learning { packs_per_group: 25, limit_percent: 200, max_turn_degrees: 0 }
