// Drawn runs in which the product turns. The model takes the verdicts and holds from the driver,
// and works out the direction and the notices from the rules, with none of the driver's code.

import metalcheck { Learning, Schedule, Settings }
import ./helpers/rig { Rig, Sample, quick }

type Degrees = Int where 0 <= it < 180
type Bound = Int where 0 <= it <= 10
type GroupSize = Int where 1 <= it <= 3
type Tenths = Int where -90 <= it <= 90
type Length = Int where 400 <= it <= 1500
type Offset = Int where -3000 <= it <= 3000

// `turn` is from the driver's direction of the moment. The widest of these show as metal.
data Item { turn: Tenths, length: Length, offset: Offset }
type FewPacks = Int where 1 <= it <= 6
type PiecesIn = Int where 0 <= it <= 2

type Step =
  | packs(Item, FewPacks)
  | overloaded(Item)
  | good_test
  | missed_test
  | spoiled_test
  | canceled_test(PiecesIn)
  | balance

// A cross, whose long arm lies at this angle.
fn cross(degrees: F64, length: Int, width: Int = 75, offset: Int = 0) -> List<Sample> {
  (cos, sin) = (degrees.to_radians().cos(), degrees.to_radians().sin())
  [(0, width), (0, -width), (length, 0), (-length, 0)].map(
    ((along, across)) => (
      nearest(F64(along) * cos - F64(across) * sin + F64(offset)),
      nearest(F64(along) * sin + F64(across) * cos - F64(offset)),
    )
  )
}

fn nearest(value: F64) -> i16 { i16(value.round().to_int() else panic("it's finite")) }
fn short_way(degrees: F64) -> F64 { degrees - 180.0 * (degrees / 180.0).round() }

// The principal axis of the packs' samples, each less its own pack's mean.
fn axis_of(packs: [List<Sample>]) -> F64 {
  var cos = 0.0, sin = 0.0
  for pack in packs {
    mean_x = pack.sum(sample => F64(sample.0)) / F64(pack.size)
    mean_y = pack.sum(sample => F64(sample.1)) / F64(pack.size)
    for sample in pack {
      (x, y) = (F64(sample.0) - mean_x, F64(sample.1) - mean_y)
      cos += x * x - y * y
      sin += 2.0 * x * y
    }
  }

  sin.atan2(cos).to_degrees() / 2.0
}

type Model {
  rig: Rig,
  learning: Learning,
  tested: F64,
  group: List<List<Sample>> = [],
  has_had_notice: Bool = false,
}

fn Rig.angle(self) -> F64 { @driver.direction_degrees() else panic("learning has ended") }

fn Model.send(edit self, samples: [Sample], is_overloaded: Bool = false) {
  (before, bound) = (@rig.angle(), F64(@learning.max_turn_degrees))
  @rig.head.is_occupied = true
  for burst in samples.chunks(3) { @rig.head.queue_burst(burst, is_overloaded) }
  @rig.head.end_pack()
  events = @rig.poll()

  if events[0] is :verdict(_, :pass) {
    expect short_way(before - @tested).abs() <= bound
    if bound > 0.0 { @group.push(copy samples) }
  }

  if events.any(event => event is :hold(_)) { @group.clear() }
  if events.has(:notice(:test_succeeded)) { (@tested, @has_had_notice) = (before, false) }

  has_notice = events.has(:notice(:product_turned))
  if @group.size < @learning.packs_per_group {
    expect @rig.angle() == before and not has_notice
    return
  }

  turn = short_way(axis_of(@group) - @tested)
  @group.clear()
  expect short_way(@rig.angle() - @tested - turn.clamp(-bound, bound)).abs() <= 0.01

  // Angles are only right to 0.01 degree, so one that near to half the bound may go either way.
  if @has_had_notice or turn.abs() < bound / 2.0 - 0.01 { expect not has_notice }
  if not @has_had_notice and turn.abs() > bound / 2.0 + 0.01 { expect has_notice }
  if has_notice {
    expect events[1..].filter(event => event != :notice(:test_due)) == [:notice(:product_turned)]
    expect events.last() == :notice(:product_turned)
    @has_had_notice = true
  }
}

fn Model.send_item(edit self, item: Item, is_overloaded: Bool = false) {
  degrees = @rig.angle() + F64(item.turn) / 10.0
  @send(cross(degrees, item.length, width: 10, offset: item.offset), is_overloaded)
}

fn Model.run_test(edit self, step: Step) {
  _ = @rig.begin_test()
  for _ in 0..2 { @send(cross(@rig.angle() + 30.0, 1000)) }
  last_turn = if step is :missed_test { 1.0 } else { 30.0 }
  @send(cross(@rig.angle() + last_turn, 1000), is_overloaded: step is :spoiled_test)
}

test "the direction and product_turned match a simple model" (
  start: Degrees,
  max_turn_degrees: Bound,
  packs_per_group: GroupSize,
  steps: [Step; 24],
) {
  learning = Learning { packs_per_group, max_turn_degrees }
  schedule = Schedule { packs_between_tests: 6, grace_packs: 10 }
  rig = Rig.learned(Settings { ..quick, learning, schedule }, cross(F64(start), 1000))
  var model = Model { tested: rig.angle(), rig, learning }
  model.run_test(:good_test)
  expect model.rig.driver.is_trusted()

  for step in steps {
    match step {
      :packs(item, count) => for _ in 0..count { model.send_item(item) }
      :overloaded(item) => model.send_item(item, is_overloaded: true)
      :good_test | :missed_test | :spoiled_test => model.run_test(step)
      :canceled_test(pieces) => {
        _ = model.rig.begin_test()
        for _ in 0..pieces { model.send(cross(model.rig.angle() + 30.0, 1000)) }
        model.rig.cancel_test()
      }
      :balance => {
        model.rig.driver.rebalance()
        model.rig.finish_balance()
      }
    }
  }
}
