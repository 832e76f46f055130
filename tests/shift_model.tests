// Generated shifts. What's expected here comes from the rules, and calls none of the driver's code.

import metalcheck { Event, Finding, Flaw, Hold, HoldReason, Piece, Verdict }
import metalcheck/head { Head }
import metalcheck/simulator { Echo, Pack }
import ./helpers/plant { Plant }

type Trouble = clipped | overload | lost_sample | rebalance | drift | deaf
data Item { has_metal: Bool, trouble: Trouble? }
type FewPacks = Int where 1 <= it <= 13
type Step = pack(Item) | clean_packs(FewPacks) | odd_test([Item; 3]) | good_test

fn Item.flaw(self) -> Flaw? {
  match try @trouble {
    :clipped | :overload => :overloaded
    :lost_sample => :incomplete
    :rebalance | :drift | :deaf => none
  }
}

fn Item.shows_metal(self) -> Bool { @has_metal and @trouble != :deaf }

// The events that a shift should give. It starts where `Plant.tested` does.
type Model {
  events: List<Event> = [],
  pack: Size = 13,
  since_good_test: List<Int> = [],
  is_holding: Bool = false,
}

fn Model.next_pack(edit self) {
  @pack += 1
  @since_good_test.push(@pack)
}

fn Model.hold(edit self, reason: HoldReason) {
  @is_holding = true
  @events.push(:hold(Hold { first_pack: @since_good_test[0], last_pack: @pack, reason }))
}

fn Model.send_pack(edit self, item: Item) {
  @next_pack()
  is_overdue = @since_good_test.size > 12
  may_be_late_piece = @events.any(
    event => event is :verdict(earlier, :test_piece(_, :unreadable(_))) and @pack - earlier <= 3
  )

  verdict: Verdict = match item.flaw() {
    some(flaw) => :unreadable(flaw)
    none if item.shows_metal() => :metal
    none if item.trouble == :deaf => :unreadable(:weak)
    none => if @is_holding or is_overdue or may_be_late_piece { :held } else { :pass }
  }

  @events.push(:verdict(@pack, verdict))
  if @is_holding { return }
  latest = @events.last_where(event => event is :notice(:test_due | :test_succeeded))
  if is_overdue {
    @hold(:overdue)
  } else if @since_good_test.size >= 8 and latest != :notice(:test_due) {
    @events.push(:notice(:test_due))
  }
}

fn Model.send_test(edit self, items: [Item]) {
  for at, piece in Piece.all {
    @next_pack()
    finding: Finding = match items[at].flaw() {
      some(flaw) => :unreadable(flaw)
      none => if items[at].shows_metal() { :found } else { :missed }
    }

    @events.push(:verdict(@pack, :test_piece(piece, finding)))
    if finding is :missed { @hold(:missed(piece)) }
  }

  if items.all(item => item.shows_metal() and item.flaw() is none) {
    @since_good_test.clear()
    @is_holding = false
    @events.push(:notice(:test_succeeded))
  } else if items.all(item => item.shows_metal() or item.flaw() is not none) {
    @events.push(:notice(:test_spoiled))
  }
}

fn pack_inside(edit plant: Plant) -> Int? {
  delay = replace(edit plant.line.faults.bus_delay, 0)
  aperture = with Head = edit plant.line { Head.status().aperture }
  plant.line.faults.bus_delay = delay
  if aperture.is_occupied { aperture.packs_out + 1 } else { none }
}

// Sends a pack, and causes its trouble while it's inside.
fn send_item(edit plant: Plant, item: Item) -> List<Event> {
  var events = List<Event>(), pack = Pack {}
  if item.has_metal { pack.metal = simulator.stainless }
  if item.trouble == :clipped { pack.shrimp = Echo { counts: 50_000.0, degrees: 70.0 } }
  plant.line.faults.gain = if item.trouble == :deaf { 0.0 } else { 1.0 }
  plant.line.feed(pack)
  while pack_inside(edit plant) is none { events.append(plant.run(25)) }

  if item.trouble == :rebalance { plant.driver.rebalance() }
  if item.trouble == :drift { plant.line.faults.imbalance.degrees += 0.02 }
  plant.line.faults.is_overloaded = item.trouble == :overload
  plant.line.faults.is_losing_samples = item.trouble == :lost_sample
  plant.line.run(1)
  plant.line.faults.is_overloaded = false
  plant.line.faults.is_losing_samples = false
  events + plant.send([])
}

test "a shift's events match a simple model" (steps: [Step; 8]) {
  var plant = Plant.tested(), model = Model {}, events = List<Event>()
  for step in steps {
    items: List<Item> = match step {
      :pack(item) => [item]
      :clean_packs(count) => List.filled(count, Item { has_metal: false, trouble: none })
      :odd_test(three) => copy three[..]
      :good_test => List.filled(3, Item { has_metal: true, trouble: none })
    }

    if step is :odd_test(_) | :good_test {
      expect plant.begin_test() == model.pack + 1
      model.send_test(items)
    } else {
      for item in items { model.send_pack(item) }
    }

    for item in items { events.append(send_item(edit plant, item)) }
  }

  expect events.filter(event => event != :notice(:balanced)) == model.events
}

type Wait = Int where 1 <= it <= 1500
type BusDelay = Int where 0 <= it <= 3

type Action =
  | feed(Bool, u8)  // Whether the pack has metal, and the gap before it.
  | run(Wait)
  | run_without_polling(Wait)
  | overload(Wait)
  | lose_samples(Wait)
  | rebalance
  | set_bus_delay(BusDelay)

// Runs the line with a fault on, and adds each pack that it touches to `spoiled`.
fn run_faulty(edit plant: Plant, samples: Wait, edit spoiled: Set<Int>) {
  for _ in 0..samples {
    plant.line.run(1)
    if pack_inside(edit plant) is some(pack) { spoiled.add(pack) }
  }
}

test "whenever faults strike, each pack gets one verdict, and no bad one passes" (
  actions: [Action; 24],
) {
  var plant = Plant.tested(), events = List<Event>(), packs = List<Int>(), bad = Set<Int>()
  for action in actions {
    plant.line.faults.is_overloaded = action is :overload(_)
    plant.line.faults.is_losing_samples = action is :lose_samples(_)
    match action {
      :feed(has_metal, gap) => {
        packs.push(14 + packs.size)
        if has_metal { bad.add(13 + packs.size) }
        plant.line.feed(Pack { gap, metal: if has_metal { simulator.stainless } else { none } })
      }
      :run(samples) => events.append(plant.run(samples))
      :run_without_polling(samples) => plant.line.run(samples)
      :overload(samples) | :lose_samples(samples) => run_faulty(edit plant, samples, edit bad)
      :rebalance => plant.driver.rebalance()
      :set_bus_delay(delay) => plant.line.faults.bus_delay = delay
    }
  }

  // A balance keeps the gate closed until samples come.
  plant.line.faults.is_losing_samples = false

  // So does one that an overload has made fail, until that's cleared and another is asked for.
  while not plant.line.is_empty() {
    if events.last_where(event => event is :notice(:balanced | :balance_failed))
        == :notice(:balance_failed) {
      plant.line.faults.is_overloaded = false
      plant.driver.rebalance()
    }

    events.append(plant.run(25))
  }

  var judged = List<Int>()
  for event in events + plant.poll() {
    :verdict(pack, verdict) = event else continue
    judged.push(pack)
    expect verdict != :pass or not bad.has(pack)
  }

  expect judged == packs
}
