// The verdict on an ordinary pack. Weak packs and long ones have files of their own.

import metalcheck { Event, Finding, Flaw, Settings, Verdict }
import metalcheck/head { BurstSize }
import metalcheck/simulator { Echo, Pack }
import ./helpers/events { found, hold }
import ./helpers/plant { Plant, clean }
import ./helpers/rig { Change, Rig, Sample, clean_pack, metal_pack, quick }

test "clean packs pass, even if they touch" {
  var plant = Plant.tested()
  expect plant.send([clean, Pack { gap: 0 }]) == [:verdict(14, :pass), :verdict(15, :pass)]
}

test "each metal is found anywhere in a pack, and isn't blamed on the packs that touch it" {
  var plant = Plant.tested()
  metal = each(simulator.ferrous, simulator.non_ferrous, simulator.stainless)
  tainted = Pack { metal, metal_position: each(0.0, 0.2, 0.5, 1.0), gap: 0 }
  expect plant.send([clean, tainted, Pack { gap: 0 }])
    == [:verdict(14, :pass), :verdict(15, :metal), :verdict(16, :pass)]
}

test "a large piece at just the product's angle is found" {
  var plant = Plant.tested()
  expect plant.send([Pack { metal: Echo { counts: 15_000.0, degrees: 70.0 } }])
    == [:verdict(14, :metal)]
}

test "a pack that clips the converter doesn't pass" {
  var plant = Plant.tested()
  expect plant.send([Pack { shrimp: Echo { counts: 50_000.0, degrees: 70.0 } }, clean])
    == [:verdict(14, :unreadable(:overloaded)), :verdict(15, :pass)]
}

test "a pack with one overloaded sample doesn't pass" {
  var plant = Plant.tested()
  plant.send_halfway()
  plant.line.faults.is_overloaded = true
  plant.line.run(1)
  plant.line.faults.is_overloaded = false
  expect plant.send([clean]) == [:verdict(14, :unreadable(:overloaded)), :verdict(15, :pass)]
}

test "a pack with one lost sample doesn't pass" {
  var plant = Plant.tested()
  plant.send_halfway()
  plant.line.faults.is_losing_samples = true
  plant.line.run(1)
  plant.line.faults.is_losing_samples = false
  expect plant.send([clean]) == [:verdict(14, :unreadable(:incomplete)), :verdict(15, :pass)]
}

test "a pack with too few samples doesn't pass" {
  var plant = Plant.tested()
  expect plant.send([Pack { samples: 149 }, Pack { samples: 150 }])
    == [:verdict(14, :unreadable(:incomplete)), :verdict(15, :pass)]
}

test "packs get their verdicts though no sample ever comes" {
  var plant = Plant.tested()
  plant.line.faults.is_losing_samples = true
  expect plant.send([clean, clean])
    == [:verdict(14, :unreadable(:incomplete)), :verdict(15, :unreadable(:incomplete))]
}

test "after a late poll, the packs that fitted in the queue pass, and the rest are incomplete" {
  var plant = Plant.tested()
  for _ in 0..4 { plant.line.feed(Pack { samples: 350 }) }
  plant.line.run(3000)
  expect plant.poll() == [
    :verdict(14, :pass),
    :verdict(15, :pass),
    :verdict(16, :unreadable(:incomplete)),
    :verdict(17, :unreadable(:incomplete)),
  ]
}

// Packs of any length, delivered in bursts of any size.

test "an overload in any full burst keeps a pack from passing" {
  var rig = Rig.tested()
  overloaded_at = each(0..3)
  rig.head.is_occupied = true
  for at in 0..3 {
    rig.head.queue_burst(clean_pack(256), is_overloaded: at == overloaded_at)
  }

  rig.head.end_pack()
  expect rig.poll() == [:verdict(6, :unreadable(:overloaded))]
}

test "an overload is kept while its burst waits for the verdict on the pack before" {
  var rig = Rig.tested()
  rig.head.is_occupied = true
  rig.head.queue_burst(clean_pack())
  rig.head.packs_out += 1
  rig.head.queue_burst(clean_pack(each(4, 256)), is_overloaded: true)
  rig.head.end_pack()
  expect rig.poll() == [:verdict(6, :pass), :verdict(7, :unreadable(:overloaded))]
}

test "a test pack of any length is missed, unless it shows metal" {
  var rig = Rig.tested(Settings { ..quick, max_samples: 70_000 })
  size = each(5, 255, 256, 257, 301, 1025, 70_000)
  expect rig.begin_test() == 6
  expect rig.send(metal_pack(size)) + rig.send(clean_pack(size)) == [
    found(6, :ferrous),
    :verdict(7, :test_piece(:non_ferrous, :missed)),
    hold(6, 7, :missed(:non_ferrous)),
  ]
}

type Trouble = metal | overload | clipping | loss_before | loss_after | out_of_sight
data Part { size: BurstSize, trouble: Trouble?, position: u8, is_polled: Bool }

// Sends a clean pack that has these bursts too. `signal_at` is where its own signal comes.
fn send_parts(edit rig: Rig, parts: [Part], signal_at: Int) -> List<Event> {
  var events = List<Event>()
  for at, part in parts {
    rig.head.is_occupied = true
    if at == signal_at { rig.head.queue_burst(clean_pack()) }

    var samples: List<Sample> = List.filled(part.size, (0, 0))
    samples[part.position % part.size].0 = match part.trouble {
      some(:metal) => 31
      some(:clipping) => -32_768
      else => 30  // This is just at the limit.
    }

    if part.trouble == :loss_before { rig.head.clock += 1 + Int(part.position) }
    rig.head.queue_burst(samples, is_overloaded: part.trouble == :overload)
    if part.trouble == :loss_after { rig.head.clock += 1 + Int(part.position) }
    if part.trouble == :out_of_sight {
      rig.head.is_occupied = false
      rig.head.queue_silence()
    }

    if part.is_polled { events.append(rig.poll()) }
  }

  rig.head.end_pack()
  events + rig.poll()
}

test "a verdict depends on what went wrong, and not on the bursts or the polls" (parts: [Part; 3]) {
  var rig = Rig.tested()
  troubles = parts.filter_map(part => part.trouble)
  flaw: Flaw? = if troubles.has(:overload) or troubles.has(:clipping) {
    :overloaded
  } else if troubles.any(trouble => trouble != :metal) {
    :incomplete
  } else {
    none
  }

  (verdict, finding): (Verdict, Finding) = match flaw {
    some(why) => (:unreadable(why), :unreadable(why))
    none => if troubles.is_empty() { (:pass, :missed) } else { (:metal, :found) }
  }

  signal_at = each(0..3)
  expect send_parts(edit rig, parts, signal_at) == [:verdict(6, verdict)]
  expect rig.send(clean_pack()) == [:verdict(7, :pass)]
  expect rig.begin_test() == 8
  expect send_parts(edit rig, parts, signal_at)[0] == :verdict(8, :test_piece(:ferrous, finding))
}

// The eyes lose sight of a pack that they haven't counted out.

test "a pack that was out of sight doesn't pass on the samples that come once it's seen again" {
  var rig = Rig.with_hidden_pack(each(true, false))
  expect rig.send(clean_pack()) == [:verdict(6, :unreadable(:incomplete))]
}

test "a pack with lost samples doesn't pass if it was only seen as the one before was judged" {
  var rig = Rig.tested()
  rig.head.change_after(0, Change { clock: 500, packs_out: 1, is_occupied: true })
  expect rig.poll_once() == :verdict(6, :unreadable(:incomplete))
  rig.head.is_occupied = false
  rig.head.queue_silence()
  expect rig.send(clean_pack()) == [:verdict(7, :unreadable(:incomplete))]
}

test "a pack with lost samples doesn't pass if it was only seen as a test was begun" {
  var rig = Rig.tested()
  rig.head.change_after(0, Change { clock: 50, is_occupied: true })
  expect rig.begin_test() == 7
  rig.head.is_occupied = false
  rig.head.queue_silence()
  expect rig.send(clean_pack()) == [:verdict(6, :unreadable(:incomplete))]
}

type Call = poll_once | poll | begin_test | cancel_test
data Stretch { counts_pack: Bool, is_occupied: Bool, is_lost: Bool, call: Call? }

test "no pack is readable if any status showed it inside at a sample that was lost" (
  stretches: [Stretch; 12],
) {
  var rig = Rig.tested(), events = List<Event>(), lost = Set<Int>()
  for stretch in stretches {
    rig.head.packs_out += Int(stretch.counts_pack)
    rig.head.is_occupied = stretch.is_occupied
    if stretch.is_lost {
      rig.head.clock += 1
      lost.add(rig.head.clock)
    } else {
      rig.head.queue_burst(if stretch.is_occupied { clean_pack() } else { [(0, 0)] })
    }

    match stretch.call {
      some(:poll_once) => if rig.poll_once() is some(event) { events.push(event) }
      some(:poll) => events.append(rig.poll())
      some(:begin_test) => _ = rig.begin_test() catch :test_under_way {}
      some(:cancel_test) => rig.cancel_test() catch :no_test {}
      none => {}
    }
  }

  rig.head.end_pack()
  verdicts = (events + rig.poll()).filter(event => event is :verdict(_, _))
  for seen in rig.head.reports.filter(each => each.aperture.is_occupied and lost.has(each.clock)) {
    expect verdicts[seen.aperture.packs_out - 5]
      is :verdict(_, :unreadable(:incomplete) | :test_piece(_, :unreadable(:incomplete)))
  }
}
