// Packs of any length, delivered in bursts of any size.

import metalcheck { Event, Finding, Flaw, Settings, Verdict }
import metalcheck/head { BurstSize }
import ./helpers/events { found, hold }
import ./helpers/rig { Rig, Sample, clean_pack, metal_pack, quick }

test "an overload in any full burst keeps a pack from passing" {
  var rig = Rig.tested()
  overloaded_at = each(0..3)
  rig.head.is_occupied = true
  for at in 0..3 {
    rig.head.queue_burst(clean_pack(256), is_overloaded: at == overloaded_at)
  }

  rig.head.end_pack()
  expect rig.poll() == [:verdict(6, :unreadable(:overloaded))]
}

test "an overload is kept while its burst waits for the verdict on the pack before" {
  var rig = Rig.tested()
  rig.head.is_occupied = true
  rig.head.queue_burst(clean_pack())
  rig.head.packs_out += 1
  rig.head.queue_burst(clean_pack(each(4, 256)), is_overloaded: true)
  rig.head.end_pack()
  expect rig.poll() == [:verdict(6, :pass), :verdict(7, :unreadable(:overloaded))]
}

test "a test pack of any length is missed, unless it shows metal" {
  var rig = Rig.tested(Settings { ..quick, max_samples: 70_000 })
  size = each(5, 255, 256, 257, 301, 1025, 70_000)
  expect rig.begin_test() == 6
  expect rig.send(metal_pack(size)) + rig.send(clean_pack(size)) == [
    found(6, :ferrous),
    :verdict(7, :test_piece(:non_ferrous, :missed)),
    hold(6, 7, :missed(:non_ferrous)),
  ]
}

type Trouble = metal | overload | clipping | loss_before | loss_after | out_of_sight
data Part { size: BurstSize, trouble: Trouble?, position: u8, is_polled: Bool }

// Sends a clean pack that has these bursts too. `signal_at` is where its own signal comes.
fn send_parts(edit rig: Rig, parts: [Part], signal_at: Int) -> List<Event> {
  var events = List<Event>()
  for at, part in parts {
    rig.head.is_occupied = true
    if at == signal_at { rig.head.queue_burst(clean_pack()) }

    var samples: List<Sample> = List.filled(part.size, (0, 0))
    samples[part.position % part.size].0 = match part.trouble {
      some(:metal) => 31
      some(:clipping) => -32_768
      else => 30  // This is just at the limit.
    }

    if part.trouble == :loss_before { rig.head.clock += 1 + Int(part.position) }
    rig.head.queue_burst(samples, is_overloaded: part.trouble == :overload)
    if part.trouble == :loss_after { rig.head.clock += 1 + Int(part.position) }
    if part.trouble == :out_of_sight {
      rig.head.is_occupied = false
      rig.head.queue_silence()
    }

    if part.is_polled { events.append(rig.poll()) }
  }

  rig.head.end_pack()
  events + rig.poll()
}

test "a verdict depends on what went wrong, and not on the bursts or the polls" (parts: [Part; 3]) {
  var rig = Rig.tested()
  troubles = parts.filter_map(part => part.trouble)
  flaw: Flaw? = if troubles.has(:overload) or troubles.has(:clipping) {
    :overloaded
  } else if troubles.any(trouble => trouble != :metal) {
    :incomplete
  } else {
    none
  }

  (verdict, finding): (Verdict, Finding) = match flaw {
    some(why) => (:unreadable(why), :unreadable(why))
    none => if troubles.is_empty() { (:pass, :missed) } else { (:metal, :found) }
  }

  signal_at = each(0..3)
  expect send_parts(edit rig, parts, signal_at) == [:verdict(6, verdict)]
  expect rig.send(clean_pack()) == [:verdict(7, :pass)]
  expect rig.begin_test() == 8
  expect send_parts(edit rig, parts, signal_at)[0] == :verdict(8, :test_piece(:ferrous, finding))
}
