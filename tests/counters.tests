import metalcheck { HeadRestarted }
import ./rig { Rig, ScriptedHead, clean_pack }

type Counter = clock | packs

fn shift(edit head: ScriptedHead, counter: Counter, change: Int) {
  match counter {
    :clock => head.clock += change
    :packs => head.packs_out += change
  }
}

// The driver has to stay stopped even once both counters are past where they were.
fn expect_stopped(edit rig: Rig) {
  for _ in 0..5 {
    expect rig.poll_once() fails HeadRestarted {}
    expect rig.head.is_gate_closed
    rig.head.queue_pack(clean_pack())
  }
}

test "either counter going back by one stops the driver, though the other goes on" {
  var rig = Rig.tested()
  (back, forward) = each((Counter.clock, Counter.packs), (Counter.packs, Counter.clock))
  shift(edit rig.head, back, -1)
  shift(edit rig.head, forward, each(0, 1, 1000))
  expect_stopped(edit rig)
}

test "a counter that's only behind in a burst stops the driver" {
  var rig = Rig.tested()
  counter = each(Counter.all)
  shift(edit rig.head, counter, -1)
  rig.head.queue_silence()
  shift(edit rig.head, counter, 1)
  expect_stopped(edit rig)
}
