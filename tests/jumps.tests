// A pack count that rises further than it could have.

import metalcheck { HeadRestarted }
import metalcheck/head { Head }
import ./helpers/events { hold, verdicts }
import ./helpers/plant { Plant, clean }
import ./helpers/rig { Change, Rig, clean_pack }

test "one wild pack count is a restart, and gives no verdict" {
  var plant = Plant.with_defaults()
  expect plant.send(List.filled(10, clean)) == verdicts(54, 63, :pass)
  event = with Head = edit plant.line {
    var wild = Head.status()
    wild.aperture.packs_out = 4_294_967_295
    Head.status.answer_next(wild)
    plant.driver.poll()
  }

  expect event == hold(54, 63, :restarted)
  expect plant.line.is_gate_closed()
  plant.expect_stop([])
  expect plant.driver.packs_judged() == 63
}

test "the count may rise by as much as the clock, or by one" {
  var rig = Rig.tested()
  (clock, packs_out) = each((5, 5), (0, 1))
  rig.head.change_after(0, Change { clock, packs_out })
  expect rig.poll() == verdicts(6, 5 + packs_out, :unreadable(:incomplete))
  rig.head.queue_silence()
  expect rig.send(clean_pack()) == [:verdict(6 + packs_out, :pass)]
}

test "any more is a restart" {
  var rig = Rig.tested()
  (clock, packs_out) = each((5, 6), (0, 2), (1, 2))
  rig.head.change_after(0, Change { clock, packs_out, is_occupied: each(false, true) })
  expect rig.poll_once() fails HeadRestarted {}
  expect rig.head.is_gate_closed and rig.driver.packs_judged() == 5
}

test "a burst is held to the same limit, from the newest status to its own last sample" {
  var rig = Rig.tested()
  (rise, packs) = (each(-5, 0, 1, 4, 20), each(2, 4, 5, 20, 21, 4_294_967_290))
  status_at = rig.head.clock + 100
  (rig.head.clock, rig.head.packs_out) = (status_at + rise - 4, 5 + packs)
  rig.head.queue_burst(List.filled(4, (i16(0), i16(0))))
  (rig.head.clock, rig.head.packs_out) = (status_at, 5)
  if packs > rise {
    expect rig.poll_once() fails HeadRestarted {}
    expect rig.head.is_gate_closed and rig.driver.packs_judged() == 5
  } else {
    expect rig.poll_once() == :verdict(6, :unreadable(:incomplete))
    expect not rig.head.is_gate_closed
  }
}

test "the packs that sound reports showed still get their verdicts, and then the hold" {
  var rig = Rig.tested()
  rig.head.change_after(0, Change { clock: 1000, packs_out: 2, is_occupied: true })
  expect rig.poll_once() == :verdict(6, :unreadable(:incomplete))
  rig.head.change_after(0, Change { clock: 10, packs_out: 11, is_occupied: true })
  for pack in [7, 8] {
    expect rig.poll_once() == :verdict(pack, :unreadable(:incomplete))
  }

  expect rig.poll_once() == hold(6, 8, :restarted)
  expect rig.poll_once() fails HeadRestarted {}
}

type Rise = Int where 0 <= it <= 6
type Call = poll_once | begin_test | cancel_test | rebalance
data Leap { clock: Rise, packs_out: Rise, is_occupied: Bool }

test "whichever call reads it, the first false status stops the driver, and adds no pack" (
  leaps: [Leap; 4],
  calls: [Call; 6],
  quiet_statuses: Rise,
) {
  var rig = Rig.tested(), has_stopped = false
  var newest = rig.head.reports.last() else panic("the test has been read")
  rig.head.reports.clear()
  for _ in 0..quiet_statuses { rig.head.changes.push_back(Change {}) }
  for at, leap in leaps {
    // The gate may be closed, so only the last one lets a pack in.
    is_occupied = leap.is_occupied and at == leaps.size - 1
    rig.head.changes.push_back(Change { clock: leap.clock, packs_out: leap.packs_out, is_occupied })
  }

  for call in calls {
    match call {
      :poll_once => _ = rig.poll_once() catch _ {}
      :begin_test => _ = rig.begin_test() catch _ {}
      :cancel_test => rig.cancel_test() catch _ {}
      :rebalance => rig.driver.rebalance()
    }
  }

  _ = rig.poll() catch _ { has_stopped = true }
  for report in rig.head.reports {
    packs = report.aperture.packs_out - newest.aperture.packs_out
    if packs > 1 and packs > report.clock - newest.clock {
      expect has_stopped and rig.head.is_gate_closed
      expect rig.driver.packs_judged() == newest.aperture.packs_out
      return
    }

    newest = report
  }

  expect not has_stopped
}
