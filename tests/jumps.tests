// A pack count that rises further than it could have.

import metalcheck { HeadRestarted, Hold }
import metalcheck/head { Head }
import ./plant { Plant, clean, verdicts }
import ./rig { Change, Rig, clean_pack }

test "one wild pack count is a restart, and gives no verdict" {
  var plant = Plant.with_defaults()
  expect plant.send(List.filled(10, clean)) == verdicts(54, 63, :pass)
  event = with Head = edit plant.line {
    var wild = Head.status()
    wild.aperture.packs_out = 4_294_967_295
    Head.status.answer_next(wild)
    plant.driver.poll()
  }

  expect event == :hold(Hold { first_pack: 54, last_pack: 63, reason: :restarted })
  expect plant.line.is_gate_closed()
  plant.expect_stop([])
  expect plant.driver.packs_judged() == 63
}

test "the count may rise by as much as the clock, or by one" {
  var rig = Rig.tested()
  (clock, packs_out) = each((5, 5), (0, 1))
  rig.head.change_after(0, Change { clock, packs_out })
  expect rig.poll() == verdicts(6, 5 + packs_out, :unreadable(:incomplete))
  rig.head.queue_silence()
  expect rig.send(clean_pack()) == [:verdict(6 + packs_out, :pass)]
}

test "any more is a restart" {
  var rig = Rig.tested()
  (clock, packs_out) = each((5, 6), (0, 2), (1, 2))
  rig.head.change_after(0, Change { clock, packs_out, is_occupied: each(false, true) })
  expect rig.poll_once() fails HeadRestarted {}
  expect rig.head.is_gate_closed and rig.driver.packs_judged() == 5
}
