// Drawn runs that end in a restart. They're judged by their events alone, as a caller would.

import metalcheck { Event, HeadRestarted }
import ./helpers/rig { Rig, ScriptedHead, clean_pack, due_after, metal_pack }

type Step =
  | clean
  | metal
  | unread
  | begin_test
  | cancel_test
  | good_test
  | pack_enters
  | poll_once
  | poll

fn Rig.do_step(edit self, step: Step) -> List<Event> {
  if step is :begin_test | :good_test {
    _ = @begin_test() catch :test_under_way {}
  }

  match step {
    :clean => @head.queue_pack(clean_pack())
    :metal => @head.queue_pack(metal_pack())
    :unread => @head.queue_pack([])
    :begin_test => {}
    :cancel_test => @cancel_test() catch :no_test {}
    :good_test => return @send(metal_pack(), 3)
    :pack_enters => {
      @head.is_occupied = true
      @head.queue_burst(clean_pack())
    }
    :poll_once => if @poll_once() is some(event) { return [event] }
    :poll => return @poll()
  }

  []
}

test "by the time polling fails, each pack since the last successful test is on hold" (
  steps: [Step; 12],
) {
  var rig = Rig.tested(due_after(3, grace_packs: 2)), events = List<Event>()
  for step in steps { events.append(rig.do_step(step)) }
  rig.head = ScriptedHead {}
  loop {
    event = rig.poll_once() catch HeadRestarted(_) { break }
    events.push(event else panic("a restarted head gives events until polling fails"))
  }

  var good_test = 5, last_pack = 5, is_holding = false, unheld = List<Int>()
  for at, event in events {
    match event {
      :verdict(pack, verdict) => {
        last_pack = pack
        if verdict is :pass { unheld.push(pack) }
      }
      :notice(:test_succeeded) => (good_test, is_holding, unheld) = (last_pack, false, [])
      :notice(_) => {}
      :hold(hold) => {
        expect (hold.first_pack, hold.last_pack) == (good_test + 1, last_pack)
        expect last_pack > good_test
        if hold.reason is :restarted { expect not is_holding and at == events.size - 1 }
        unheld.retain(pack => pack < hold.first_pack or pack > hold.last_pack)
        is_holding = true
      }
    }
  }

  expect unheld == []
  expect is_holding or last_pack == good_test
}
