// Drawn runs in which tests are begun and canceled while packs are inside, in sight or not, and
// polling is behind.
//
// What's expected here comes from the rules, and calls none of the driver's code.

import metalcheck { Event, Finding, Hold, HoldReason, Piece, Schedule, Settings, Verdict }
import metalcheck/head { Aperture }
import ./helpers/rig { Rig, clean_pack, metal_pack, quick }

type Kind = clean | metal | unread
type FewPacks = Int where 1 <= it <= 3

type Step =
  | enter(Kind)
  | pieces(FewPacks)
  | enter_and_hide
  | blink  // The eyes lose sight of the pack that's inside, or see it again.
  | leave
  | begin_test
  | cancel_test
  | poll_once
  | poll

type Interval = Int where 1 <= it <= 6
type Grace = Int where 0 <= it <= 4

data Test { first_pack: Int, is_canceled: Bool = false }

// `test` is the position of the test whose piece the pack carries.
data Entry { kind: Kind, test: Size? }

// What the operator did, and the events that came of it. It starts where `Rig.tested` does.
type Run { rig: Rig, tests: List<Test> = [], entries: List<Entry> = [], events: List<Event> = [] }

fn Run.next_pack(self) -> Int { 6 + @entries.size }

fn Run.is_testing(self) -> Bool {
  @tests.last() is some(latest)
    and not latest.is_canceled
    and not @events.any(event => event is :verdict(pack, _) and pack == latest.first_pack + 2)
}

fn Run.has_pack_inside(self) -> Bool { @rig.head.packs_out + 1 < @next_pack() }

// Whether a pack is inside that nothing the driver has read shows.
fn Run.has_unseen_pack(self) -> Bool {
  inside = Aperture { packs_out: @rig.head.packs_out, is_occupied: true }
  @has_pack_inside() and not @rig.head.reports.any(seen => seen.aperture == inside)
}

fn Run.leave(edit self) {
  if @has_pack_inside() { @rig.head.end_pack() }
}

fn Run.blink(edit self) {
  if not @has_pack_inside() { return }
  @entries[@entries.size - 1].kind = :unread
  @rig.head.is_occupied = not @rig.head.is_occupied
  @rig.head.queue_silence()
}

fn Run.enter(edit self, kind: Kind) {
  @leave()
  is_piece = @is_testing() and @next_pack() < @tests[@tests.size - 1].first_pack + 3
  @entries.push(Entry { kind, test: if is_piece { @tests.size - 1 } else { none } })
  @rig.head.is_occupied = true
  @rig.head.queue_burst(match kind {
    :clean => clean_pack()
    :metal => metal_pack()
    :unread => [(0, 0)]
  })
}

fn Run.do_step(edit self, step: Step) {
  match step {
    :enter(kind) => @enter(kind)
    :pieces(count) => for _ in 0..count { @enter(:metal) }
    :enter_and_hide => {
      @enter(:clean)
      @blink()
    }
    :blink => @blink()
    :leave => @leave()
    :begin_test if @is_testing() => expect @rig.begin_test() fails :test_under_way
    :begin_test => {
      first_pack = @rig.begin_test()
      expect first_pack == @next_pack() - Int(@has_unseen_pack())
      @tests.push(Test { first_pack: @next_pack() })
    }
    :cancel_test if @is_testing() => {
      @rig.cancel_test()
      @tests[@tests.size - 1].is_canceled = true
      if @has_unseen_pack() { @entries[@entries.size - 1].test = none }
    }
    :cancel_test => expect @rig.cancel_test() fails :no_test
    :poll_once => if @rig.poll_once() is some(event) { @events.push(event) }
    :poll => @events.append(@rig.poll())
  }
}

// Works out the events afterward, when it's known which tests were canceled.
type Model {
  schedule: Schedule,
  events: List<Event> = [],
  good_test: Int = 5,
  is_holding: Bool = false,
  reminded_after: Set<Int> = Set(),  // The successful tests that a test_due has followed.
}

fn Model.hold(edit self, last_pack: Int, reason: HoldReason) {
  @is_holding = true
  @events.push(:hold(Hold { first_pack: @good_test + 1, last_pack, reason }))
}

fn Model.packs_past_due(self, pack: Int) -> Int {
  pack - @good_test - @schedule.packs_between_tests
}

fn Model.judge_pack(edit self, pack: Size, kind: Kind) {
  is_overdue = @packs_past_due(pack) > @schedule.grace_packs
  may_be_late_piece = @events.any(
    event => event is :verdict(earlier, :test_piece(_, :unreadable(_))) and pack - earlier <= 3
  )

  verdict: Verdict = match kind {
    :clean => if @is_holding or is_overdue or may_be_late_piece { :held } else { :pass }
    :metal => :metal
    :unread => :unreadable(:incomplete)
  }

  @events.push(:verdict(pack, verdict))
  if @is_holding { return }
  if is_overdue {
    @hold(pack, :overdue)
  } else if @packs_past_due(pack) >= 0 and not @reminded_after.has(@good_test) {
    @reminded_after.add(@good_test)
    @events.push(:notice(:test_due))
  }
}

// `kinds` has the test's packs up to this one.
fn Model.judge_piece(edit self, pack: Size, kinds: [Kind], is_canceled: Bool) {
  piece = Piece.all[kinds.size - 1]
  finding: Finding = match kinds[kinds.size - 1] {
    :clean => :missed
    :metal => :found
    :unread => :unreadable(:incomplete)
  }

  @events.push(:verdict(pack, :test_piece(piece, finding)))
  if finding is :missed { @hold(pack, :missed(piece)) }
  if is_canceled or kinds.size < 3 or kinds.has(:clean) { return }
  if kinds.has(:unread) {
    @events.push(:notice(:test_spoiled))
  } else {
    (@good_test, @is_holding) = (pack, false)
    @events.push(:notice(:test_succeeded))
  }
}

test "whenever tests are begun and canceled, the events match a simple model" (
  packs_between_tests: Interval,
  grace_packs: Grace,
  steps: [Step; 40],
) {
  schedule = Schedule { packs_between_tests, grace_packs }
  var run = Run { rig: Rig.tested(Settings { ..quick, schedule }) }, model = Model { schedule }
  for step in steps { run.do_step(step) }
  run.do_step(:leave)
  run.do_step(:poll)

  for at, entry in run.entries {
    if entry.test is some(position) {
      kinds = run.entries[..at + 1].filter(other => other.test == position).map(other => other.kind)
      model.judge_piece(6 + at, kinds, run.tests[position].is_canceled)
    } else {
      model.judge_pack(6 + at, entry.kind)
    }
  }

  expect run.events == model.events
  expect run.rig.driver.last_good_test() == model.good_test
}
