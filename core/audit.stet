// Schedules the sensitivity tests, and decides which packs go on hold when one is missed.

import ./events { Event, Finding, Hold, HoldReason, Piece }
import ./pieces { CanceledTests, FirstSample, TestPacks }

pub data Schedule {
  packs_between_tests: Size = 6000,

  // How many more packs may pass once a test is due.
  grace_packs: Size = 600,
} where packs_between_tests >= 1

type Test { packs: TestPacks, pieces_found: Size = 0, has_missed: Bool = false }

pub type Audit {
  pub readonly schedule: Schedule,

  // The last pack of the last successful test. Until there's one, it's the last before the start.
  pub readonly last_good_test: Size,

  // Whether a test has succeeded, and nothing has cast doubt on it since.
  pub readonly is_trusted: Bool = false,

  // The latest test pack that couldn't be read, whether or not its test was canceled.
  pub readonly last_unreadable_piece: Size? = none,
  running: Test? = none,
  pub readonly canceled: CanceledTests = CanceledTests.new(),

  // Whether `test_due` has been given since the last successful test.
  has_reminded: Bool = false,
}
  // No pack belongs to both a canceled test and the one that's under way.
  claim if @running is some(running) { @canceled.cover_none_after(running.packs.first - 1) }

pub fn Audit.new(schedule: Schedule, packs_out: Size) -> Audit {
  Audit { schedule, last_good_test: packs_out }
}

pub fn Audit.is_testing(self) -> Bool { @running is not none }

pub spec fn Audit.pieces_found(self) -> Int { @running?.pieces_found else 0 }
pub spec fn Audit.packs_under_way(self) -> TestPacks? { @running?.packs }

// What the callers of `begin_test` and `cancel_test` were told, once this sample is known. Claims
// use this to check `piece_in`.
pub spec fn Audit.promised_piece(self, pack: Int, sample: FirstSample?) -> Piece? {
  packs = @canceled.covering(pack) else return @piece_under_way(pack, sample)
  packs.after(sample).promised_piece(pack)
}

// The pack's piece, if it belongs to the test that's under way.
pub spec fn Audit.piece_under_way(self, pack: Int, sample: FirstSample?) -> Piece? {
  packs = try @packs_under_way()
  packs.after(sample).promised_piece(pack)
}

pub spec fn Audit.has_tests_of(self, earlier: Audit) -> Bool {
  identical(@running, earlier.running)
    and identical(@canceled, earlier.canceled)
    and @last_unreadable_piece == earlier.last_unreadable_piece
}

pub fn Audit.begin_test(edit self, first_pack: Int, clock: Int) {
  require not @is_testing()
  proved require @canceled.cover_none_after(first_pack - 1)

  @running = Test { packs: TestPacks { first: first_pack, begun_at: clock } }
}

// Ends the test under way. Those of its packs that have entered still carry their pieces.
pub fn Audit.cancel_test(edit self, packs_judged: Size, packs_in: Int) {
  running = @running.take() else panic("only a test that's under way is canceled")
  has_pack_to_judge = packs_in >= running.packs.first and packs_in > packs_judged
  if has_pack_to_judge { @canceled.add(running.packs, last_pack: packs_in) }
}

// A pack's first sample can show that it had entered before a test was begun. So it has to be noted
// before `piece_in` is asked about that pack.
pub fn Audit.note_first_sample(edit self, sample: FirstSample) {
  claim every pack: Int {
    @canceled.covering(pack) == (old @canceled).covering(pack)?.after(sample)
  }

  claim @packs_under_way() == (old self).packs_under_way()?.after(sample)
  claim @pieces_found() == (old self).pieces_found()

  if edit @running is some(running) { running.packs.note(sample) }
  @canceled.note(sample)
}

// The test piece that a pack carries, if any.
pub fn Audit.piece_in(self, pack: Size) -> Piece? {
  packs = try (@canceled.find(pack) else @running?.packs)
  packs.piece_in(pack)
}

// An unreadable test pack may have been a false count, which makes each piece after it come late.
pub fn Audit.may_have_late_piece_in(self, pack: Size) -> Bool {
  @last_unreadable_piece is some(unreadable) and pack <= unreadable + Piece.all.size
}

// Takes note of a test pack's verdict, and returns any event that it leads to.
pub fn Audit.record_piece(edit self, pack: Size, piece: Piece, finding: Finding) -> Event? {
  if finding is :unreadable(_) { @last_unreadable_piece = pack }
  is_canceled = @canceled.find(pack) is not none
  @canceled.forget_judged(pack)

  // A canceled test vouches for nothing, but a piece that it misses still casts doubt.
  notice = if is_canceled { none } else { @advance_test(pack, piece, finding) }
  if finding is :missed { @hold_up_to(pack, :missed(piece)) } else { notice }
}

// Counts a piece toward the test that's under way, and ends the test at its last.
fn Audit.advance_test(edit self, pack: Size, piece: Piece, finding: Finding) -> Event? {
  var running = @running else panic("a piece is only expected during a test")
  if finding is :found { running.pieces_found += 1 }
  if finding is :missed { running.has_missed = true }
  is_last = Int(piece) == Piece.all.size - 1
  @running = if is_last { none } else { running }

  // A test that missed a piece ends with no notice, since its hold has said so.
  if not is_last or running.has_missed { return none }

  // The count alone would do, but the proof doesn't know that it was under three before this piece.
  has_found_all = finding is :found and running.pieces_found == Piece.all.size
  if has_found_all { @trust_from(pack) } else { :notice(:test_spoiled) }
}

// Counts a pack that carries no test piece against the schedule.
pub fn Audit.record_pack(edit self, pack: Size) -> Event? {
  // The last pack to enter before a cancel may be an ordinary one, which also ends that test.
  @canceled.forget_judged(pack)
  if not @is_trusted { return none }
  due_at = @last_good_test + @schedule.packs_between_tests
  if pack > due_at + @schedule.grace_packs { return @hold_up_to(pack, :overdue) }
  if pack < due_at or @has_reminded { return none }
  @has_reminded = true
  :notice(:test_due)
}

// The head has restarted, so no test can ever vouch for the packs since the last one.
pub fn Audit.record_restart(edit self, last_pack: Size) -> Event? {
  if @is_trusted and last_pack > @last_good_test {
    @hold_up_to(last_pack, :restarted)
  } else {
    none
  }
}

fn Audit.trust_from(edit self, pack: Size) -> Event {
  @last_good_test = pack
  @is_trusted = true
  @has_reminded = false
  :notice(:test_succeeded)
}

fn Audit.hold_up_to(edit self, pack: Size, reason: HoldReason) -> Event {
  @is_trusted = false
  :hold(Hold { first_pack: @last_good_test + 1, last_pack: pack, reason })
}
