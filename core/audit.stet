// Schedules the sensitivity tests, and decides which packs go on hold when one is missed.

import ./events { Event, Finding, Hold, HoldReason, Piece }

pub data Schedule {
  packs_between_tests: Size = 6000,

  // How many more packs may pass once a test is due.
  grace_packs: Size = 600,
} where packs_between_tests >= 1

// The first of a pack's samples to come.
pub data Entry { pack: Int, clock: Int }

// Where a test's packs begin. It has one for each piece, in the order of `Piece.all`.
pub data Start {
  named_pack: Int,  // The one after the last that had been seen when the test was begun.
  clock: Int,       // The head's, at that time.

  // Samples that were still queued then have shown that the named pack had already entered.
  skips_named_pack: Bool = false,
}

// What's known of a start once this entry is.
pub spec fn Start.after(self, entry: Entry?) -> Start {
  had_entered = entry is some(first) and first.pack == @named_pack and first.clock < @clock
  Start { ..self, skips_named_pack: @skips_named_pack or had_entered }
}

spec fn Start.promised_piece(self, pack: Int) -> Piece? {
  match pack - @named_pack - Int(@skips_named_pack) {
    0 => :ferrous
    1 => :non_ferrous
    2 => :stainless
    else => none
  }
}

fn Start.note_entry(edit self, entry: Entry) {
  if entry.pack == @named_pack and entry.clock < @clock { @skips_named_pack = true }
}

type Test { start: Start, pieces_found: Size = 0, has_missed: Bool = false }

pub type Audit {
  pub readonly schedule: Schedule,

  // The last pack of the last successful test. Until there's one, it's the last before the start.
  pub readonly last_good_test: Size,

  // Whether a test has succeeded, and nothing has cast doubt on it since.
  pub readonly is_trusted: Bool = false,

  // The latest test pack that couldn't be read, whether or not its test was canceled.
  pub readonly last_unreadable_piece: Size? = none,
  running: Test? = none,

  // The packs that may have brought in a canceled test's pieces, until each has had its verdict.
  canceled: Map<Int, Start> = Map(),

  // Whether `test_due` has been given since the last successful test.
  has_reminded: Bool = false,
}
  claim if @running is some(running) { @has_no_canceled_piece_after(running.start.named_pack - 1) }

pub fn Audit.new(schedule: Schedule, packs_out: Size) -> Audit {
  Audit { schedule, last_good_test: packs_out }
}

pub fn Audit.is_testing(self) -> Bool { @running is not none }

pub spec fn Audit.pieces_found(self) -> Int { @running?.pieces_found else 0 }
pub spec fn Audit.start_under_way(self) -> Start? { @running?.start }

pub spec fn Audit.canceled_start(self, pack: Int) -> Start? { @canceled.get(pack) }

pub spec fn Audit.has_no_canceled_piece_after(self, last_pack: Int) -> Bool {
  every pack: Int {
    if @canceled.has(pack) { pack <= last_pack }
  }
}

// What the callers of `begin_test` and `cancel_test` were told, once this entry is known. Claims
// use this to check `piece_in`.
pub spec fn Audit.promised_piece(self, pack: Int, entry: Entry?) -> Piece? {
  start = @canceled.get(pack) else return @piece_under_way(pack, entry)
  start.after(entry).promised_piece(pack)
}

// The pack's piece, if it belongs to the test that's under way.
pub spec fn Audit.piece_under_way(self, pack: Int, entry: Entry?) -> Piece? {
  start = try @start_under_way()
  start.after(entry).promised_piece(pack)
}

pub spec fn Audit.has_tests_of(self, earlier: Audit) -> Bool {
  identical(@running, earlier.running)
    and identical(@canceled, earlier.canceled)
    and @last_unreadable_piece == earlier.last_unreadable_piece
}

pub fn Audit.begin_test(edit self, named_pack: Int, clock: Int) {
  require not @is_testing()
  proved require @has_no_canceled_piece_after(named_pack - 1)

  @running = Test { start: Start { named_pack, clock } }
}

// Ends the test under way. Those of its packs that have entered still carry their pieces.
pub fn Audit.cancel_test(edit self, packs_judged: Size, packs_in: Int) {
  running = @running.take() else panic("only a test that's under way is canceled")

  // There's one pack more than there are pieces, since the named one may yet be skipped.
  for at in 0..Piece.all.size + 1 {
    pack = running.start.named_pack + at
    if packs_judged < pack <= packs_in { @canceled[pack] = running.start }
  }
}

// A test's pieces come after any pack that had entered when it was begun. Each pack's entry has to
// be noted before its verdict.
pub fn Audit.note_entry(edit self, entry: Entry) {
  claim every pack: Int {
    @canceled.get(pack) == (old @canceled).get(pack)?.after(entry)
  }

  claim @start_under_way() == (old self).start_under_way()?.after(entry)
  claim @pieces_found() == (old self).pieces_found()

  if edit @running is some(running) { running.start.note_entry(entry) }
  for _, edit start in @canceled { start.note_entry(entry) }
}

// The test piece that a pack carries, if any.
pub fn Audit.piece_in(self, pack: Size) -> Piece? {
  start = try (@canceled.get(pack) else @running?.start)
  try Piece.all.get(pack - start.named_pack - Int(start.skips_named_pack))
}

// An unreadable test pack may have been a false count, which makes each piece after it come late.
pub fn Audit.may_have_late_piece_in(self, pack: Size) -> Bool {
  @last_unreadable_piece is some(unreadable) and pack <= unreadable + Piece.all.size
}

pub fn Audit.record_piece(edit self, pack: Size, piece: Piece, finding: Finding) -> Event? {
  if finding is :unreadable(_) { @last_unreadable_piece = pack }

  // A canceled test vouches for nothing, but a piece that it misses still casts doubt.
  if @canceled.swap_remove(pack) is not none {
    return if finding is :missed { @hold_up_to(pack, :missed(piece)) } else { none }
  }

  var running = @running else panic("a piece is only expected during a test")
  if finding is :found { running.pieces_found += 1 }
  if finding is :missed { running.has_missed = true }
  is_last = Int(piece) == Piece.all.size - 1
  @running = if is_last { none } else { running }

  if finding is :missed { return @hold_up_to(pack, :missed(piece)) }
  if not is_last or running.has_missed { return none }
  has_found_all = finding is :found and running.pieces_found == Piece.all.size
  if not has_found_all { return :notice(:test_spoiled) }
  @last_good_test = pack
  @is_trusted = true
  @has_reminded = false
  :notice(:test_succeeded)
}

// Counts a pack that carries no test piece against the schedule.
pub fn Audit.record_pack(edit self, pack: Size) -> Event? {
  _ = @canceled.swap_remove(pack)
  if not @is_trusted { return none }
  due_at = @last_good_test + @schedule.packs_between_tests
  if pack > due_at + @schedule.grace_packs { return @hold_up_to(pack, :overdue) }
  if pack < due_at or @has_reminded { return none }
  @has_reminded = true
  :notice(:test_due)
}

// The head has restarted, so no test can ever vouch for the packs since the last one.
pub fn Audit.record_restart(edit self, last_pack: Size) -> Event? {
  if @is_trusted and last_pack > @last_good_test {
    @hold_up_to(last_pack, :restarted)
  } else {
    none
  }
}

fn Audit.hold_up_to(edit self, pack: Size, reason: HoldReason) -> Event {
  @is_trusted = false
  :hold(Hold { first_pack: @last_good_test + 1, last_pack: pack, reason })
}
