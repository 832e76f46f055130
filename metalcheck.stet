// A metal detector driver for packs of frozen shrimp.
//
// Provide the port in head.stet, start a Driver, and call `poll` until it returns none, often
// enough that the head's queue doesn't fill. No call waits.

pub module

part driver/judging, driver/terms, driver/proof_steps

import ./head { Buffer, Burst, Head }
import ./core/audit { Audit }
import ./core/coils { Coils }
import ./core/counters { Counters }
import ./core/events
import ./core/eyes { packs_entered, read_newest_pack }
import ./core/history { History }
import ./core/pieces { FirstSample, TestPacks }
import ./core/product { Product }
import ./core/rules { Evidence }
import ./core/sightings { Sightings }
import ./core/signal
import ./core/tracker { Reading, Tracker }

pub type Event = events.Event
pub type Verdict = events.Verdict
pub type Flaw = events.Flaw
pub type Piece = events.Piece
pub type Finding = events.Finding
pub type Hold = events.Hold
pub type HoldReason = events.HoldReason
pub type Notice = events.Notice
pub type Learning = product.Learning
pub type MaxTurn = signal.MaxTurn
pub type Schedule = audit.Schedule

pub data Settings {
  // The fewest samples that a whole pack gives, at the belt's speed.
  min_samples: Size,

  // The most that it gives. A pack with more is taken to have stopped in the aperture.
  max_samples: Size = 10_000,
  learning: Learning = Learning {},
  schedule: Schedule = Schedule {},
}

pub type Refusal = still_learning | test_under_way | head_restarted

Refusal is Shown {
  fn text(self) -> Text {
    match self {
      :still_learning => "the product hasn't been learned yet"
      :test_under_way => "a test is under way"
      :head_restarted => HeadRestarted {}.text()
    }
  }
}

pub type CancelRefusal = no_test | head_restarted

CancelRefusal is Shown {
  fn text(self) -> Text {
    match self {
      :no_test => "there's no test to cancel"
      :head_restarted => HeadRestarted {}.text()
    }
  }
}

// The head's counters went backward, or its pack count rose impossibly fast. So its pack numbers no
// longer mean what they did.
pub data HeadRestarted {}

HeadRestarted is Shown {
  fn text(self) -> Text { "the detector head restarted, and needs a new driver" }
}

// It's unique because a copy would give the same pack a second verdict.
pub unique type Driver {
  settings: Settings,
  coils: Coils = Coils.new(),
  tracker: Tracker,
  product: Product,
  audit: Audit,
  counters: Counters,
  buffer: Buffer = Buffer {},
  unread: Burst? = none,   // It's in the buffer, waiting for the verdicts on earlier packs.
  owed: List<Event> = [],  // What the latest verdict led to. `poll` gives these first, in order.
}
  claim @owed is []
    | [:hold(_)]
    | [:notice(:learned | :test_due | :test_succeeded | :test_spoiled | :product_turned)]
    | [:notice(:test_due), :notice(:product_turned)]

  claim @tracker.next_sample <= @counters.clock and @tracker.packs_finished <= @counters.packs_in
  claim @counters.show_restart or @tracker.packs_finished <= @counters.packs_out

  claim @unread is none or @tracker.next_sample < @counters.clock
  claim @tracker.is_measured_along(@product.direction)

  // The schedule is the caller's, and tests only begin once there are limits to test.
  claim @audit.schedule == @settings.schedule
  claim every pub method { @settings == old @settings }
  claim @product.is_learned() or not (@audit.is_trusted or @audit.is_testing())
  claim @audit.last_good_test <= @tracker.packs_finished

  // A pack that's yet to enter carries no piece of a canceled test.
  claim @audit.canceled.cover_none_after(@counters.packs_in)

  // The bound on a turn is the caller's, and a test that's in force has set the tested direction.
  claim @product.learning == @settings.learning
  claim not @audit.is_trusted or @product.tested_direction is not none

  // Whatever its reason, a hold leaves out no pack that's been judged since the last good test.
  claim if @owed is [:hold(hold)] {
    hold.first_pack == @audit.last_good_test + 1
      and hold.last_pack == @tracker.packs_finished
      and not @audit.is_trusted
  }

  // No call forgets a counter or a restart, and a restart closes the gate for good.
  claim every pub method {
    @counters.follow(old @counters)
      and (@counters.show_restart == old @counters.show_restart or Head.close_gate called)
      and (not @counters.show_restart or Head.open_gate never called)
  }

  // What a head says after it has restarted can't add to the packs that are owed a verdict.
  claim every pub method {
    not old @counters.show_restart or identical(@counters, old @counters)
  }

  // Each status counts, whatever it was read for.
  claim every pub method {
    every Head.status() returned seen {
      @counters.have_heeded(seen)
        and (@counters.show_restart or not (old @counters).are_ahead_of(seen))
    }
  }

  // No other call can undo what `poll` promises, such as by dropping a hold.
  claim every pub method except [poll] {
    @owed == old @owed
      and identical(@tracker, old @tracker)
      and identical(@product, old @product)
      and @history() == (old self).history()
      and @audit.last_good_test == old @audit.last_good_test
      and @audit.is_trusted == old @audit.is_trusted
      and @audit.last_unreadable_piece == old @audit.last_unreadable_piece
      and @coils.are_usable() == (old @coils).are_usable()
      and Head.write_trim never called
      and Head.open_gate never called
  }

  claim every pub method except [poll, begin_test, cancel_test] { identical(@audit, old @audit) }

// Takes over the head. Its gate is closed until polling has balanced the coils, and then the first
// packs have to be clean ones, since they're learned from.
pub fn Driver.start(settings: Settings) -> Driver uses Head {
  claim not result.is_trusted() and result.settings == settings
  claim identical(result.product, Product.new(settings.learning))
  claim last Head.clear_queue() returned seen
    and result.counters.have_reached(seen)
    and result.history() == History { start: seen }
    and result.packs_judged() == seen.aperture.packs_out
    and result.last_good_test() == seen.aperture.packs_out

  claim Head.write_trim never called and Head.open_gate never called
  claim Head.close_gate called and not result.coils.are_usable()

  Head.close_gate()

  // The old samples are discarded, but they may be all that shows a pack that's still inside. The
  // first balance has to wait for it, even if the eyes don't see it now.
  newest_pack = read_newest_pack()
  status = Head.clear_queue()
  has_hidden_pack = newest_pack == status.aperture.packs_out + 1
  Driver {
    settings,
    tracker: Tracker.new(status),
    product: Product.new(settings.learning),
    audit: Audit.new(settings.schedule, status.aperture.packs_out),
    counters: Counters.new(status, has_hidden_pack),
  }
}

// The number of the latest pack to get a verdict, or to leave before the driver started.
pub fn Driver.packs_judged(self) -> Size { @tracker.packs_finished }

// The last pack of the last successful test, or the last to leave before the driver started. Any
// later pack may yet be put on hold.
pub fn Driver.last_good_test(self) -> Size { @audit.last_good_test }

// Whether a test vouches for the detector. No pack passes while this is false.
pub fn Driver.is_trusted(self) -> Bool { @audit.is_trusted }

// The direction on which the next pack will be judged, or none until learning has ended. It's
// measured from the in-phase axis toward the quadrature one, from 0 up to but not including 180.
pub fn Driver.direction_degrees(self) -> F64? {
  if @product.is_learned() { @product.direction?.degrees() } else { none }
}

// Says that the next three packs to enter the aperture carry the ferrous, non-ferrous and stainless
// pieces, in that order. Returns the number of the first. That's one too low if a pack is inside
// that only queued samples show, but the test still begins after that pack.
pub fn Driver.begin_test(edit self) -> Int fails Refusal uses Head {
  claim if succeeds {
    (old @audit).packs_under_way() is none
      and @audit.pieces_found() == 0
      and result > @packs_judged()
      and last Head.status() returned seen
      and @audit.packs_under_way() == TestPacks { first: result, begun_at: seen.clock }
      and result - 1 == max(old @counters.packs_in, packs_entered(seen.aperture))
  } else {
    identical(@audit, old @audit)
  }

  // The packs ahead of the test keep any pieces that a canceled one left in them.
  claim if succeeds {
    every pack: Int, sample: FirstSample? {
      @audit.promised_piece(pack, sample)
        == if pack < result {
          (old @audit).promised_piece(pack, sample)
        } else {
          @audit.piece_under_way(pack, sample)
        }
    }
  }

  claim every Head.status() returned seen {
    if (old @counters).are_ahead_of(seen) { fails and @counters.show_restart }
  }

  claim never uses Head.status except [Counters.read_status]
  claim before Counters.read_status(_, judged) { judged == (old self).packs_judged() }

  if not @product.is_learned() { fail :still_learning }
  if @audit.is_testing() { fail :test_under_way }
  first_pack = 1 + (@count_packs_in() else fail :head_restarted)
  @audit.begin_test(first_pack, @counters.clock)
  first_pack
}

// Says that no more of the test's pieces will be put through, so the packs that enter from now on
// are ordinary ones. Those that have entered are still judged as pieces, but the test can't
// succeed.
pub fn Driver.cancel_test(edit self) fails CancelRefusal uses Head {
  claim (fails :head_restarted) == not @is_running()
  claim (fails :no_test) == (@is_running() and (old @audit).packs_under_way() is none)
  claim if succeeds { @audit.packs_under_way() is none } else { identical(@audit, old @audit) }

  // No piece that has entered is taken for shrimp, and no later pack is taken for a piece.
  claim if succeeds {
    last Head.status() returned seen
      and @counters.packs_in == max(old @counters.packs_in, packs_entered(seen.aperture))
  }

  claim if succeeds {
    every pack: Int, sample: FirstSample? {
      if pack > @packs_judged() {
        @audit.promised_piece(pack, sample)
          == if pack <= @counters.packs_in {
            (old @audit).promised_piece(pack, sample)
          } else {
            none
          }
      }
    }
  }

  claim never uses Head.status except [Counters.read_status]
  claim before Counters.read_status(_, judged) { judged == (old self).packs_judged() }

  packs_in = @count_packs_in() else fail :head_restarted
  if not @audit.is_testing() { fail :no_test }
  @audit.cancel_test(@packs_judged(), packs_in)
}

// Asks the head how many packs have entered. If it has restarted, this closes the gate and returns
// none.
fn Driver.count_packs_in(edit self) -> Int? {
  if not @counters.show_restart { _ = @counters.read_status(@packs_judged()) }
  if @counters.show_restart {
    Head.close_gate()
    return none
  }

  @counters.packs_in
}

// Asks for a balance, which begins once the aperture is empty. Drift starts one without this, and
// so do three overloaded packs in a row.
pub fn Driver.rebalance(edit self) { @coils.request_balance() }

// Returns the next event, or none once the driver has caught up with the head. If the head
// restarts, this closes the gate and gives the verdicts and the hold that are owed, and then every
// call fails.
pub fn Driver.poll(edit self) -> Event? fails HeadRestarted uses Head {
  claim terminates

  // Verdicts come in order, with none skipped or repeated, and none is owed when polling stops.
  claim if succeeds and result is some(:verdict(pack, _)) {
    pack == (old self).packs_judged() + 1 and @packs_judged() == pack
  } else {
    @packs_judged() == (old self).packs_judged()
  }

  claim if succeeds and result is none {
    any Head.status() returned seen { seen.aperture.packs_out <= @packs_judged() }
  }

  claim if fails { @packs_judged() == @counters.packs_in }

  // Once a restart's verdicts and their events have been given, there's one hold if a test is still
  // in force and a pack has followed it. Otherwise the call fails.
  spec holds_for_restart = succeeds and result is some(:hold(_)) and not (old self).owes_event()

  claim (fails or holds_for_restart)
    == (not @is_running()
      and not (old self).owes_event()
      and (old self).packs_judged() == @counters.packs_in)
  claim if fails or holds_for_restart {
    holds_for_restart == ((old self).is_trusted() and @packs_judged() > (old self).last_good_test())
  }

  claim if holds_for_restart {
    succeeds
      and result is some(:hold(hold))
      and hold.first_pack == (old self).last_good_test() + 1
      and hold.last_pack == @packs_judged()
      and hold.reason is :restarted
      and not @is_trusted()
  }

  // After a restart, a pack's samples can't be told from another's, so none is judged on them.
  claim if succeeds
      and not @is_running()
      and not (old self).owes_event()
      and not holds_for_restart {
    result is some(:verdict(_, :unreadable(_) | :test_piece(_, :unreadable(_))))
  }

  // Until then, no pack is judged before the head has counted it out.
  claim if succeeds and @is_running() and result is some(:verdict(pack, _)) {
    (last Head.status() returned seen and seen.aperture.packs_out >= pack)
      or (@unread is some(next) and next.aperture.packs_out >= pack)
  }

  // The history gains just what the head returns, and each verdict is the right one for that.
  claim if @is_running() { @history().extends((old self).history(), bursts_read()) }
  claim if @is_running() {
    every Head.read_burst(buffer) returned answer {
      if answer is some(burst) {
        @history().has(burst, buffer) and @counters.have_counted(burst.aperture)
      }
    }
  }

  claim if succeeds and @is_running() and result is some(:verdict(_, verdict)) {
    last Head.status() returned seen
      and verdict == (old self).evidence(@history(), @counters.sightings, seen.clock).verdict()
  }

  // Only a verdict changes what's known of the product, and only as core/rules.stet allows.
  claim if succeeds and result is some(:verdict(_, verdict)) {
    rules.allow_change(old @product, @product, verdict, @owed)
  } else {
    identical(@product, old @product)
  }

  // A pack that was inside too long is unreadable, so it neither passes nor teaches anything.
  claim if succeeds
      and result is some(:verdict(pack, verdict))
      and @history().samples_of(pack) > @settings.max_samples {
    verdict is :unreadable(_) | :test_piece(_, :unreadable(_))
      and @product.has_limits_of(old @product)
      and @product.direction == old @product.direction
      and (@product.has_group_of(old @product) or @owed is [:hold(_)])
  }

  // No pack passes on a direction that's past the bound from the tested one.
  claim if succeeds and result is some(:verdict(_, :pass)) {
    (old @product).is_near_tested(@settings.learning.max_turn_degrees)
  }

  // The events that a verdict led to come straight after it, in order, and no other call owes any.
  claim if (old @owed).first() is some(event) {
    succeeds and result == event and @owed == (old @owed)[1..]
  } else {
    @owed.is_empty() or (succeeds and result is some(:verdict(_, _)))
  }

  claim if succeeds and result is some(:notice(:test_succeeded | :product_turned)) {
    result == (old @owed).first()
  }

  // Unless an event is owed, each call looks for a restart.
  claim if @is_running() and not (old self).owes_event() { Head.status returned _ }

  // Counters sees each status, and has passed each burst that adds to a reading or ends one.
  claim never uses Head.status except [Counters.read_status]
  claim before Counters.read_status(_, judged) { judged == (old self).packs_judged() }
  claim before Tracker.include(_, burst, _, _, _) { has_passed_check(burst) }
  claim before Driver.finish_pack(driver, _) {
    if driver.unread is some(next) { has_passed_check(next) }
  }

  // The coils are never rebalanced with a pack inside.
  claim before Head.write_trim(_, _) {
    last Head.status() returned seen and seen.is_gate_closed and not seen.aperture.is_occupied
  }

  claim before Head.write_trim(_, _) { Head.open_gate never called }

  // Nor are they before each pack that was ever seen inside has been counted out, and judged.
  claim before Head.write_trim(_, _) {
    judged = (old self).packs_judged()
    old @counters.packs_in == judged
      and (every Head.status() returned seen { packs_entered(seen.aperture) <= judged })
      and every Head.read_burst(_) returned answer {
        if answer is some(burst) { packs_entered(burst.aperture) <= judged }
      }
  }

  // Nor until each sample that could show a pack entering has been read. Those are the ones up to
  // the call's first status, if that had the gate closed, and otherwise up to the latest.
  claim before Head.read_burst(_) { Head.status called }
  claim before Head.write_trim(_, _) {
    Head.status.calls.first()?.result is some(first)
      and (has_read_up_to(first.clock, (old self).history()) or Head.read_burst returned none)
      and last Head.status() returned latest
      and (first.is_gate_closed or latest.clock <= first.clock)
  }

  // Nor once the head has restarted.
  claim before Head.write_trim(_, _) {
    not old @counters.show_restart
      and every Counters.read_status(checked, _) returned _ { not checked.show_restart }
  }

  // A balance doesn't end on samples from after a pack got in, even one that's out of sight.
  claim if succeeds and result is some(:notice(:balanced | :balance_failed)) {
    pack = @packs_judged() + 1
    @history().samples_of(pack) == 0
      and not @counters.sightings.have_inside(pack, before: @history().end())
  }

  // Only `listen` opens the gate, and it claims not to on an overloaded measurement.
  claim never uses Head.open_gate except [Coils.listen]

  // From a trim's write until the balance succeeds, the coils aren't used and the gate isn't
  // opened.
  claim if succeeds and Head.write_trim called { not @coils.are_usable() }
  claim if succeeds and result is some(:notice(:balanced)) {
    @coils.are_usable()
  } else {
    @coils.are_usable() <= (old @coils).are_usable() and Head.open_gate never called
  }

  // The event after a missed piece is a hold on every pack since the last successful test.
  claim if succeeds and result is some(:verdict(pack, :test_piece(_, :missed))) {
    not @is_trusted()
      and @owed is [:hold(hold)]
      and hold.first_pack == (old self).last_good_test() + 1
      and hold.last_pack == pack
  }

  // So is the event after the first ordinary pack that's past the deadline. Only those and a
  // restart give a hold, and nothing but a hold ends the trust in a test.
  spec misses_piece = succeeds and result is some(:verdict(_, :test_piece(_, :missed)))
  spec misses_deadline = succeeds
    and result is some(:verdict(pack, verdict))
    and verdict is not :test_piece(_, _)
    and (old self).is_trusted()
    and (old self).is_overdue(pack)

  claim (@owed is [:hold(_)]) == (misses_piece or misses_deadline)
  claim if @is_trusted() < (old self).is_trusted() { @owed is [:hold(_)] or holds_for_restart }

  // Just the three packs to enter after `begin_test` are judged as pieces, unless a cancel came
  // before they entered. The third of the test that's under way ends it.
  claim if succeeds and result is some(:verdict(pack, verdict)) {
    (old @audit).promised_piece(pack, @first_sample_since(old self))
      == if verdict is :test_piece(piece, _) { piece } else { none }
  }

  claim every pack: Int {
    if pack > @packs_judged() {
      @audit.promised_piece(pack, none)
          == (old @audit).promised_piece(pack, @first_sample_since(old self))
        and @audit.canceled.covering(pack)
          == (old @audit).canceled.covering(pack)?.after(@first_sample_since(old self))
    }
  }

  spec ends_test = succeeds
    and result is some(:verdict(pack, _))
    and (old @audit).piece_under_way(pack, none) == :stainless

  claim @audit.packs_under_way()
    == if ends_test {
      none
    } else {
      (old @audit).packs_under_way()?.after(@first_sample_since(old self))
    }

  // A test only succeeds as its third piece is found, and no other verdict counts as a piece found.
  // Nor does a canceled test's piece, since that test is no longer under way.
  spec finds_piece = succeeds
    and result is some(:verdict(pack, :test_piece(_, :found)))
    and (old @audit).piece_under_way(pack, none) is not none

  claim @audit.pieces_found() <= (old @audit).pieces_found() + Int(finds_piece)
  claim if @last_good_test() != (old self).last_good_test()
      or @is_trusted() > (old self).is_trusted() {
    finds_piece and (old @audit).pieces_found() == 2 and @last_good_test() == @packs_judged()
  }

  claim if @owed is [:notice(:test_succeeded)] {
    finds_piece
      and (old @audit).pieces_found() == 2
      and @is_trusted()
      and @last_good_test() == @packs_judged()
  }

  // A pack passes only under a test that's still in force, and never if it carries a piece.
  claim if succeeds and result is some(:verdict(pack, :pass)) {
    (old self).is_trusted()
      and (old @audit).promised_piece(pack, @first_sample_since(old self)) is none
      and not @is_overdue(pack)
  }

  // Nor does one pass within three packs after an unreadable test pack.
  claim if succeeds and result is some(:verdict(pack, :test_piece(_, :unreadable(_)))) {
    @audit.last_unreadable_piece == pack
  } else {
    @audit.last_unreadable_piece == old @audit.last_unreadable_piece
  }

  claim if succeeds and result is some(:verdict(pack, :pass)) {
    if old @audit.last_unreadable_piece is some(unreadable) { pack > unreadable + 3 }
  }

  // A pack that passes is in doubt until a later test succeeds or it's put on hold, and none is in
  // doubt when polling fails.
  claim if succeeds and result is some(:verdict(pack, :pass)) { @is_in_doubt(pack) }
  claim every pack: Int {
    if (old self).is_in_doubt(pack) and not @is_in_doubt(pack) {
      pack < @last_good_test()
        or (succeeds and result is some(:hold(hold)) and hold.first_pack <= pack <= hold.last_pack)
    }
  }

  claim if fails {
    every pack: Int { not @is_in_doubt(pack) }
  }

  if not @owed.is_empty() { return @owed.remove(0) }
  if @counters.show_restart { return @wind_down() }

  // This is read before the queue, so that an empty queue means no older sample is still to come.
  status = @counters.read_status(@packs_judged())
  if @counters.show_restart { return @wind_down() }

  // On a slow bus the queue is never empty, so newer samples are left for the next call.
  while @tracker.next_sample < status.clock and @next_burst() is some(burst) {
    decreases status.clock - @tracker.next_sample
    invariant @packs_judged() == (old self).packs_judged()
    invariant @coils.are_usable() == (old @coils).are_usable()
    invariant @unread is none or @tracker.next_sample < status.clock
    invariant @is_running() and @counters.have_reached(status)
    invariant @history().extends((old self).history(), bursts_read())
    invariant has_read_up_to(@history().end(), (old self).history())
    invariant every Head.read_burst(buffer) returned answer {
      if answer is some(earlier) {
        @history().has(earlier, buffer) and @counters.have_counted(earlier.aperture)
      }
    }

    @counters.check_burst(burst, @tracker.next_sample, @packs_judged())
    if @counters.show_restart { return @wind_down() }
    if burst.aperture.packs_out > @packs_judged() {
      @unread = burst
      return @finish_pack(left_by: burst.start)
    }

    @tracker.include(burst, @buffer, @product.direction, @product.is_followed())
    if @has_pack_inside() { continue }
    match @coils.listen(burst, @buffer) {
      some(:balanced) => return :notice(:balanced)
      some(:failed) => return :notice(:balance_failed)
      none => {}
    }
  }

  prove @history().extends((old self).history(), bursts_read())
  @counters.mark_drained(status)

  // A pack that left while samples were being lost needs its verdict too.
  if status.aperture.packs_out > @packs_judged() { return @finish_pack(left_by: status.clock) }
  prove @counters.packs_in >= old @counters.packs_in >= @packs_judged()
  prove every Head.read_burst(_) returned answer {
    if answer is some(burst) { @counters.have_counted(burst.aperture) }
  }

  @coils.adjust(edit @counters, @packs_judged(), drained: status)
  prove if Head.write_trim called { not @coils.are_usable() }  // Only `adjust` writes trims.
  prove @counters.have_reached(status)
  prove every Head.status() returned seen { @counters.have_heeded(seen) }
  if @counters.show_restart { return @wind_down() }
  if @coils.mark_if_slow(status.clock) { :notice(:balance_slow) } else { none }
}

fn Driver.next_burst(edit self) -> Burst? { @unread.take() else Head.read_burst(edit @buffer) }

// Whether the next pack had entered by the latest sample read, even if the eyes don't see it now.
fn Driver.has_pack_inside(self) -> Bool {
  @tracker.reading.samples > 0
    or @counters.sightings.show_inside(@packs_judged() + 1, before: @tracker.next_sample)
}
