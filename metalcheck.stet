// A metal detector driver for packs of frozen shrimp.
//
// Provide the port in head.stet, start a Driver, and call `poll` until it returns none, often
// enough that the head's queue doesn't fill. No call waits.
//
// The claims on the public calls are promises to the caller. A `prove` or an `invariant` only helps
// the prover.

pub module

part driver/judging, driver/promises, driver/terms, driver/proof_steps

import ./head { Buffer, Burst, Head }
import ./core/audit { Audit }
import ./core/coils { Coils }
import ./core/counters { Counters }
import ./core/events
import ./core/eyes { packs_entered, read_newest_pack }
import ./core/history { History }
import ./core/pieces { FirstSample, TestPacks }
import ./core/product { Product }
import ./core/rules { Evidence }
import ./core/sightings { Sightings }
import ./core/signal
import ./core/tracker { Reading, Tracker }

pub type Event = events.Event
pub type Verdict = events.Verdict
pub type Flaw = events.Flaw
pub type Piece = events.Piece
pub type Finding = events.Finding
pub type Hold = events.Hold
pub type HoldReason = events.HoldReason
pub type Notice = events.Notice
pub type Learning = product.Learning
pub type MaxTurn = signal.MaxTurn
pub type Schedule = audit.Schedule

pub data Settings {
  // The fewest samples that a whole pack gives, at the belt's speed.
  min_samples: Size,

  // The most that it gives. A pack with more is taken to have stopped in the aperture.
  max_samples: Size = 10_000,
  learning: Learning = Learning {},
  schedule: Schedule = Schedule {},
}

pub type Refusal = still_learning | test_under_way | head_restarted

Refusal is Shown {
  fn text(self) -> Text {
    match self {
      :still_learning => "the product hasn't been learned yet"
      :test_under_way => "a test is under way"
      :head_restarted => HeadRestarted {}.text()
    }
  }
}

pub type CancelRefusal = no_test | head_restarted

CancelRefusal is Shown {
  fn text(self) -> Text {
    match self {
      :no_test => "there's no test to cancel"
      :head_restarted => HeadRestarted {}.text()
    }
  }
}

// The head's counters went backward, or its pack count rose impossibly fast. So its pack numbers no
// longer mean what they did.
pub data HeadRestarted {}

HeadRestarted is Shown {
  fn text(self) -> Text { "the detector head restarted, and needs a new driver" }
}

// It's unique because a copy would give the same pack a second verdict.
pub unique type Driver {
  settings: Settings,
  coils: Coils = Coils.new(),
  tracker: Tracker,
  product: Product,
  audit: Audit,
  counters: Counters,
  buffer: Buffer = Buffer {},
  unread: Burst? = none,   // It's in the buffer, waiting for the verdicts on earlier packs.
  owed: List<Event> = [],  // What the latest verdict led to. `poll` gives these first, in order.
}
  // The first claims say how the fields fit together, which the proofs rely on.
  claim @owed is []
    | [:hold(_)]
    | [:notice(:learned | :test_due | :test_succeeded | :test_spoiled | :product_turned)]
    | [:notice(:test_due), :notice(:product_turned)]

  claim @tracker.next_sample <= @counters.clock and @tracker.packs_finished <= @counters.packs_in
  claim @counters.show_restart or @tracker.packs_finished <= @counters.packs_out
  claim @unread is none or @tracker.next_sample < @counters.clock
  claim @tracker.is_measured_along(@product.direction)
  claim @audit.last_good_test <= @tracker.packs_finished

  // Tests only begin once there are limits to test, and one that's in force has set the tested
  // direction. A pack that's yet to enter carries no piece of a canceled test.
  claim @product.is_learned() or not (@audit.is_trusted or @audit.is_testing())
  claim not @audit.is_trusted or @product.tested_direction is not none
  claim @audit.canceled.cover_none_after(@counters.packs_in)

  // The rest are promises to the caller. The schedule and the bound on a turn are the caller's.
  claim @audit.schedule == @settings.schedule
  claim @product.learning == @settings.learning
  claim every pub method { @settings == old @settings }

  // Whatever its reason, a hold leaves out no pack that's been judged since the last good test.
  claim if @owed is [:hold(hold)] {
    hold.first_pack == @audit.last_good_test + 1
      and hold.last_pack == @tracker.packs_finished
      and not @audit.is_trusted
  }

  // No call forgets a counter or a restart, and a restart closes the gate for good.
  claim every pub method {
    @counters.follow(old @counters)
      and (@counters.show_restart == old @counters.show_restart or Head.close_gate called)
      and (not @counters.show_restart or Head.open_gate never called)
  }

  // What a head says after it has restarted can't add to the packs that are owed a verdict.
  claim every pub method {
    not old @counters.show_restart or identical(@counters, old @counters)
  }

  // Each status counts, whatever it was read for.
  claim every pub method {
    every Head.status() returned seen {
      @counters.have_heeded(seen)
        and (@counters.show_restart or not (old @counters).are_ahead_of(seen))
    }
  }

  // No other call can undo what `poll` promises, such as by dropping a hold.
  claim every pub method except [poll] {
    @owed == old @owed
      and identical(@tracker, old @tracker)
      and identical(@product, old @product)
      and @history() == (old self).history()
      and @audit.last_good_test == old @audit.last_good_test
      and @audit.is_trusted == old @audit.is_trusted
      and @audit.last_unreadable_piece == old @audit.last_unreadable_piece
      and @coils.are_usable() == (old @coils).are_usable()
      and Head.write_trim never called
      and Head.open_gate never called
  }

  claim every pub method except [poll, begin_test, cancel_test] { identical(@audit, old @audit) }

// Takes over the head. Its gate is closed until polling has balanced the coils, and then the first
// packs have to be clean ones, since they're learned from.
pub fn Driver.start(settings: Settings) -> Driver uses Head {
  claim not result.is_trusted() and result.settings == settings
  claim identical(result.product, Product.new(settings.learning))
  claim last Head.clear_queue() returned seen
    and result.counters.have_reached(seen)
    and result.history() == History { start: seen }
    and result.packs_judged() == seen.aperture.packs_out
    and result.last_good_test() == seen.aperture.packs_out

  claim Head.write_trim never called and Head.open_gate never called
  claim Head.close_gate called and not result.coils.are_usable()

  Head.close_gate()

  // The old samples are discarded, but they may be all that shows a pack that's still inside. The
  // first balance has to wait for it, even if the eyes don't see it now.
  newest_pack = read_newest_pack()
  status = Head.clear_queue()
  has_hidden_pack = newest_pack == status.aperture.packs_out + 1
  Driver {
    settings,
    tracker: Tracker.new(status),
    product: Product.new(settings.learning),
    audit: Audit.new(settings.schedule, status.aperture.packs_out),
    counters: Counters.new(status, has_hidden_pack),
  }
}

// The number of the latest pack to get a verdict, or to leave before the driver started.
pub fn Driver.packs_judged(self) -> Size { @tracker.packs_finished }

// The last pack of the last successful test, or the last to leave before the driver started. Any
// later pack may yet be put on hold.
pub fn Driver.last_good_test(self) -> Size { @audit.last_good_test }

// Whether a test vouches for the detector. No pack passes while this is false.
pub fn Driver.is_trusted(self) -> Bool { @audit.is_trusted }

// The direction on which the next pack will be judged, or none until learning has ended. It's
// measured from the in-phase axis toward the quadrature one, from 0 up to but not including 180.
pub fn Driver.direction_degrees(self) -> F64? {
  if @product.is_learned() { @product.direction?.degrees() } else { none }
}

// Says that the next three packs to enter the aperture carry the ferrous, non-ferrous and stainless
// pieces, in that order. Returns the number of the first. That's one too low if a pack is inside
// that only queued samples show, but the test still begins after that pack.
pub fn Driver.begin_test(edit self) -> Int fails Refusal uses Head {
  claim if succeeds {
    (old @audit).packs_under_way() is none
      and @audit.pieces_found() == 0
      and result > @packs_judged()
      and last Head.status() returned seen
      and @audit.packs_under_way() == TestPacks { first: result, begun_at: seen.clock }
      and result - 1 == max(old @counters.packs_in, packs_entered(seen.aperture))
  } else {
    identical(@audit, old @audit)
  }

  // The packs ahead of the test keep any pieces that a canceled one left in them.
  claim if succeeds {
    every pack: Int, sample: FirstSample? {
      @audit.promised_piece(pack, sample)
        == if pack < result {
          (old @audit).promised_piece(pack, sample)
        } else {
          @audit.piece_under_way(pack, sample)
        }
    }
  }

  claim every Head.status() returned seen {
    if (old @counters).are_ahead_of(seen) { fails and @counters.show_restart }
  }

  claim never uses Head.status except [Counters.read_status]
  claim before Counters.read_status(_, judged) { judged == (old self).packs_judged() }

  if not @product.is_learned() { fail :still_learning }
  if @audit.is_testing() { fail :test_under_way }
  first_pack = 1 + (@count_packs_in() else fail :head_restarted)
  @audit.begin_test(first_pack, @counters.clock)
  first_pack
}

// Says that no more of the test's pieces will be put through, so the packs that enter from now on
// are ordinary ones. Those that have entered are still judged as pieces, but the test can't
// succeed.
pub fn Driver.cancel_test(edit self) fails CancelRefusal uses Head {
  claim (fails :head_restarted) == not @is_running()
  claim (fails :no_test) == (@is_running() and (old @audit).packs_under_way() is none)
  claim if succeeds { @audit.packs_under_way() is none } else { identical(@audit, old @audit) }

  // No piece that has entered is taken for shrimp, and no later pack is taken for a piece.
  claim if succeeds {
    last Head.status() returned seen
      and @counters.packs_in == max(old @counters.packs_in, packs_entered(seen.aperture))
  }

  claim if succeeds {
    every pack: Int, sample: FirstSample? {
      if pack > @packs_judged() {
        @audit.promised_piece(pack, sample)
          == if pack <= @counters.packs_in {
            (old @audit).promised_piece(pack, sample)
          } else {
            none
          }
      }
    }
  }

  claim never uses Head.status except [Counters.read_status]
  claim before Counters.read_status(_, judged) { judged == (old self).packs_judged() }

  packs_in = @count_packs_in() else fail :head_restarted
  if not @audit.is_testing() { fail :no_test }
  @audit.cancel_test(@packs_judged(), packs_in)
}

// Asks the head how many packs have entered. If it has restarted, this closes the gate and returns
// none.
fn Driver.count_packs_in(edit self) -> Int? {
  if not @counters.show_restart { _ = @counters.read_status(@packs_judged()) }
  if @counters.show_restart {
    Head.close_gate()
    return none
  }

  @counters.packs_in
}

// Asks for a balance, which begins once the aperture is empty. Drift starts one without this, and
// so do three overloaded packs in a row.
pub fn Driver.rebalance(edit self) { @coils.request_balance() }

// Returns the next event, or none once the driver has caught up with the head. If the head
// restarts, this closes the gate and gives the verdicts and the hold that are owed, and then every
// call fails.
pub fn Driver.poll(edit self) -> Event? fails HeadRestarted uses Head {
  // These are the promises to the caller. driver/promises.stet says what each one means.
  spec call = Poll {
    earlier: old self,
    event: if succeeds { result } else { none },
    has_failed: fails,
  }

  claim terminates

  // Verdicts.
  claim @keeps_pack_order(call)
  claim @leaves_no_pack_unjudged(call)
  claim @waits_for_pack_to_leave(call)
  claim @records_each_burst(call)
  claim @gives_right_verdict(call)
  claim @rejects_long_pack(call)
  claim @gives_owed_events_first(call)

  // Tests.
  claim @judges_just_test_packs_as_pieces(call)
  claim @trusts_only_whole_test(call)
  claim @passes_only_under_test(call)
  claim @passes_no_late_piece(call)

  // Holds.
  claim @holds_for_missed_piece_or_deadline(call)
  claim @holds_for_restart_before_failing(call)
  claim @leaves_no_pass_in_doubt(call)

  // Following.
  claim @changes_product_only_by_rules(call)
  claim @passes_only_near_tested_direction(call)

  // Balancing. Only `listen` opens the gate, and it claims not to on an overloaded measurement.
  claim before Head.write_trim(_, _) { is_empty_behind_closed_gate() }
  claim before Head.write_trim(_, _) { has_judged_each_pack_seen(old self) }
  claim before Head.write_trim(_, _) { has_read_up_to_gate_closing(old self) }
  claim before Head.write_trim(_, _) { has_seen_no_restart(old self) }
  claim before Head.read_burst(_) { Head.status called }
  claim @ends_no_balance_on_a_pack(call)
  claim @uses_only_balanced_coils(call)
  claim never uses Head.open_gate except [Coils.listen]

  // Restarts. Counters sees each status, and has passed each burst that adds to a reading or ends
  // one.
  claim @looks_for_restart(call)
  claim @rejects_packs_after_restart(call)
  claim never uses Head.status except [Counters.read_status]
  claim before Counters.read_status(_, judged) { judged == (old self).packs_judged() }
  claim before Tracker.include(_, burst, _, _, _) { has_passed_check(burst) }
  claim before Driver.finish_pack(driver, _) {
    if driver.unread is some(next) { has_passed_check(next) }
  }

  if not @owed.is_empty() { return @owed.remove(0) }
  if @counters.show_restart { return @wind_down() }

  // This is read before the queue, so that an empty queue means no older sample is still to come.
  status = @counters.read_status(@packs_judged())
  if @counters.show_restart { return @wind_down() }

  // On a slow bus the queue is never empty, so newer samples are left for the next call.
  while @tracker.next_sample < status.clock and @next_burst() is some(burst) {
    decreases status.clock - @tracker.next_sample
    invariant @packs_judged() == (old self).packs_judged()
    invariant @coils.are_usable() == (old @coils).are_usable()
    invariant @unread is none or @tracker.next_sample < status.clock
    invariant @is_running() and @counters.have_reached(status)
    invariant @packs_judged() <= @counters.packs_out
    invariant @history().extends((old self).history(), bursts_read())
    invariant has_read_up_to(@history().end(), (old self).history())
    invariant every Head.read_burst(buffer) returned answer {
      if answer is some(earlier) {
        @history().has(earlier, buffer) and @counters.have_counted(earlier.aperture)
      }
    }

    @counters.check_burst(burst, @tracker.next_sample, @packs_judged())
    if @counters.show_restart { return @wind_down() }
    if burst.aperture.packs_out > @packs_judged() {
      @unread = burst
      return @finish_pack(left_by: burst.start)
    }

    @tracker.include(burst, @buffer, @product.direction, @product.is_followed())
    if @has_pack_inside() { continue }
    match @coils.listen(burst, @buffer) {
      some(:balanced) => return :notice(:balanced)
      some(:failed) => return :notice(:balance_failed)
      none => {}
    }
  }

  // The loop may have ended on a read of an empty queue, which adds nothing to the history.
  prove @history().extends((old self).history(), bursts_read())
  @counters.mark_drained(status)

  // A pack that left while samples were being lost needs its verdict too.
  if status.aperture.packs_out > @packs_judged() { return @finish_pack(left_by: status.clock) }

  // `adjust` goes by the counters alone. The promises on trims need them to have counted each pack
  // that an earlier call or one of this call's bursts showed.
  prove @counters.packs_in >= old @counters.packs_in >= @packs_judged()
  prove every Head.read_burst(_) returned answer {
    if answer is some(burst) { @counters.have_counted(burst.aperture) }
  }

  @coils.adjust(edit @counters, @packs_judged(), drained: status)
  prove if Head.write_trim called { not @coils.are_usable() }  // Only `adjust` writes trims.

  // It may also have read more statuses. Driver's claims need the counters to have heeded those,
  // and to have kept what the first one and the verdicts showed.
  prove @counters.have_reached(status)
  prove every Head.status() returned seen { @counters.have_heeded(seen) }
  prove @packs_judged() <= @counters.packs_out
  if @counters.show_restart { return @wind_down() }
  if @coils.mark_if_slow(status.clock) { :notice(:balance_slow) } else { none }
}

fn Driver.next_burst(edit self) -> Burst? { @unread.take() else Head.read_burst(edit @buffer) }

// Whether the next pack had entered by the latest sample read, even if the eyes don't see it now.
fn Driver.has_pack_inside(self) -> Bool {
  @tracker.reading.samples > 0
    or @counters.sightings.show_inside(@packs_judged() + 1, before: @tracker.next_sample)
}
