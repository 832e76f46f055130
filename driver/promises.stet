// What `poll` promises its caller, whatever the head returns. None of this is stored or run.
//
// Each promise is about one call. A rule that spans several calls also says what each call keeps
// for the next.

part of metalcheck

// One call of `poll`. `earlier` is the driver as the call found it, and in each promise below,
// `self` is the driver as the call left it. A call that fails has no event.
spec data Poll { earlier: Driver, event: Event?, has_failed: Bool }

// Verdicts.

// Verdicts come in order, with none skipped or repeated.
spec fn Driver.keeps_pack_order(self, call: Poll) -> Bool {
  if call.event is some(:verdict(pack, _)) {
    pack == call.earlier.packs_judged() + 1 and @packs_judged() == pack
  } else {
    @packs_judged() == call.earlier.packs_judged()
  }
}

// No verdict is owed when a call returns none, or when it fails.
spec fn Driver.leaves_no_pack_unjudged(self, call: Poll) -> Bool {
  if call.has_failed {
    @packs_judged() == @counters.packs_in
  } else {
    call.event is not none
      or any Head.status() returned seen { seen.aperture.packs_out <= @packs_judged() }
  }
}

// Until the head restarts, no pack is judged before the head has counted it out.
spec fn Driver.waits_for_pack_to_leave(self, call: Poll) -> Bool {
  if @is_running() and call.event is some(:verdict(pack, _)) {
    (last Head.status() returned seen and seen.aperture.packs_out >= pack)
      or (@unread is some(next) and next.aperture.packs_out >= pack)
  }
}

// The history gains just what the head returns.
spec fn Driver.records_each_burst(self, call: Poll) -> Bool {
  if @is_running() {
    @history().extends(call.earlier.history(), bursts_read())
      and every Head.read_burst(buffer) returned answer {
        if answer is some(burst) {
          @history().has(burst, buffer) and @counters.have_counted(burst.aperture)
        }
      }
  }
}

// Each verdict is the one that core/rules.stet gives for that history.
spec fn Driver.gives_right_verdict(self, call: Poll) -> Bool {
  if @is_running() and call.event is some(:verdict(_, verdict)) {
    last Head.status() returned seen
      and verdict == call.earlier.evidence(@history(), @counters.sightings, seen.clock).verdict()
  }
}

// A pack that was inside too long is unreadable, so it neither passes nor teaches anything.
spec fn Driver.rejects_long_pack(self, call: Poll) -> Bool {
  if call.event is some(:verdict(pack, verdict))
      and @history().samples_of(pack) > @settings.max_samples {
    verdict is :unreadable(_) | :test_piece(_, :unreadable(_))
      and @product.has_limits_of(call.earlier.product)
      and @product.direction == call.earlier.product.direction
      and (@product.has_group_of(call.earlier.product) or @owed is [:hold(_)])
  }
}

// The events that a verdict led to come straight after it, in order. Only a verdict leads to any,
// and `test_succeeded` and `product_turned` come in no other way.
spec fn Driver.gives_owed_events_first(self, call: Poll) -> Bool {
  if call.earlier.owed.first() is some(event) {
    call.event == event and @owed == call.earlier.owed[1..]
  } else {
    (@owed.is_empty() or call.event is some(:verdict(_, _)))
      and call.event is not some(:notice(:test_succeeded | :product_turned))
  }
}

// Tests.

// The first sample of the pack that the call judged, if there is one.
spec fn Driver.first_sample_judged(self, call: Poll) -> FirstSample? {
  if @packs_judged() == call.earlier.packs_judged() { return none }
  first_sample_of(@packs_judged(), @tracker.history)
}

// Just the three packs to enter after `begin_test` are judged as pieces, unless a cancel came
// before they entered. The third of the test that's under way ends it.
spec fn Driver.judges_just_test_packs_as_pieces(self, call: Poll) -> Bool {
  (was, now, sample) = (call.earlier.audit, @audit, @first_sample_judged(call))
  ends_test =
    call.event is some(:verdict(judged, _)) and was.piece_under_way(judged, none) == :stainless
  (if call.event is some(:verdict(pack, verdict)) {
    was.promised_piece(pack, sample) == if verdict is :test_piece(piece, _) { piece } else { none }
  })
    and now.packs_under_way()
      == (if ends_test { none } else { was.packs_under_way()?.after(sample) })
    and every pack: Int {
      if pack > @packs_judged() {
        now.promised_piece(pack, none) == was.promised_piece(pack, sample)
          and now.canceled.covering(pack) == was.canceled.covering(pack)?.after(sample)
      }
    }
}

// A test only succeeds as its third piece is found, and no other verdict counts as a piece found.
// Nor does a canceled test's piece, since that test is no longer under way.
spec fn Driver.trusts_only_whole_test(self, call: Poll) -> Bool {
  finds_piece = call.event is some(:verdict(pack, :test_piece(_, :found)))
    and call.earlier.audit.piece_under_way(pack, none) is not none
  completes_test =
    finds_piece and call.earlier.audit.pieces_found() == 2 and @last_good_test() == @packs_judged()
  gains_trust =
    @last_good_test() != call.earlier.last_good_test() or @is_trusted() > call.earlier.is_trusted()

  @audit.pieces_found() <= call.earlier.audit.pieces_found() + Int(finds_piece)
    and (if gains_trust { completes_test })
    and if @owed is [:notice(:test_succeeded)] { completes_test and @is_trusted() }
}

// A pack passes only under a test that's still in force, and never if it carries a piece.
spec fn Driver.passes_only_under_test(self, call: Poll) -> Bool {
  if call.event is some(:verdict(pack, :pass)) {
    call.earlier.is_trusted()
      and call.earlier.audit.promised_piece(pack, @first_sample_judged(call)) is none
      and not @is_overdue(pack)
  }
}

// No pack passes within three packs after an unreadable test pack.
spec fn Driver.passes_no_late_piece(self, call: Poll) -> Bool {
  (was, now) = (call.earlier.audit.last_unreadable_piece, @audit.last_unreadable_piece)
  match call.event {
    some(:verdict(pack, :test_piece(_, :unreadable(_)))) => now == pack
    some(:verdict(pack, :pass)) => now == was
      and if was is some(unreadable) { pack > unreadable + 3 }
    else => now == was
  }
}

// Holds. A claim on Driver adds that a hold that's owed covers each pack since the last good test.

// A restart's hold is the only one that no verdict led to.
spec fn Poll.gives_restart_hold(self) -> Bool {
  @event is some(:hold(_)) and not @earlier.owes_event()
}

// The event after a missed piece is a hold on every pack since the last successful test. So is the
// event after the first ordinary pack that's past the deadline. Only those and a restart give a
// hold, and nothing but a hold ends the trust in a test.
spec fn Driver.holds_for_missed_piece_or_deadline(self, call: Poll) -> Bool {
  owes_hold = @owed is [:hold(_)]
  misses_piece = call.event is some(:verdict(_, :test_piece(_, :missed)))
  misses_deadline = call.event is some(:verdict(judged, verdict))
    and verdict is not :test_piece(_, _)
    and call.earlier.is_trusted()
    and call.earlier.is_overdue(judged)

  owes_hold == (misses_piece or misses_deadline)
    and (if @is_trusted() < call.earlier.is_trusted() { owes_hold or call.gives_restart_hold() })
    and if call.event is some(:verdict(pack, :test_piece(_, :missed))) {
      not @is_trusted()
        and @owed is [:hold(hold)]
        and hold.first_pack == call.earlier.last_good_test() + 1
        and hold.last_pack == pack
    }
}

// Once a restart's verdicts and their events have been given, there's one hold if a test is still
// in force and a pack has followed it. Otherwise the call fails, and it fails at no other time.
spec fn Driver.holds_for_restart_before_failing(self, call: Poll) -> Bool {
  is_wound_down = not @is_running()
    and not call.earlier.owes_event()
    and call.earlier.packs_judged() == @counters.packs_in
  needs_hold = call.earlier.is_trusted() and @packs_judged() > call.earlier.last_good_test()

  call.has_failed == (is_wound_down and not needs_hold)
    and call.gives_restart_hold() == (is_wound_down and needs_hold)
    and if call.gives_restart_hold() {
      call.event is some(:hold(hold))
        and hold.first_pack == call.earlier.last_good_test() + 1
        and hold.last_pack == @packs_judged()
        and hold.reason is :restarted
        and not @is_trusted()
    }
}

// A pack that passes is in doubt until a later test succeeds or it's put on hold, and none is in
// doubt when polling fails.
spec fn Driver.leaves_no_pass_in_doubt(self, call: Poll) -> Bool {
  (if call.event is some(:verdict(passed, :pass)) { @is_in_doubt(passed) })
    and (every pack: Int {
      if call.earlier.is_in_doubt(pack) and not @is_in_doubt(pack) {
        pack < @last_good_test()
          or (call.event is some(:hold(hold)) and hold.first_pack <= pack <= hold.last_pack)
      }
    })
    and if call.has_failed {
      every pack: Int { not @is_in_doubt(pack) }
    }
}

// Following.

// Only a verdict changes what's known of the product, and only as core/rules.stet allows.
spec fn Driver.changes_product_only_by_rules(self, call: Poll) -> Bool {
  if call.event is some(:verdict(_, verdict)) {
    rules.allow_change(call.earlier.product, @product, verdict, @owed)
  } else {
    identical(@product, call.earlier.product)
  }
}

// No pack passes on a direction that's past the bound from the tested one.
spec fn Driver.passes_only_near_tested_direction(self, call: Poll) -> Bool {
  if call.event is some(:verdict(_, :pass)) {
    call.earlier.product.is_near_tested(@settings.learning.max_turn_degrees)
  }
}

// Balancing. The first four hold before each write of a trim, so that the coils are never
// rebalanced with a pack inside. `earlier` is the driver as it was when the call began.

spec fn is_empty_behind_closed_gate() -> Bool {
  Head.open_gate never called
    and last Head.status() returned seen
    and seen.is_gate_closed
    and not seen.aperture.is_occupied
}

// Each pack that was ever seen inside has been counted out, and judged.
spec fn has_judged_each_pack_seen(earlier: Driver) -> Bool {
  judged = earlier.packs_judged()
  earlier.counters.packs_in == judged
    and (every Head.status() returned seen { packs_entered(seen.aperture) <= judged })
    and every Head.read_burst(_) returned answer {
      if answer is some(burst) { packs_entered(burst.aperture) <= judged }
    }
}

// Each sample that could show a pack entering has been read. Those are the ones up to the call's
// first status, if that had the gate closed, and otherwise up to the latest. An empty queue only
// shows that because `poll` also claims to read a status before any burst.
spec fn has_read_up_to_gate_closing(earlier: Driver) -> Bool {
  Head.status.calls.first()?.result is some(first)
    and (has_read_up_to(first.clock, earlier.history()) or Head.read_burst returned none)
    and last Head.status() returned latest
    and (first.is_gate_closed or latest.clock <= first.clock)
}

spec fn has_seen_no_restart(earlier: Driver) -> Bool {
  earlier.is_running()
    and every Counters.read_status(checked, _) returned _ { not checked.show_restart }
}

// A balance doesn't end on samples from after a pack got in, even one that's out of sight.
spec fn Driver.ends_no_balance_on_a_pack(self, call: Poll) -> Bool {
  if call.event is some(:notice(:balanced | :balance_failed)) {
    pack = @packs_judged() + 1
    @history().samples_of(pack) == 0
      and not @counters.sightings.have_inside(pack, before: @history().end())
  }
}

// From a trim's write until the balance succeeds, the coils aren't used and the gate isn't opened.
spec fn Driver.uses_only_balanced_coils(self, call: Poll) -> Bool {
  (if not call.has_failed and Head.write_trim called { not @coils.are_usable() })
    and if call.event is some(:notice(:balanced)) {
      @coils.are_usable()
    } else {
      @coils.are_usable() <= call.earlier.coils.are_usable() and Head.open_gate never called
    }
}

// Restarts.

// Unless an event is owed, each call looks for a restart.
spec fn Driver.looks_for_restart(self, call: Poll) -> Bool {
  if @is_running() and not call.earlier.owes_event() { Head.status returned _ }
}

// After a restart, a pack's samples can't be told from another's, so none is judged on them.
spec fn Driver.rejects_packs_after_restart(self, call: Poll) -> Bool {
  if not (@is_running()
      or call.earlier.owes_event()
      or call.has_failed
      or call.gives_restart_hold()) {
    call.event is some(:verdict(_, :unreadable(_) | :test_piece(_, :unreadable(_))))
  }
}

// Whether this is the latest burst that Counters has checked, and it showed no restart.
spec fn has_passed_check(burst: Burst) -> Bool {
  last Counters.check_burst(checked, burst, _, _) returned _ and not checked.show_restart
}
