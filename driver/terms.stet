// The terms in which claims describe a driver. None of this is stored or run.

part of metalcheck

spec fn Driver.is_running(self) -> Bool { not @counters.show_restart }

spec fn Driver.owes_event(self) -> Bool { not @owed.is_empty() }

spec fn Driver.is_overdue(self, pack: Int) -> Bool {
  pack - @last_good_test() > @settings.schedule.packs_between_tests + @settings.schedule.grace_packs
}

// Whether the pack has been judged, but no later test has succeeded, and its hold is yet to come.
spec fn Driver.is_in_doubt(self, pack: Int) -> Bool {
  @last_good_test() < pack <= @packs_judged() and (@is_trusted() or @owed is [:hold(_)])
}

// All that the head has delivered since the driver started.
spec fn Driver.history(self) -> History {
  if @unread is some(burst) {
    @tracker.history.with_burst(burst, @buffer)
  } else {
    @tracker.history
  }
}

spec fn first_sample_of(pack: Int, history: History) -> FirstSample? {
  if history.samples_of(pack) > 0 {
    FirstSample { pack, clock: history.start_of(pack) }
  } else {
    none
  }
}

// What's known of the next pack, if this is all that the head had delivered by the time `clock`.
spec fn Driver.evidence(self, history: History, sightings: Sightings, clock: Int) -> Evidence {
  pack = @packs_judged() + 1
  Evidence {
    pack,
    history,
    sightings,
    status_shows_loss: history.ends_inside(pack) and history.end() != clock,
    min_samples: @settings.min_samples,
    max_samples: @settings.max_samples,
    are_coils_usable: @coils.are_usable(),
    product: @product,
    piece: @audit.promised_piece(pack, first_sample_of(pack, history)),
    is_test_in_force: @is_trusted() and not @is_overdue(pack),
    last_unreadable_piece: @audit.last_unreadable_piece,
  }
}

// Whether the bursts of the earlier calls or of this one reach this far.
spec fn has_read_up_to(clock: Int, earlier: History) -> Bool {
  earlier.end() >= clock
    or any Head.read_burst(_) returned answer {
      answer is some(burst) and burst.start + burst.size >= clock
    }
}

spec fn bursts_read() -> [Burst] {
  Head.read_burst.calls.filter_map(call => call.result else none)
}
