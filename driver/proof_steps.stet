// What `poll`'s proof needs to know of the functions in judging.stet. Nothing here is a promise to
// the caller.
//
// It repeats parts of promises.stet for a single verdict. Without that, the prover has to look
// inside those functions at each place where `poll` calls them, and doesn't finish.

part of metalcheck

// What `wind_down` and `finish_pack` both claim of a verdict that they give.
spec fn Driver.has_given(self, event: Event, earlier: Driver) -> Bool {
  :verdict(pack, verdict) = event else return false
  pack == earlier.packs_judged() + 1
    and @packs_judged() == pack
    and @has_tracked_pieces(pack, verdict, earlier)
    and @has_tracked_trust(pack, verdict, earlier)
    and @audit.last_unreadable_piece
      == (if verdict is :test_piece(_, :unreadable(_)) {
        pack
      } else {
        earlier.audit.last_unreadable_piece
      })
    and not (verdict is :pass and earlier.audit.may_have_late_piece_in(pack))
    and rules.allow_change(earlier.product, @product, verdict, @owed)
}

spec fn Driver.has_tracked_pieces(self, pack: Int, verdict: Verdict, earlier: Driver) -> Bool {
  sample = first_sample_of(pack, @tracker.history)
  ends_test = earlier.audit.piece_under_way(pack, none) == :stainless
  earlier.audit.promised_piece(pack, sample)
      == (if verdict is :test_piece(piece, _) { piece } else { none })
    and @audit.packs_under_way()
      == (if ends_test { none } else { earlier.audit.packs_under_way()?.after(sample) })
    and every later: Int {
      if later > pack {
        @audit.promised_piece(later, none) == earlier.audit.promised_piece(later, sample)
          and @audit.canceled.covering(later)
            == earlier.audit.canceled.covering(later)?.after(sample)
      }
    }
}

spec fn Driver.has_tracked_trust(self, pack: Int, verdict: Verdict, earlier: Driver) -> Bool {
  finds_piece =
    verdict is :test_piece(_, :found) and earlier.audit.piece_under_way(pack, none) is not none
  is_late = verdict is not :test_piece(_, _) and earlier.is_trusted() and earlier.is_overdue(pack)
  holds = is_late or verdict is :test_piece(_, :missed)
  (@owed is [:hold(_)]) == holds
    and @audit.pieces_found() <= earlier.audit.pieces_found() + Int(finds_piece)
    and (verdict is not :pass or @is_trusted())
    and if @owed is [:notice(:test_succeeded)] {
      finds_piece
        and earlier.audit.pieces_found() == 2
        and @is_trusted()
        and @last_good_test() == pack
    } else {
      @is_trusted() == (earlier.is_trusted() and not holds)
        and @last_good_test() == earlier.last_good_test()
    }
}
