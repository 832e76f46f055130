// Short ways to write the events and the failures that a test expects.

import metalcheck { Event, Hold, HoldReason, Piece, Verdict }

// The same verdict for each pack from the first to the last.
pub fn verdicts(first: Size, last: Size, verdict: Verdict) -> List<Event> {
  List.filled_by(last - first + 1, at => Event.verdict(first + at, verdict))
}

pub fn found(pack: Size, piece: Piece) -> Event { :verdict(pack, :test_piece(piece, :found)) }

// The verdicts on a test that begins at this pack, and finds each of its pieces.
pub fn all_found(first: Size) -> List<Event> {
  [found(first, :ferrous), found(first + 1, :non_ferrous), found(first + 2, :stainless)]
}

pub fn unread(pack: Size, piece: Piece) -> Event {
  :verdict(pack, :test_piece(piece, :unreadable(:incomplete)))
}

pub fn hold(first_pack: Int, last_pack: Int, reason: HoldReason) -> Event {
  :hold(Hold { first_pack, last_pack, reason })
}

pub fn without_verdicts(events: [Event]) -> List<Event> {
  events.filter(event => event is not :verdict(_, _))
}

// The text of the call's failure, or none if it succeeds.
pub fn failure_text<E: Shown>(call: fn() fails E) -> Text? {
  call() catch e { return "{e}" }
  none
}
