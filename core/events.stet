// What the driver tells its caller.

// Only `pass` lets a pack go on.
pub type Verdict =
  | pass
  | metal
  | unreadable(Flaw)
  | reference  // It was taken to be clean and learned from, so it hasn't been checked.

  // It would have passed, but no test vouches for the detector. Or it's one of the three packs
  // after an unreadable test pack, so it may carry a test piece that came late.
  | held
  | test_piece(Piece, Finding)

pub type Flaw =
  | overloaded  // A sample was clipped, or the amplifier saturated.
  | incomplete  // Samples were lost or too few, the eyes lost the pack, or a component never moved.
  | unbalanced  // The pack got in while the coils weren't balanced.
  | weak        // No metal was seen, but the whole signal is so small that the head may be deaf.
  | too_long    // It gave more samples than a whole pack does, so the belt may have stopped.

// The test pieces, in the order that they have to be run.
pub type Piece = ferrous | non_ferrous | stainless
pub type Finding = found | missed | unreadable(Flaw)

// These packs, including the first and the last, mustn't ship on the verdicts that they were given.
pub data Hold { first_pack: Int, last_pack: Int, reason: HoldReason }
pub type HoldReason = missed(Piece) | overdue | restarted

pub type Notice =
  | balanced
  | balance_failed  // The gate stays closed until a call of `rebalance` succeeds.
  | balance_slow    // It's still trying. A pack or the gate may be stuck, or no samples are coming.
  | learned         // Packs are held until a test succeeds.
  | test_due
  | test_succeeded
  | test_spoiled    // No piece was missed, but one was unreadable, so the test has to be repeated.
  | product_turned  // It's over halfway to the bound on following it, so a test is wanted soon.

pub type Event = verdict(Size, Verdict) | hold(Hold) | notice(Notice)
