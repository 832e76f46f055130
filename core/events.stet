// What the driver tells its caller.

// Only `pass` lets a pack go on.
pub type Verdict =
  | pass
  | metal
  | unreadable(Flaw)
  | reference  // It was taken to be clean and learned from, so it hasn't been checked.

pub type Flaw =
  | overloaded  // A sample was clipped, or the amplifier saturated.
  | incomplete  // Samples were lost or too few, or one component never moved.
  | unbalanced  // The pack got in while the coils weren't balanced.

pub type Notice =
  | balanced
  | balance_failed  // The gate stays closed until a call of `rebalance` succeeds.
  | learned

pub type Event = verdict(Size, Verdict) | notice(Notice)
