// Works out which packs carry test pieces.
//
// A test is begun without reading the queue. So the pack that it names as its first may turn out to
// have entered already, out of the eyes' sight. The pieces are then in the three packs after it.

import ./events { Piece }

// The earliest of a pack's samples to reach the driver.
pub data FirstSample { pack: Int, clock: Int }

// A test's packs. It has one for each piece, in the order of `Piece.all`.
pub data TestPacks {
  first: Int,

  // The head's clock when the test was begun. It's none once `first` has moved on, since only one
  // pack can have been inside at that time.
  begun_at: Int?,
}

// Which packs they are, once this sample is known.
pub spec fn TestPacks.after(self, sample: FirstSample?) -> TestPacks {
  had_entered = sample is some(known)
    and @begun_at is some(begun_at)
    and known.pack == @first
    and known.clock < begun_at
    // No head counts so far, but a spec needs a value for every input.
    and @first < Int.max_value()
  if had_entered { TestPacks { first: @first + 1, begun_at: none } } else { self }
}

pub spec fn TestPacks.promised_piece(self, pack: Int) -> Piece? {
  match pack - @first {
    0 => :ferrous
    1 => :non_ferrous
    2 => :stainless
    else => none
  }
}

// Moves on by one pack, if the first had entered before the test was begun.
pub fn TestPacks.note(edit self, sample: FirstSample) {
  if sample.pack == @first and @begun_at is some(begun_at) and sample.clock < begun_at {
    @first += 1
    @begun_at = none
  }
}

pub fn TestPacks.piece_in(self, pack: Size) -> Piece? { try Piece.all.get(pack - @first) }

// `last_pack` is the last that had entered at the cancel. Later packs carry none of its pieces.
type CanceledTest { packs: TestPacks, last_pack: Int }

// The canceled tests that still have a pack to be judged, oldest first. There can be several, since
// a test can be begun and canceled while polling is behind.
pub type CanceledTests { all: List<CanceledTest> = [] }

pub fn CanceledTests.new() -> CanceledTests { CanceledTests {} }

// The packs of the first test to be canceled after this pack had entered.
pub spec fn CanceledTests.covering(self, pack: Int) -> TestPacks? {
  opaque

  @all.first_where(test => pack <= test.last_pack)?.packs
}

pub spec fn CanceledTests.cover_none_after(self, last_pack: Int) -> Bool {
  every pack: Int {
    if pack > last_pack { @covering(pack) is none }
  }
}

pub fn CanceledTests.add(edit self, packs: TestPacks, last_pack: Int) {
  claim every pack: Int {
    @covering(pack) == ((old self).covering(pack) else if pack <= last_pack { packs } else { none })
  }

  @all.push(CanceledTest { packs, last_pack })
}

pub fn CanceledTests.note(edit self, sample: FirstSample) {
  claim every pack: Int { @covering(pack) == (old self).covering(pack)?.after(sample) }

  for at, edit test in @all {
    invariant every other in 0..@all.size {
      was = (old @all)[other]
      @all[other].last_pack == was.last_pack
        and @all[other].packs == if other < at { was.packs.after(sample) } else { was.packs }
    }

    test.packs.note(sample)
  }

  // No `last_pack` has changed, so each search stops at the same test.
  prove every pack: Int {
    @all.find_where(test => pack <= test.last_pack)
      == (old @all).find_where(test => pack <= test.last_pack)
  }
}

// This repeats `covering`, which is kept apart so that claims don't check this code against itself.
pub fn CanceledTests.find(self, pack: Size) -> TestPacks? {
  claim result == @covering(pack)

  @all.first_where(test => pack <= test.last_pack)?.packs
}

// Forgets the oldest test, if this pack's verdict was the last that needed it.
pub fn CanceledTests.forget_judged(edit self, pack: Size) {
  claim every later: Int {
    if later > pack { @covering(later) == (old self).covering(later) }
  }

  if @all.first() is some(oldest) and oldest.last_pack <= pack { @all.remove(0) }
}
