// What the photo eyes say about how many packs have entered the aperture.

import ../head { Aperture, Buffer, Head }

// The packs that the eyes have counted out, and one more if they see one inside.
pub fn packs_in(aperture: Aperture) -> Int { aperture.packs_out + Int(aperture.is_occupied) }

// The same for claims. It mustn't call `packs_in`, or one slip would change both.
pub spec fn packs_entered(aperture: Aperture) -> Int {
  if aperture.is_occupied { aperture.packs_out + 1 } else { aperture.packs_out }
}

// Takes the samples that are queued so far, and returns the number of the last pack to enter. The
// status alone would leave out one that the eyes have lost sight of.
pub fn read_newest_pack() -> Int uses Head {
  status = Head.status()
  var newest = packs_in(status.aperture), next_sample = 0, buffer = Buffer {}
  while next_sample < status.clock and Head.read_burst(edit buffer) is some(burst) {
    decreases status.clock - next_sample

    newest = max(newest, packs_in(burst.aperture))

    // The head's clock has gone back, so its bursts might never reach the status.
    if burst.start < next_sample { break }
    next_sample = burst.start + burst.size
  }

  newest
}
