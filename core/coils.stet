// Balances the coils, and watches them for drift. Only this module writes the trims.

import ../head { Buffer, Burst, Component, Head, Status, Trim }
import ./counters { Counters }
import ./history { Delivery }

// A balance ends once both components of the empty aperture's signal are this near to 0.
const tolerance = 256

// A new one starts once drift has used up a sixteenth of the converter's range.
const drift_limit = 2048

// This many overloaded packs in a row start one too, since drift goes unseen if the packs touch.
const overload_limit = 3

// How many samples are averaged for one measurement.
const window = 16

// Each trim disturbs the other's component, so the search goes over both more than once.
const max_rounds = 6

// A balance that has taken this many samples is reported as slow.
const slow_balance = 10_000

const top_bit = 1 << (head.trim_bits - 1)

pub type Outcome = balanced | failed

type Stage =
  | balanced
  | due      // A balance is wanted, but the trims are still those of the last one.
  | writing  // The search has trims to try.
  | measuring
  | failed

// The mean of each component while the aperture is empty.
type Offset = [Int; 2]

// Finds the trims by successive approximation, one bit for each measurement. That needs only the
// offset's sign, so it works while the converter is clipping, and without knowing a step's size.
type Search {
  trims: [Trim; 2] = [top_bit; 2],
  component: Component = :in_phase,
  trial_bit: Trim = top_bit,  // This is 0 for the measurement that checks a finished round.
  round: Int = 1,
}

fn is_within(offset: Offset, limit: Int) -> Bool { offset.all(mean => mean.abs() <= limit) }

// Takes the offset that the present trims gave. Returns none if it has chosen others to try.
fn Search.step(edit self, offset: Offset, is_overloaded: Bool) -> Outcome? {
  claim (result == :balanced)
    == (old @trial_bit == 0
      and not is_overloaded
      and -256 <= offset[0] <= 256
      and -256 <= offset[1] <= 256)

  if @trial_bit == 0 {
    if not is_overloaded and is_within(offset, tolerance) { return :balanced }
    if @round >= max_rounds { return :failed }
    @round += 1
    @begin(:in_phase)
    return none
  }

  at = Int(@component)
  if offset[at] > 0 { @trims[at] ^= @trial_bit }
  @trial_bit /= 2
  @trims[at] |= @trial_bit
  if @trial_bit == 0 and @component is :in_phase { @begin(:quadrature) }
  none
}

fn Search.begin(edit self, component: Component) {
  @component = component
  @trial_bit = top_bit
  @trims[Int(component)] = top_bit
}

type Average { sums: [Int; 2] = [0; 2], samples: Size = 0, is_overloaded: Bool = false }

pub type Coils {
  stage: Stage = :writing,
  search: Search = Search {},
  settles_at: Int = 0,  // The first sample that shows the latest trims.
  average: Average = Average {},
  began_at: Size? = none,
  is_slow: Bool = false,
  overloads_in_a_row: Size = 0,
  heard: ProofOnly<List<Delivery>> = proof_only([]),  // Each burst since the latest trims' write.
}
  claim if @stage is :measuring and not @average.is_overloaded { @have_heard_no_overload() }

// Whether the empty aperture has given no overloaded sample since the latest trims settled.
spec fn Coils.have_heard_no_overload(self) -> Bool {
  every part in @heard {
    part.burst.aperture.is_occupied or not part.is_overloaded_from(@settles_at)
  }
}

pub fn Coils.new() -> Coils { Coils {} }

// Whether the trims are those of a finished balance.
pub fn Coils.are_usable(self) -> Bool { @stage is :balanced | :due }

pub fn Coils.request_balance(edit self) {
  @stage = match @stage {
    :balanced => :due
    :failed => :writing
    :due | :writing | :measuring => return
  }

  @search = Search {}
  @began_at = none
  @is_slow = false
}

// Takes note of a pack's verdict.
pub fn Coils.record_pack(edit self, is_overloaded: Bool) {
  @overloads_in_a_row = if is_overloaded { @overloads_in_a_row + 1 } else { 0 }
  if @overloads_in_a_row == overload_limit { @request_balance() }
}

// Times the balance that's under way, and marks it as slow if it drags on. Returns true just for
// the call that marks it. A balance has the belt stopped, so somebody should know.
pub fn Coils.mark_if_slow(edit self, clock: Size) -> Bool {
  if @is_slow or @stage is :balanced | :failed { return false }
  began_at = @began_at else clock
  @began_at = began_at
  @is_slow = clock - began_at >= slow_balance
  @is_slow
}

// Writes the trims that a balance is waiting to try, if it's safe to. It waits for the verdict on
// each pack that has been seen, since one may still have samples queued, or be inside unseen.
// `drained` is a status whose samples have all been read or lost.
pub fn Coils.adjust(edit self, edit counters: Counters, packs_judged: Size, drained: Status)
    uses Head {
  claim before Head.write_trim(_, _) {
    last Head.status() returned seen and seen.is_gate_closed and not seen.aperture.is_occupied
  }

  claim if Head.write_trim called { not @are_usable() }
  claim @are_usable() <= (old self).are_usable()
  claim counters.follow(old counters)
  claim every Head.status() returned seen {
    counters.have_heeded(seen) and (counters.show_restart or not (old counters).are_ahead_of(seen))
  }

  if @stage is not (:due | :writing) { return }

  // An empty aperture isn't enough, since a pack could enter between the check and the write.
  Head.close_gate()
  status = counters.read_status(packs_judged)
  if not status.is_gate_closed or status.aperture.is_occupied { return }
  if counters.show_restart or counters.packs_in != packs_judged { return }

  // Samples from before the gate closed may show a pack that's now out of sight, so they have to be
  // read first. Later ones needn't be, and on a slow bus there are always some.
  if not drained.is_gate_closed and status.clock > drained.clock { return }

  Head.write_trim(:in_phase, @search.trims[0])
  Head.write_trim(:quadrature, @search.trims[1])
  @settles_at = counters.read_status(packs_judged).clock + head.settling_samples
  @average = Average {}
  @heard = proof_only([])
  @stage = :measuring
}

// Measures the empty aperture, and asks for a balance if it has drifted. If this burst ends a
// balance, it returns how, and opens the gate if the balance succeeded.
pub fn Coils.listen(edit self, burst: Burst, buffer: Buffer) -> Outcome? uses Head {
  // The gate never opens on an overloaded measurement.
  claim @heard == old @heard + [Delivery { burst, buffer }]
  claim if Head.open_gate called { @have_heard_no_overload() }

  @measure(burst, buffer)
  if @average.samples < window { return none }
  Average { sums, samples, is_overloaded } = replace(edit @average, Average {})
  offset = [sums[0] / samples, sums[1] / samples]
  if @stage is :balanced and not is_within(offset, drift_limit) { @request_balance() }
  if @stage is not :measuring { return none }

  outcome = @search.step(offset, is_overloaded)
  @stage = match outcome {
    some(:balanced) => :balanced
    some(:failed) => :failed
    none => :writing
  }

  if outcome is not none { @overloads_in_a_row = 0 }
  if @stage is :balanced { Head.open_gate() }
  outcome
}

// Adds the samples that show the latest trims to the average.
fn Coils.measure(edit self, burst: Burst, buffer: Buffer) {
  @heard = proof_only(@heard + [Delivery { burst, buffer }])
  first = max(@settles_at - burst.start, 0)
  if burst.aperture.is_occupied or first >= burst.size { return }

  for at in first..burst.size {
    @average.sums[0] += buffer.in_phase[at]
    @average.sums[1] += buffer.quadrature[at]
  }

  @average.samples += burst.size - first

  // Only a balance needs to know, and looking would slow down each gap between two packs.
  if @stage is :measuring and has_overload(burst, buffer, first) { @average.is_overloaded = true }
}

// Whether a sample of the burst is overloaded, leaving out those before `first`.
fn has_overload(burst: Burst, buffer: Buffer, first: Size) -> Bool {
  burst.is_overloaded
    or buffer.in_phase[first..burst.size].any(is_clipped)
    or buffer.quadrature[first..burst.size].any(is_clipped)
}

fn is_clipped(value: i16) -> Bool { value == head.low_rail or value == head.high_rail }
