// Gives the next pack its verdict, and queues the events that the verdict leads to.
//
// The claims here are steps in `poll`'s proof. What the caller can rely on is in promises.stet.

part of metalcheck

// The head has restarted, so the packs that still need verdicts are taken to have no readings.
// The hold comes last, so that it covers them too.
fn Driver.wind_down(edit self) -> Event {
  proved require @counters.show_restart, not @owes_event()
  claim identical(@counters, old @counters) and @coils.are_usable() == (old @coils).are_usable()
  claim (succeeds and result is :verdict(_, _))
    == ((old self).packs_judged() != old @counters.packs_in)
  claim if succeeds and result is :verdict(_, verdict) {
    @has_given(result, old self) and verdict is :unreadable(_) | :test_piece(_, :unreadable(_))
  } else {
    identical(@tracker, old @tracker)
      and identical(@product, old @product)
      and not @owes_event()
      and @last_good_test() == (old self).last_good_test()
      and @audit.has_tests_of(old @audit)
      and succeeds == ((old self).is_trusted() and @packs_judged() > @last_good_test())
      and @is_trusted() == ((old self).is_trusted() and fails)
  }

  claim if succeeds and result is not :verdict(_, _) {
    result is :hold(hold)
      and hold.first_pack == @last_good_test() + 1
      and hold.last_pack == @packs_judged()
      and hold.reason is :restarted
  }

  Head.close_gate()
  if @packs_judged() == @counters.packs_in {
    return @audit.record_restart(@packs_judged()) else fail HeadRestarted {}
  }

  @note_first_sample()
  @tracker.abandon()
  @judge(Reading {})
}

// Judges the next pack, which had been counted out by the sample `left_by`.
fn Driver.finish_pack(edit self, left_by: Size) -> Event {
  proved require @tracker.packs_finished < @counters.packs_out, not @owes_event()
  proved require if @unread is some(next) {
    next.start == left_by and next.aperture.packs_out > @tracker.packs_finished
  }

  spec evidence = (old self).evidence((old self).history(), old @counters.sightings, left_by)

  claim result is :verdict(_, verdict) and verdict == evidence.verdict()
  claim @history() == (old self).history()
  claim identical(@counters, old @counters) and @coils.are_usable() == (old @coils).are_usable()
  claim @has_given(result, old self)

  // A pack passes only if its reading is whole, isn't overloaded, and shows no metal. This isn't a
  // step, but a second check that doesn't go through core/rules.stet.
  spec gathered = old @tracker.reading

  claim if result is :verdict(_, :pass) {
    not gathered.has_gap
      and left_by == old @tracker.next_sample
      and gathered.samples >= @settings.min_samples
      and not gathered.is_amplifier_overloaded
      and not gathered.extent.is_clipped()
      and @coils.are_usable()
      and (old @product).is_learned()
      and not @product.sees_metal(gathered.extent)
  }

  // A waiting burst is of a later pack, so it can only add a gap to what the tracker has gathered.
  prove gathered.samples == evidence.history.samples_of(evidence.pack)
  prove gathered.is_amplifier_overloaded == evidence.history.has_flagged_overload(evidence.pack)
  prove gathered.extent.is_clipped() == evidence.history.has_clipping(evidence.pack)
  prove gathered.extent == evidence.extent()
  prove first_sample_of(evidence.pack, evidence.history)
    == first_sample_of(evidence.pack, @tracker.history)
  @note_first_sample()
  var reading = @tracker.finish(left_by)

  // `finish` has noted that gap, whether a waiting burst or the status showed it.
  prove reading.samples == 0
    or reading.has_gap == (evidence.history.has_gap(evidence.pack) or evidence.status_shows_loss)

  // The bursts don't show that a pack's start was lost, if the eyes then lost sight of it too.
  if @counters.sightings.show_inside(@packs_judged(), before: reading.start) {
    reading.has_gap = true
  }

  @judge(reading)
}

// Tells the audit when the next pack entered, which may have been before a test was begun.
fn Driver.note_first_sample(edit self) {
  if @tracker.reading.samples == 0 { return }
  @audit.note_first_sample(FirstSample { pack: @packs_judged() + 1, clock: @tracker.reading.start })
}

// Judges the pack that the tracker has just ended.
fn Driver.judge(edit self, reading: Reading) -> Event {
  proved require @tracker.reading.samples == 0, not @owes_event()
  claim if result is :verdict(_, verdict) {
    rules.allow_change(old @product, @product, verdict, @owed)
  }

  pack = @packs_judged()
  verdict = match @audit.piece_in(pack) {
    some(piece) => @judge_test_pack(pack, piece, reading)
    none => @judge_pack(pack, reading)
  }

  if @owed is [:hold(_)] { @product.clear_group() }
  @coils.record_pack(verdict is :unreadable(:overloaded) | :test_piece(_, :unreadable(:overloaded)))
  :verdict(pack, verdict)
}

// A flawed reading would get the pack rejected, but it says nothing about the sensitivity.
fn Driver.judge_test_pack(edit self, pack: Size, piece: Piece, reading: Reading) -> Verdict {
  proved require pack == @tracker.packs_finished, not @owes_event()

  finding: Finding = match @flaw_in(reading) {
    some(flaw) => :unreadable(flaw)
    none => if @product.sees_metal(reading.extent) { :found } else { :missed }
  }

  if @audit.record_piece(pack, piece, finding) is some(event) {
    if event is :notice(:test_succeeded) { @product.mark_tested() }
    @owed.push(event)
  }

  :test_piece(piece, finding)
}

fn Driver.judge_pack(edit self, pack: Size, reading: Reading) -> Verdict {
  proved require pack == @tracker.packs_finished, @tracker.reading.samples == 0, not @owes_event()

  if @audit.record_pack(pack) is some(event) { @owed.push(event) }
  if @flaw_in(reading) is some(flaw) { return :unreadable(flaw) }
  if not @product.is_learned() {
    @product.learn(reading)
    if @product.is_learned() { @owed.push(:notice(:learned)) }
    return :reference
  }

  if @product.sees_metal(reading.extent) { return :metal }
  if @product.finds_weak(reading.extent) { return :unreadable(:weak) }
  if not @is_trusted() or @audit.may_have_late_piece_in(pack) { return :held }
  if @product.follow(reading) { @owed.push(:notice(:product_turned)) }
  :pass
}

fn Driver.flaw_in(self, reading: Reading) -> Flaw? {
  if not @coils.are_usable() { return :unbalanced }
  if reading.is_overloaded() { return :overloaded }
  if reading.is_incomplete(@settings.min_samples) { return :incomplete }
  if reading.samples > @settings.max_samples { return :too_long }
  none
}
