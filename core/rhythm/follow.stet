// Following an old line. Each mark that fits pulls the beat, or raises or settles a doubt. One that
// doesn't fit is only remembered, in case another comes a cycle later.
part of rhythm

// Takes a mark that the sensor has finished crossing.
pub fn Rhythm.follow(edit self, mark: Mark) {
  spec nudge = (old self).nudge_limit()

  // One mark can only nudge a locked rhythm, and can't move any other. Any more takes a doubt,
  // which an earlier mark or a snapped first dash has raised.
  claim @trust.lock == old @trust.lock
  claim if old @doubt is none {
    is_nudged(old @beat, @beat, mark, @pattern)
      and (@trust.lock is :locked or (@beat.next == old @beat.next and @doubt is none))
  }

  claim if old @doubt is some(doubt) and doubt.mark.start != mark.start {
    is_nudged(old @beat, @beat, mark, @pattern) or is_nudged(doubt.beat, @beat, mark, @pattern)
  }

  // So the whole move is at most that much more than a doubted beat can be away.
  claim (@beat.next - old @beat.next).abs() - old @doubt_limit() <= pull_limit(mark, @pattern)
    or (@trust.lock is :free and old @doubt?.mark.start == mark.start)

  // The end of the mark that raised a doubt moves a new lock by no more than the gate, and a new
  // pattern by no more than that mark moved its first dash. It leaves their periods alone.
  claim if old @doubt is some(doubt) and doubt.mark.start == mark.start and not old @trust.is_sure {
    most = if @trust.lock is :locked {
      gate_limit(@pattern)
    } else {
      (doubt.beat.next - old @beat.next).abs()
    }

    (@beat.next - old @beat.next).abs() <= most and @beat.cycle_offset == 0
  }

  claim @stray is none or @stray == old @stray or @stray == mark
  claim if @trust.lock is not :locked
      and (mark.length() - @pattern.dash).abs() <= place_limit(@pattern) {
    @stray == mark
  }

  // A speck or a long pale stretch is ignored, unless its front edge has raised a doubt.
  claim if not has_dash_size(mark, @pattern) and old @doubt?.mark.start != mark.start {
    identical(self, old self)
  }

  // If the rhythm is sure, one mark of any size in any place leaves the beat as it was, to within
  // 25 mm, or 50 if it's adrift.
  claim if old @trust.is_sure and (old @doubt?.mark.start else mark.start) == mark.start {
    @trust.is_sure
      and (@beat.next - old @beat.next).abs() <= nudge
      and (@beat.cycle_offset - old @beat.cycle_offset).abs() <= nudge / 8
  }

  // And a whole dash that's where it was due doesn't move it at all, whatever is in doubt.
  claim if old @trust.is_sure and (old @beat).is_on(mark, @pattern) {
    @trust.is_sure and @beat == old @beat
  }

  // A whole dash within 50 mm of its place makes a locked rhythm sure, and clears any earlier
  // doubt.
  claim if @trust.lock is :locked and (old @beat).is_near(mark, @pattern) {
    if old @doubt?.mark.start != mark.start { @trust.is_sure and @doubt is none }
  }

  // It makes a free one sure too, so that a run's first dash isn't forgotten.
  claim if @trust.lock is :free and (old @beat).is_near(mark, @pattern) {
    if old @doubt?.mark.start != mark.start { @trust.is_sure }
  }

  // If the rhythm is sure, it only nudges the phase, and by no more than one of its ends is out.
  claim if old @trust.is_sure and (old @beat).is_near(mark, @pattern) {
    at_start =
      centered(mark.start - old @beat.next, @pattern.dash + @pattern.gap + old @beat.cycle_offset)
    at_end = at_start + mark.length() - @pattern.dash
    @trust.is_sure
      and max(min(min(at_start, at_end), 0), -nudge) <= @beat.next - old @beat.next
      and @beat.next - old @beat.next <= min(max(max(at_start, at_end), 0), nudge)
      and 8 * (@beat.cycle_offset - old @beat.cycle_offset).abs()
        <= (@beat.next - old @beat.next).abs()
  }

  // Wear never leaves a sure rhythm in doubt. What's left of an old dash in its place ends any say
  // that a patch had, and has none of its own.
  claim if old @trust.is_sure
      and @pattern.dash / 5 <= mark.length() <= @pattern.dash + place_limit(@pattern)
      and (old @beat).covers(mark, @pattern) {
    @trust.is_sure and @doubt is none and (@beat.next - old @beat.next).abs() <= nudge
  }

  // An uneven line leaves no lag. If a whole dash has been placed, and its gap was within two
  // fifths of the gate of the pattern's, the next is expected a period after it, or else in doubt
  // there.
  claim if old @trust.lock is :locked
      and old @doubt is none
      and old @trust is not :adrift
      and mark.end - mark.start == @pattern.dash {
    cycle = @pattern.dash + @pattern.gap
    last_start = old @beat.next - 2 * (cycle + old @beat.cycle_offset)
    beat = @doubt?.beat else @beat
    if 5 * (mark.start - last_start - cycle).abs() <= 2 * gate_limit(@pattern) {
      (beat.next - cycle - beat.cycle_offset - mark.start).abs() <= place_limit(@pattern)
    }
  }

  proof doubt_is_within_limit(self)
  proof covered_mark_agrees(@beat, mark, @pattern)
  proof error_of_nearest(
    mark,
    @pattern,
    @beat.next,
    @pattern.dash + @pattern.gap + @beat.cycle_offset,
  )
  proof centered_is_nearest(
    mark.start - @beat.next,
    @pattern.dash + @pattern.gap + @beat.cycle_offset,
    1,
  )

  // A doubt can be raised by a mark's front edge, and only now is its length known.
  if @doubt is some(doubt) and doubt.mark.start == mark.start {
    // While the line is still being found, a mark that can hold a whole dash is taken to have one.
    if not @trust.is_sure and mark.length() >= @pattern.dash - tolerance(@pattern) {
      proof moves_onto_mark(mark, @pattern, @beat.next, doubt.age.dashes)
      @beat.next += @beat.phase_error(mark, @pattern)
    }

    // The doubt stands, unless the edge was a patch's, or a sure rhythm's own dash with a worn
    // front.
    is_worn_dash = @trust.is_sure and @beat.agrees(mark, @pattern)
    if @trust.lock is :locked and not is_overlong(mark, @pattern) and not is_worn_dash {
      @confirm(mark)
      return
    }

    @doubt = none
  }

  if not could_be_dash(mark, @pattern) { return }
  if not @fits(mark) {
    if not is_most_of_dash(mark, @pattern) { return }
    if @trust.lock is :free and @is_under_dash(mark) { (@trust, @doubt) = (:free_sure, none) }
    @stray = mark
    return
  }

  @heed(mark)
  @confirm(mark)
  @stray = none
}

fn Rhythm.fits(self, mark: Mark) -> Bool {
  is_misread = @trust.knows_cycle and is_nearly_whole(mark, @pattern)
  is_suspect = @trust.is_sure and is_overlong(mark, @pattern) and not is_misread
  limit = if is_suspect { tolerance(@pattern) } else { gate(@pattern) }
  @trust.lock is :locked and @beat_for(mark).phase_error(mark, @pattern).abs() <= limit
}

// The period takes up about one part in this many of each pull, so one odd gap barely changes it.
const cycle_smoothing = 8

// Lets a mark that fits raise a doubt, settle one, or pull the loop.
fn Rhythm.heed(edit self, mark: Mark) {
  require @trust.lock is :locked
  proved require @fits(mark)

  beat = @beat_for(mark)
  error = @error_for(beat, mark)
  agrees = beat.agrees(mark, @pattern) or @is_within_leeway(mark)
  if @doubt is some(doubt) {
    // A mark that agrees with both beats only settles it if it's a whole dash, or if the rhythm is
    // sure, what's left of one.
    agrees_with_both = doubt.beat.agrees(mark, @pattern) and @beat.agrees(mark, @pattern)
    is_telling = if @trust.is_sure {
      not is_overlong(mark, @pattern)
    } else {
      is_whole(mark, @pattern)
    }

    if agrees_with_both and not is_telling { return }
  } else if @trust.is_sure and not agrees {
    @doubt = Doubt { mark, beat: Beat { ..beat, next: beat.next + error } }
    return
  }

  // A scrap of paint is weaker evidence than a whole dash. Even a mark that agrees may be a patch,
  // so its pull on a sure rhythm is kept too small to show.
  weighted = error * min(mark.length(), @pattern.dash) / @pattern.dash
  prove min(error, 0) <= weighted <= max(error, 0)
  prove if mark.length() >= @pattern.dash { weighted == error }
  nudge = if @trust is :adrift { tolerance(@pattern) } else { tolerance(@pattern) / 2 }
  most = if @trust.is_sure and agrees { nudge } else { play(@pattern) }

  // The next gap starts where an uneven dash really is, so the phase goes all the way to that.
  is_uneven = not agrees and is_nearly_whole(mark, @pattern) and beat.allows_gap(error, @pattern)
  pull = if is_uneven { error } else { weighted.clamp(-most, most) }
  @beat.next = beat.next + pull

  // An error that built up over several cycles says less about each.
  @beat.cycle_offset =
    within_play(beat.cycle_offset + pull / (cycle_smoothing + @unconfirmed), @pattern)

  // If its own dash is already placed, the next is a new period after it, and not an old one.
  if is_uneven and mark.end <= @beat.next { @beat.next += @beat.cycle_offset - beat.cycle_offset }
  if not agrees {
    @trust = :locked_unsure
  } else if @trust is :locked_unsure and is_whole(mark, @pattern) {
    @trust = :locked_sure
  }

  @doubt = none
}

// A short dash has no phase error until the beat has drifted by all that it has lost. So a measured
// line goes by front edges, as the survey did.
fn Rhythm.error_for(self, beat: Beat, mark: Mark) -> Int {
  spec period = @pattern.dash + @pattern.gap + beat.cycle_offset

  claim if period > 0 {
    result == error_of(mark, @pattern, beat.next, period)
      or (@trust.knows_cycle
        and result == centered(mark.start - beat.next, period)
        and result.abs() <= @leeway())
  }

  at_front = beat.front_error(mark, @pattern)
  is_in_place = is_nearly_whole(mark, @pattern) and at_front.abs() <= @leeway()
  if @trust.knows_cycle and is_in_place { at_front } else { beat.phase_error(mark, @pattern) }
}
