// Finding an old line. Two marks a cycle apart take a lock.
part of rhythm

// Takes the mark that's still under the sensor, and locks on if it's a cycle after a stray one. Not
// waiting for its end lets the guns catch this very dash.
pub fn Rhythm.try_lock(edit self, mark: Mark) {
  // Nothing happens unless an earlier mark began a cycle before this one, give or take half a dash.
  claim identical(self, old self)
    or (old @stray is some(earlier)
      and 2 * (mark.start - earlier.start - @pattern.dash - @pattern.gap).abs() <= @pattern.dash)

  // After a dash of the driver's own has gone on a whole old one, it takes two marks that are both
  // out of place to lock it to another beat.
  claim if old @trust is :free_sure
      and old @stray is some(earlier)
      and ((old @beat).covers(earlier, @pattern) or (old @beat).covers(mark, @pattern)) {
    identical(self, old self)
      or (@trust.is_sure
        and @beat.cycle_offset == 0
        and (@beat.next - old @beat.next) % @pattern.cycle() == 0)
  }

  // Any two marks that are near enough to a cycle apart do take a lock, if there was none. Only a
  // sure rhythm may pass them over, if one is in place and the second is outside its gate.
  claim if old @stray is some(earlier)
      and (mark.start - earlier.start - @pattern.dash - @pattern.gap).abs() <= gate_limit(@pattern)
      and @pattern.dash <= 2 * mark.length() <= 2 * @pattern.dash {
    cycle = @pattern.dash + @pattern.gap
    first_error = error_of(earlier, @pattern, @beat.next, cycle).abs()
    second_error = error_of(mark, @pattern, @beat.next, cycle).abs()
    @trust.lock is :locked
      or (old @trust.is_sure
        and min(first_error, second_error) <= place_limit(@pattern)
        and centered(mark.start - @beat.next, cycle).abs() > gate_limit(@pattern))
  }

  stray = @stray else return
  cycle = @pattern.cycle()
  excess = mark.start - stray.start - cycle
  if excess.abs() > gate(@pattern) or not is_most_of_dash(mark, @pattern) or @fits(mark) { return }

  proof covered_mark_agrees(@beat, stray, @pattern)
  proof covered_mark_agrees(@beat, mark, @pattern)

  // A dash that went on a whole old one fixes the phase, unless both marks are against it.
  // Otherwise this dash is expected a cycle after the stray mark's, which wear or a patch may leave
  // some room to move.
  is_borne_out = @beat.agrees(stray, @pattern) or @beat.agrees(mark, @pattern)
  keeps_phase = @trust is :free_sure and is_borne_out
  by_end = stray.end - @pattern.dash
  expected = if keeps_phase {
    @beat.next + (mark.start - @beat.next + cycle / 2).floor_div(cycle) * cycle
  } else {
    cycle + (mark.start - cycle).clamp(min(stray.start, by_end), max(stray.start, by_end))
  }

  // This mark is too far from that phase to be one of its dashes.
  if keeps_phase and (mark.start - expected).abs() > gate(@pattern) { return }

  cycle_offset = offset_from_one_gap(excess, @pattern)
  skipped = @count_too_late(Beat { next: mark.start, cycle_offset })
  beat = Beat { next: mark.start + skipped * (cycle + cycle_offset), cycle_offset }

  // If the phase is kept against the stray mark, that one is doubted, as it would be had the lock
  // come before it. This mark can then bear it out.
  error = @beat.phase_error(stray, @pattern)
  is_odd = tolerance(@pattern) < error.abs() <= gate(@pattern) and not is_overlong(stray, @pattern)
  @trust = if keeps_phase { :locked_sure } else { :locked_unsure }
  @beat = Beat { next: expected + skipped * cycle }
  @doubt = if keeps_phase and is_odd {
    Doubt { mark: stray, beat: Beat { next: @beat.next + error } }
  } else if (mark.start - expected).abs() > tolerance(@pattern) {
    Doubt { mark, beat, age: proof_only(Age { dashes: skipped }) }
  } else {
    none
  }

  @confirm(mark)
  @stray = none
}

// Says whether a mark is a whole old dash that lies just where one of the rhythm's own does. If the
// sensor started partway along it, only its end can be judged.
fn Rhythm.is_under_dash(self, mark: Mark) -> Bool {
  is_cut_off = mark.start <= @sensor_start + tolerance(@pattern)
  (is_cut_off or is_whole(mark, @pattern))
    and @beat.agrees(Mark { start: mark.end - @pattern.dash, end: mark.end }, @pattern)
}

// One gap may just be uneven, so only half of its excess is taken for the line's. A quarter of the
// gate is at most an eighth of a dash, which is as fast as a doubted beat may part from the
// rhythm's own. Only later marks can take the offset all the way to the play.
fn offset_from_one_gap(excess: Int, pattern: Pattern) -> Int {
  (excess / 2).clamp(-gate(pattern) / 4, gate(pattern) / 4)
}
