// Lemmas about phases, which are only known up to a whole number of periods.
part of rhythm

// Of all the numbers that are whole periods apart, this is the nearest to 0.
pub spec fn centered(n: Int, period: Int) -> Int {
  if period > 0 { (n + period / 2).floor_mod(period) - period / 2 } else { n }
}

pub proof fn centered_is_nearest(n: Int, period: Int, periods: Int) {
  require period > 0

  spec other = n + periods * period
  claim centered(n, period).abs() <= other.abs()
  claim if -(period / 2) <= other < period - period / 2 { centered(n, period) == other }
}

// The shift that puts a dash over a mark, or inside it, if that's out by this much at each end.
pub spec fn shift_for(at_start: Int, at_end: Int) -> Int {
  excess = at_end - at_start
  off_center = at_start + excess / 2
  off_center.sign() * max(off_center.abs() - excess.abs() / 2, 0)
}

// A beat's phase error, in numbers that can't overflow.
pub spec fn error_of(mark: Mark, pattern: Pattern, next: Int, period: Int) -> Int {
  excess = mark.end - mark.start - pattern.dash
  off_center = centered(mark.start + excess / 2 - next, period)
  off_center.sign() * max(off_center.abs() - excess.abs() / 2, 0)
}

// Compares a mark with the dash that's `back` periods before the next.
pub proof fn error_from(mark: Mark, pattern: Pattern, next: Int, period: Int, back: Int) {
  require period > 0

  spec at_start = mark.start - next + back * period
  spec excess = mark.end - mark.start - pattern.dash
  spec error = error_of(mark, pattern, next, period)

  claim error.abs() <= shift_for(at_start, at_start + excess).abs()
  claim if -(period / 2) <= at_start + excess / 2 < period - period / 2 {
    error == shift_for(at_start, at_start + excess)
  }

  centered_is_nearest(mark.start + excess / 2 - next, period, back)
}

// The same for the dash whose start is nearest to the mark's.
proof fn error_of_nearest(mark: Mark, pattern: Pattern, next: Int, period: Int) {
  require period > 0

  spec at_start = centered(mark.start - next, period)
  spec excess = mark.end - mark.start - pattern.dash

  claim if 2 * (at_start + excess / 2).abs() < period {
    error_of(mark, pattern, next, period) == shift_for(at_start, at_start + excess)
  }
}

// A mark that lies within one of a beat's dashes has no phase error to speak of.
proof fn covered_mark_agrees(beat: Beat, mark: Mark, pattern: Pattern) {
  spec period = pattern.dash + pattern.gap + beat.cycle_offset
  spec limit = place_limit(pattern)

  require period > 0

  claim if beat.covers(mark, pattern) { error_of(mark, pattern, beat.next, period).abs() <= limit }

  error_from(mark, pattern, beat.next, period, -(mark.start - beat.next + limit).floor_div(period))
}

// A beat that's moved by a mark's phase error goes no farther than the mark's front edge was from
// it. If the mark could be a dash, that leaves no error.
proof fn moves_onto_mark(mark: Mark, pattern: Pattern, next: Int, back: Int) {
  spec cycle = pattern.dash + pattern.gap
  spec at_start = mark.start - next + back * cycle
  spec excess = mark.end - mark.start - pattern.dash
  spec error = error_of(mark, pattern, next, cycle)

  claim error.abs() <= at_start.abs()
  claim if at_start.abs() <= gate_limit(pattern) and excess.abs() <= gate_limit(pattern) {
    (at_start - error).abs() <= excess.abs() and error_of(mark, pattern, next + error, cycle) == 0
  }

  error_from(mark, pattern, next, cycle, back)
  error_from(mark, pattern, next + error, cycle, back)
}

proof fn doubt_is_within_limit(rhythm: Rhythm) {
  claim rhythm.doubt_limit() >= 0
  claim if rhythm.trust.lock is :locked and rhythm.doubt is some(doubt) {
    (doubt.beat.next - rhythm.beat.next).abs() <= rhythm.doubt_limit()
  }
}

// Says whether two marks are whole dashes that are whole cycles apart, to within 12 mm.
pub spec fn are_on_cycle(one: Mark, other: Mark, pattern: Pattern) -> Bool {
  (one.end - one.start - pattern.dash).abs() <= place_limit(pattern)
    and (other.end - other.start - pattern.dash).abs() <= place_limit(pattern)
    and centered(other.start - one.start, pattern.dash + pattern.gap).abs() <= 12_000
}

// Says whether that's so of one of the two pairs, whichever four of these marks are taken.
pub spec fn has_only_exact_rows(marks: Survey, pattern: Pattern) -> Bool {
  every left_out in 0..5 {
    if marks.without(left_out) is some(row) {
      are_on_cycle(row.first, row.third, pattern) or are_on_cycle(row.second, row.last, pattern)
    }
  }
}
