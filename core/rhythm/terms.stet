// The terms that the rhythm's claims use. They spell out the README's limits for themselves, so
// that a slip in the code's can't change them too.
part of rhythm

spec fn gate_limit(pattern: Pattern) -> Int { min(pattern.dash / 2, pattern.gap / 4) }
spec fn place_limit(pattern: Pattern) -> Int { min(50_000, gate_limit(pattern) * 2 / 5) }

spec fn uneven_limit(pattern: Pattern) -> Int {
  min(gate_limit(pattern) * 2 / 5 + 2 * place_limit(pattern), gate_limit(pattern) / 2)
}

spec fn has_dash_size(mark: Mark, pattern: Pattern) -> Bool {
  pattern.dash / 5 <= mark.end - mark.start <= pattern.dash + gate_limit(pattern)
}

spec fn pull_limit(mark: Mark, pattern: Pattern) -> Int {
  excess = mark.end - mark.start - pattern.dash
  is_near_size = -pattern.dash / 10 - 50_000 <= excess <= 100_000
  if is_near_size { max(gate_limit(pattern) * 9 / 8, pattern.dash / 5) } else { pattern.dash / 5 }
}

// A mark moves the phase by a fifth of a dash at most, and the period by an eighth of that. One
// that's nearly a whole dash may be an uneven one, so its limit is the gate and an eighth more.
spec fn is_nudged(before: Beat, after: Beat, mark: Mark, pattern: Pattern) -> Bool {
  (after.next - before.next).abs() <= pull_limit(mark, pattern)
    and 8 * (after.cycle_offset - before.cycle_offset).abs() <= pull_limit(mark, pattern)
}

// Says whether a mark is exactly one of the beat's dashes, behind or ahead.
spec fn Beat.is_on(self, mark: Mark, pattern: Pattern) -> Bool {
  period = pattern.dash + pattern.gap + @cycle_offset
  mark.end - mark.start == pattern.dash
    and period > 0
    and (mark.start - @next).floor_mod(period) == 0
}

// Says whether a mark is one of them to within 50 mm, at each end and in its length.
spec fn Beat.is_near(self, mark: Mark, pattern: Pattern) -> Bool {
  at_start = centered(mark.start - @next, pattern.dash + pattern.gap + @cycle_offset)
  excess = mark.end - mark.start - pattern.dash
  max(max(at_start.abs(), (at_start + excess).abs()), excess.abs()) <= place_limit(pattern)
}

// Says whether a mark lies within one of them, give or take 50 mm, as whatever wear leaves does.
spec fn Beat.covers(self, mark: Mark, pattern: Pattern) -> Bool {
  limit = place_limit(pattern)
  period = pattern.dash + pattern.gap + @cycle_offset
  period > 0
    and (mark.start - @next + limit).floor_mod(period) + mark.end - mark.start
      < pattern.dash + 2 * limit
}

// How far a dash is from the beat's next, beyond how far the beat's period is from the cycle.
spec fn Beat.move_past_offset(self, dash: Dash, earliest: Int) -> Int {
  (dash.start - max(@next, earliest)).abs() - @cycle_offset.abs()
}

spec fn Rhythm.nudge_limit(self) -> Int {
  if @trust is :adrift { 50_000 } else { 25_000 }
}

// The farthest that a locked rhythm's doubted beat can be from its own.
spec fn Rhythm.doubt_limit(self) -> Int {
  doubt = @doubt else return 0
  if @trust.lock is :locked {
    gate_limit(@pattern) + doubt.age.dashes * (@pattern.dash / 8)
  } else {
    0
  }
}

// Says whether a rhythm has this pattern, and has learned nothing from any mark.
pub spec fn Rhythm.is_new(self, pattern: Pattern) -> Bool {
  @pattern == pattern
    and @requested is none
    and @trust.lock is not :locked
    and @stray is none
    and @doubt is none
    and not @trust.is_sure
    and @survey == Survey()
}

// Lets a claim in another module compare all the rest of a rhythm.
pub spec fn Rhythm.without_request(self) -> Rhythm { Rhythm { ..self, requested: none } }
