// A row of evenly spaced dashes, and how far a mark is from it.
part of rhythm

pub data Beat {
  // Where its next dash starts.
  next: Position,
  // How much longer its cycle is than the pattern's.
  cycle_offset: Int = 0,
}

// Returns the distance from one of its dashes to the next.
fn Beat.period(self, pattern: Pattern) -> Int { pattern.cycle() + @cycle_offset }

fn Beat.step(edit self, pattern: Pattern) { @next += @period(pattern) }

fn within_play(cycle_offset: Int, pattern: Pattern) -> Int {
  cycle_offset.clamp(-play(pattern), play(pattern))
}

// Returns the smallest shift that would put one of the beat's dashes over the whole mark, or
// inside it if the mark is longer. So a dash whose ends have worn off doesn't pull at all.
fn Beat.phase_error(self, mark: Mark, pattern: Pattern) -> Int {
  claim if @is_on(mark, pattern) { result == 0 }
  claim if pattern.dash + pattern.gap + @cycle_offset > 0 {
    result == error_of(mark, pattern, @next, pattern.dash + pattern.gap + @cycle_offset)
  }

  excess = mark.length() - pattern.dash
  period = @period(pattern)
  off_center = (mark.start + excess / 2 - @next + period / 2).floor_mod(period) - period / 2
  off_center.sign() * max(off_center.abs() - excess.abs() / 2, 0)
}

// Returns how late a mark's front edge is for the nearest of the beat's dashes.
fn Beat.front_error(self, mark: Mark, pattern: Pattern) -> Int {
  claim if pattern.dash + pattern.gap + @cycle_offset > 0 {
    result == centered(mark.start - @next, pattern.dash + pattern.gap + @cycle_offset)
  }

  period = @period(pattern)
  (mark.start - @next + period / 2).floor_mod(period) - period / 2
}

// Says whether a mark is in the place of one of the beat's dashes, to within the tolerance.
fn Beat.agrees(self, mark: Mark, pattern: Pattern) -> Bool {
  @phase_error(mark, pattern).abs() <= tolerance(pattern)
}

// Says whether a dash that's this late for the beat could just follow an uneven gap. That goes by
// the pattern's gap, since on an uneven line the gaps so far say nothing about the next.
fn Beat.allows_gap(self, late: Int, pattern: Pattern) -> Bool {
  (late + @cycle_offset).abs() <= max_unevenness(pattern)
}

// Says whether the beat's next dash may be moved to this front edge.
fn Beat.snaps_to(self, edge: Position, snap: Int, pattern: Pattern) -> Bool {
  late = edge - @next
  late.abs() <= snap or (@allows_gap(late, pattern) and (late + @cycle_offset).abs() <= snap)
}
