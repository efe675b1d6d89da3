// Placing each dash when it's due.
part of rhythm

// Returns the next dash, as late as is useful, or none if it can wait. This takes in turn the steps
// that go with a new dash. `reach` is the farthest point that a gun would start on, if it were told
// to open now.
pub fn Rhythm.plan_dash(
  edit self,
  reach: Position,
  sensor: Position,
  under_sensor: Mark?,
) -> Dash? {
  claim if result is some(dash) {
    @pattern == (old @requested else old @pattern)
      and @requested is none
      and dash.end - dash.start == @pattern.dash
      and dash.pattern == @pattern
      and dash.start >= old @earliest
      and @earliest == dash.end + @pattern.gap / 2
  } else {
    identical(self, Rhythm { ..old self, earliest: max(old @earliest, reach) })
  }

  // A dash is never held back past the point where a gun needs it.
  claim if old @trust is not :waiting and reach >= old @beat.next { result is not none }

  // Nor until the sensor could be on the old dash after it, in the pattern that it's to have.
  claim if old @trust is not :waiting {
    coming = old @requested else old @pattern
    if sensor > old @beat.next + coming.dash + coming.gap - gate_limit(coming) {
      result is not none
    }
  }

  // Whatever is under the sensor, it moves a dash by no more than a quarter of its length, from the
  // rhythm's own beat or from one that's in doubt. Add how far that beat's period is from the
  // cycle.
  claim if result is some(dash) {
    shorter = min(old @pattern.dash, @pattern.dash)
    4 * (old @beat).move_past_offset(dash, old @earliest) <= shorter
      or (old @doubt is some(doubt)
        and 4 * doubt.beat.move_past_offset(dash, old @earliest) <= shorter)
  }

  // So the whole move is at most that much more than a doubted beat can be away.
  claim if result is some(dash) {
    cycle_offset = max(old @beat.cycle_offset.abs(), (old @doubt?.beat.cycle_offset else 0).abs())
    moved = (dash.start - max(old @beat.next, old @earliest)).abs()
    4 * (moved - old @doubt_limit() - cycle_offset) <= @pattern.dash
  }

  // Planning only raises a doubt at a change of pattern, and it's as far out as that dash is.
  claim if result is some(dash) and @doubt is some(doubt) {
    if old @requested is not none {
      @trust.lock is :free and doubt.beat.next - @beat.next == dash.start - old @beat.next
    } else {
      old @doubt is some(before)
        and doubt.mark == before.mark
        and doubt.age.dashes == before.age.dashes + 1
    }
  }

  // If the rhythm is sure, the first odd mark moves its dash by no more than that, and not the
  // phase. That holds at a change of pattern too, though the mark's end may then move it in
  // `follow`.
  claim if old @trust.is_sure and result is some(dash) {
    if old @doubt?.is_on_next_dash() else true {
      4 * (old @beat).move_past_offset(dash, old @earliest) <= dash.end - dash.start
        and @beat.next == old @beat.next + @pattern.dash + @pattern.gap + @beat.cycle_offset
    } else {
      // A later one goes where it was due, or on an old dash that starts within 50 mm of there.
      edge = under_sensor?.start else old @beat.next
      if (edge - old @beat.next).abs() <= min(place_limit(old @pattern), place_limit(@pattern)) {
        dash.start == max(old @beat.next, old @earliest) or dash.start == max(edge, old @earliest)
      }
    }
  }

  // With nothing in doubt, a locked rhythm's dash goes on the front edge of a mark that could be an
  // old dash, if that's within half the gate or follows an uneven gap. Otherwise it goes where it
  // was due. One that's adrift may go up to 150 mm from there instead.
  claim if result is some(dash) and old @doubt is none and old @requested is none {
    edge = if old @trust.lock is :locked
        and under_sensor is some(mark)
        and has_dash_size(mark, @pattern)
        and ((mark.start - old @beat.next).abs() <= gate_limit(@pattern) / 2
          or (mark.start - old @beat.next + old @beat.cycle_offset).abs()
            <= uneven_limit(@pattern)) {
      mark.start
    } else {
      old @beat.next
    }

    dash.start == max(edge, old @earliest)
      or (old @trust is :adrift
        and (dash.start - max(old @beat.next, old @earliest)).abs() <= 150_000)
  }

  claim @trust.lock == old @trust.lock or @trust.lock is :free

  // Only a new pattern or the loss of a lock ends being sure here.
  claim if old @requested is none and @trust.lock == old @trust.lock {
    @trust.is_sure == old @trust.is_sure
  }

  start = max(@best_start(under_sensor), @earliest)
  if not @is_due(start, reach, sensor) {
    @earliest = max(@earliest, reach)
    return none
  }

  @change_pattern(start, under_sensor)
  @count_unconfirmed(sensor, under_sensor)
  @place(start)
}

fn Rhythm.is_due(self, start: Position, reach: Position, sensor: Position) -> Bool {
  @trust is not :waiting and (reach >= min(start, @beat.next) or @has_seen_next(sensor))
}

// Returns the dash that starts here, and steps the beats past it.
fn Rhythm.place(edit self, start: Position) -> Dash {
  @beat.step(@pattern)
  if edit @doubt is some(doubt) { doubt.step(@pattern) }
  dash = Dash { start, end: start + @pattern.dash, pattern: @pattern }
  @earliest = dash.end + @pattern.gap / 2
  dash
}

// Says whether the sensor has finished with any mark that could be the next dash. If it has,
// waiting would only let the marks of later dashes move this one.
fn Rhythm.has_seen_next(self, sensor: Position) -> Bool {
  sensor > @beat.next + min(seeing_distance(@pattern), seeing_distance(@requested else @pattern))
}

// How far past a dash's start the sensor has to go, to finish with the longest mark that counts.
fn seeing_distance(pattern: Pattern) -> Int {
  pattern.dash + gate(pattern) + marks.widest_hole(pattern)
}
