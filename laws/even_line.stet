// One patch on an even old line, from the start of a run to its end, through `tick`.
//
// This file has the law, and even_line/ has its proof. Start there at tick.stet, which puts
// together the lemmas about the wheel, the sensor, the rhythm (tracking, with loop and survey) and
// the guns.
part of proved

// An even old line that runs on forever, with one bright patch of any size in any place.
pub data OldLine { pattern: Pattern, first: Length, worn_away: List<Int>, patch: Mark }

// Repaints the line from its first dash. The truck goes `moves[n]` micrometers in millisecond n,
// and its wheel only counts whole pulses of that.
//
// Every new dash starts within 50 mm of its old one, worn away or not. Only the one beside the
// patch can be farther, by a quarter of a dash at most.
pub fn repaint_even_line(rig: Rig, line: OldLine, moves: [u16]) -> Driver {
  // A pulse is at most 5 mm, and the truck keeps to 7 m/s.
  proved require rig.wheel.distance <= 5000 * rig.wheel.pulses
  proved require every moved in moves { moved <= 7000 }

  // The sensor starts before the line, and sees a fifth of a dash before a valve has to open.
  proved require rig.bright_from > 0 and rig.sensor_lead < line.first
  proved require rig.sensor_lead
    >= 12_000 * max(rig.paint.open_delay, rig.beads.open_delay)
      + line.pattern.dash / 5
      + max(rig.bead_margin - rig.bead_trail, 0)

  // Dashes are at least 750 mm, and gaps no shorter. Of any three old dashes, one is clear.
  proved require 750_000 <= line.pattern.dash <= line.pattern.gap
  proved require line.has_enough_dashes()

  claim succeeds == rig.takes(line.pattern)
  claim if succeeds { line.is_repainted(result.plan) }

  // Every dash is planned: the sensor is never a cycle past one that hasn't been planned.
  claim if succeeds {
    result.position() + rig.sensor_lead < line.start(result.plan.count + 1)
  }

  var driver = Driver(rig, line.pattern, :after(line.first)), traveled = 0
  spec var progress = Progress { last_dash: -1, has_passed_patch: false, seen: rig.sensor_lead }
  for moved in moves {
    invariant driver.rig == rig and is_slow(driver.wheel) and traveled >= 0
    invariant driver.wheel.total_pulses == traveled * rig.wheel.pulses / rig.wheel.distance
    invariant driver.position() >= traveled - 5000
    invariant line.is_followed_by(driver, progress) and progress.seen <= traveled + rig.sensor_lead

    spec before = driver
    due = (traveled + moved) * rig.wheel.pulses / rig.wheel.distance
    pulses = u8(due - driver.wheel.total_pulses)
    proof pulses_fit_move(rig.wheel, traveled, moved)
    traveled += moved
    at = traveled + rig.sensor_lead
    tick_on_line(edit driver, line, pulses, at, proof_only(progress))
    spec progress = line.advance(progress, before, driver, at)
  }

  driver
}

// README.md's rig and line meet all of that law's conditions, with any patch up to 60 ft long
// and any bead margin up to 4 ft.
pub fn repaint_county_highway(
  bead_margin: Length,
  first: Length,
  patch: Mark,
  moves: [u16],
) -> Driver {
  proved require bead_margin <= 4 * 304_800
  proved require first > county_rig.sensor_lead and patch.end - patch.start <= 60 * 304_800
  proved require every moved in moves { moved <= 7000 }

  claim succeeds

  pattern = Pattern { dash: feet(10), gap: feet(30) }
  repaint_even_line(
    Rig { ..county_rig, bead_margin },
    OldLine { pattern, first, worn_away: [], patch },
    moves,
  )
}

// The rest are the terms that the law uses.

fn OldLine.is_bright(self, at: Int) -> Bool {
  claim result == @shows_paint(at)

  along = at - @first
  cycle = @pattern.cycle()
  @patch.start <= at < @patch.end
    or (along >= 0 and along % cycle < @pattern.dash and not @worn_away.has(along / cycle))
}

spec fn OldLine.shows_paint(self, at: Int) -> Bool {
  along = at - @first
  cycle = @pattern.dash + @pattern.gap
  @patch.start <= at < @patch.end
    or (along >= 0 and along % cycle < @pattern.dash and not @worn_away.has(along / cycle))
}

spec fn OldLine.start(self, number: Int) -> Int { @first + number * (@pattern.dash + @pattern.gap) }

// Says whether an old dash is still there, and at least half a dash from the patch.
spec fn OldLine.is_clear(self, number: Int) -> Bool {
  room = @pattern.dash / 2
  not @worn_away.has(number)
    and (@patch.end + room <= @start(number)
      or @patch.start >= @start(number) + @pattern.dash + room)
}

spec fn OldLine.has_enough_dashes(self) -> Bool {
  opaque
  every n: Int {
    n < 0 or @is_clear(n) or @is_clear(n + 1) or @is_clear(n + 2)
  }
}

spec fn OldLine.is_repainted(self, planned: Plan) -> Bool {
  every n in max(planned.count - plan.capacity, 0)..planned.count {
    planned.get(n) is some(dash)
      and is_in_place(dash, @start(n), @pattern, @patch)
      and dash.pattern == @pattern
  }
}

// A new dash starts within 50 mm of its old one, or a quarter of a dash more beside the patch.
pub spec fn is_in_place(dash: Dash, start: Int, pattern: Pattern, patch: Mark) -> Bool {
  leeway = if is_beside(patch, start, pattern) { pattern.dash / 4 } else { 0 }
  (dash.start - start).abs() <= 50_000 + leeway and dash.end == dash.start + pattern.dash
}

// Says whether the patch starts within half a gap of the old dash that starts at `start`.
pub spec fn is_beside(patch: Mark, start: Int, pattern: Pattern) -> Bool {
  start - pattern.gap / 2 <= patch.start < start + pattern.dash + pattern.gap / 2
}
