// One patch on an even old line, from the start of a run to its end, through `tick`.
part of proved

// An even old line that runs on forever, with one bright patch of any size in any place.
pub data OldLine { pattern: Pattern, first: Length, worn_away: List<Int>, patch: Mark }

fn OldLine.is_bright(self, at: Int) -> Bool {
  claim result == @shows_paint(at)

  along = at - @first
  cycle = @pattern.cycle()
  @patch.start <= at < @patch.end
    or (along >= 0 and along % cycle < @pattern.dash and not @worn_away.has(along / cycle))
}

spec fn OldLine.shows_paint(self, at: Int) -> Bool {
  along = at - @first
  cycle = @pattern.dash + @pattern.gap
  @patch.start <= at < @patch.end
    or (along >= 0 and along % cycle < @pattern.dash and not @worn_away.has(along / cycle))
}

spec fn OldLine.start(self, number: Int) -> Int { @first + number * (@pattern.dash + @pattern.gap) }

// Says whether an old dash is still there, and at least half a dash from the patch.
spec fn OldLine.is_clear(self, number: Int) -> Bool {
  room = @pattern.dash / 2
  not @worn_away.has(number)
    and (@patch.end + room <= @start(number)
      or @patch.start >= @start(number) + @pattern.dash + room)
}

// Repaints the line from its first dash. The truck goes `moves[n]` micrometers in millisecond n,
// and its wheel only counts whole pulses of that.
//
// Every new dash starts within 50 mm of its old one, worn away or not. Only the one beside the
// patch can be farther, by a quarter of a dash at most.
pub fn repaint_even_line(rig: Rig, line: OldLine, moves: [u16]) -> Driver {
  // A pulse is at most 5 mm, and the truck keeps to 7 m/s.
  proved require rig.wheel.distance <= 5000 * rig.wheel.pulses
  proved require every moved in moves { moved <= 7000 }

  // The sensor starts before the line, and sees a fifth of a dash before a valve has to open.
  proved require rig.bright_from > 0 and rig.sensor_lead < line.first
  proved require rig.sensor_lead
    >= 12_000 * max(rig.paint.open_delay, rig.beads.open_delay)
      + line.pattern.dash / 5
      + max(rig.bead_margin - rig.bead_trail, 0)

  // Dashes are at least 750 mm, and gaps no shorter. Of any three old dashes, one is clear.
  proved require 750_000 <= line.pattern.dash <= line.pattern.gap
  proved require line.has_enough_dashes()

  claim succeeds == rig.takes(line.pattern)
  claim if succeeds { line.is_repainted(result.plan) }

  // Every dash is planned: the sensor is never a cycle past one that hasn't been planned.
  claim if succeeds {
    result.position() + rig.sensor_lead < line.start(result.plan.count + 1)
  }

  var driver = Driver(rig, line.pattern, :after(line.first)), traveled = 0
  spec var progress = Progress { last_dash: -1, has_passed_patch: false, seen: rig.sensor_lead }
  for moved in moves {
    invariant driver.rig == rig and is_slow(driver.wheel) and traveled >= 0
    invariant driver.wheel.total_pulses == traveled * rig.wheel.pulses / rig.wheel.distance
    invariant driver.position() >= traveled - 5000
    invariant line.is_followed_by(driver, progress) and progress.seen <= traveled + rig.sensor_lead

    spec before = driver
    due = (traveled + moved) * rig.wheel.pulses / rig.wheel.distance
    pulses = u8(due - driver.wheel.total_pulses)
    proof pulses_fit_move(rig.wheel, traveled, moved)
    traveled += moved
    at = traveled + rig.sensor_lead
    tick_on_line(edit driver, line, pulses, at, proof_only(progress))
    spec progress = line.advance(progress, before, driver, at)
  }

  driver
}

// README.md's rig and line meet all of that law's conditions, with any patch up to 60 ft long
// and any bead margin up to 4 ft.
pub fn repaint_county_highway(
  bead_margin: Length,
  first: Length,
  patch: Mark,
  moves: [u16],
) -> Driver {
  proved require bead_margin <= 4 * 304_800
  proved require first > county_rig.sensor_lead and patch.end - patch.start <= 60 * 304_800
  proved require every moved in moves { moved <= 7000 }

  claim succeeds

  pattern = Pattern { dash: feet(10), gap: feet(30) }
  repaint_even_line(
    Rig { ..county_rig, bead_margin },
    OldLine { pattern, first, worn_away: [], patch },
    moves,
  )
}

// Gives the driver one reading, with the sensor really at `at`.
fn tick_on_line(
  edit driver: Driver,
  line: OldLine,
  pulses: u8,
  at: Int,
  progress: ProofOnly<Progress>,
) {
  spec rig = old driver.rig
  spec from = sensor_of(old driver)
  spec to = (old driver.wheel.total_pulses + pulses) * rig.wheel.distance / rig.wheel.pulses
    + rig.sensor_lead

  proved require is_ordinary(line.pattern) and line.has_enough_dashes() and rig.bright_from > 0
  proved require rig.sensor_lead
    >= blur * max(rig.paint.open_delay, rig.beads.open_delay)
      + line.pattern.dash / 5
      + max(rig.bead_margin - rig.bead_trail, 0)
  proved require rig.takes(line.pattern)
  proved require line.is_followed_by(driver, progress) and is_slow(driver.wheel)
  proved require pulses <= most_pulses(rig.wheel)
    and progress.seen <= at
    and to <= at <= from + blur

  claim driver.rig == rig and driver.wheel.total_pulses == old driver.wheel.total_pulses + pulses
  claim sensor_of(driver) == to and is_slow(driver.wheel)
  claim line.is_followed_by(driver, line.advance(progress, old driver, driver, at))

  before = copy driver
  is_bright = line.is_bright(at)
  _ = driver.tick(Reading { pulses, reflectance: if is_bright { 65_535 } else { 0 } })

  // The rest goes over what that tick did, a step at a time.
  scanned = before.marks.scanned(before.sensor_at(), driver.sensor_at(), is_bright, line.pattern)
  current = scanned.current
  finished = if current is none { before.marks.current } else { none }
  followed = before.rhythm.after_follow(finished)
  confirmed = followed.after_confirm_hidden_dash(finished)
  measured = confirmed.after_measure(finished)
  sensed = measured.after_try_lock(current)
  speed = driver.wheel.speed()
  reach = driver.reach().farthest(driver.rig.bead_margin)
  placing = sensed.after_plan_dash(reach, driver.sensor_at(), current)

  spec scene = line.scene(progress)
  spec present = line.present(progress.last_dash)
  spec since = before.plan.count - progress.last_dash
  spec next_progress = line.advance(progress, before, driver, at)
  spec next_scene = line.scene(next_progress)
  spec next_since = before.plan.count - next_progress.last_dash

  prove sensor_of(driver) == to and from <= to and scanned == driver.marks
  proof scene_is_true(line, progress, at)
  proof scene_is_true(line, next_progress, at)
  proof sensed_is_allowed(scene, present, before.marks, from, progress.seen)
  if driver.position() > before.position() {
    proof scan_keeps_sensed(
      scene,
      present,
      before.marks,
      scanned,
      before.sensor_at(),
      driver.sensor_at(),
      progress.seen,
      at,
      is_bright,
    )
  }

  proof sensed_is_allowed(
    next_scene,
    line.present(next_progress.last_dash),
    scanned,
    to,
    next_progress.seen,
  )
  if finished is some(mark) {
    proof mark_keeps_track(scene, before.rhythm, followed, since, mark, from, to)
    prove next_scene.is_tracked(followed, next_since, current, to)
    proof confirming_keeps_track(next_scene, followed, confirmed, next_since, mark, to)
    prove confirmed.survey == before.rhythm.survey
    proof survey_keeps_line(line, progress, confirmed, measured, mark, to)
    proof measuring_keeps_track(next_scene, confirmed, measured, next_since, mark, to)
  } else if driver.position() > before.position() {
    // No mark has ended, so the one under the sensor can only have grown.
    proof growth_keeps_track(scene, followed, since, before.marks.current, current, from, to)
  }

  prove next_scene.is_tracked(measured, next_since, current, to)
  proof locking_keeps_track(next_scene, measured, sensed, next_since, current, to)

  proof slow_wheel_is_under_limit(driver.wheel)
  prove speed <= blur

  // So the sensor sees a fifth of each dash before it has to be placed.
  prove reach <= to - line.pattern.dash / 5
  proof placing_keeps_track(
    next_scene,
    sensed,
    placing,
    next_since,
    current,
    driver.sensor_at(),
    reach,
  )

  prove next_scene.start(next_since) == line.start(before.plan.count)

  // The plan is only full while the next dash is still far off.
  oldest = before.done_count()
  if oldest <= before.plan.count - plan.capacity {
    prove line.start(oldest + plan.capacity) <= line.start(before.plan.count)
    prove to <= line.start(before.plan.count)
  }

  prove driver.wheel.position < line.start(driver.plan.count + 1) - line.pattern.gap / 4
  proof trials_stay_in_place(
    line,
    before.judge,
    driver.judge,
    driver.plan,
    driver.holds,
    driver.reach(),
    to,
    speed,
  )
  proof gun_keeps_up(
    line, before.judge, driver.judge, driver.plan, before.paint.dash_number,
    driver.paint.dash_number, before.wheel.position, driver.wheel.position,
  )
  proof gun_keeps_up(
    line,
    before.judge,
    driver.judge,
    driver.plan,
    before.beads.dash_number,
    driver.beads.dash_number,
    before.wheel.position - rig.bead_trail,
    driver.wheel.position - rig.bead_trail,
  )
}

spec fn OldLine.has_enough_dashes(self) -> Bool {
  opaque
  every n: Int {
    n < 0 or @is_clear(n) or @is_clear(n + 1) or @is_clear(n + 2)
  }
}

spec fn OldLine.is_repainted(self, planned: Plan) -> Bool {
  every n in max(planned.count - plan.capacity, 0)..planned.count {
    planned.get(n) is some(dash)
      and is_in_place(dash, @start(n), @pattern, @patch)
      and dash.pattern == @pattern
  }
}

// How far the sensor has got. `seen` is where it really was when the wheel last gave a pulse.
spec data Progress { last_dash: Int, has_passed_patch: Bool, seen: Int }

spec fn OldLine.scene(self, progress: Progress) -> Scene {
  Scene {
    pattern: @pattern,
    base: @start(progress.last_dash),
    patch: @patch,
    has_passed_dash: progress.last_dash >= 0,
    has_passed_patch: progress.has_passed_patch,
  }
}

spec fn OldLine.present(self, last_dash: Int) -> Present {
  Present {
    first: not @worn_away.has(last_dash + 1),
    second: not @worn_away.has(last_dash + 2),
    third: not @worn_away.has(last_dash + 3),
  }
}

spec fn OldLine.advance(
  self,
  progress: Progress,
  before: Driver,
  after: Driver,
  at: Int,
) -> Progress {
  if after.wheel.position == before.wheel.position { return progress }
  moved_on = Progress { ..progress, seen: at }
  mark = before.marks.current else return moved_on
  scene = @scene(progress)
  if after.marks.current is not none {
    moved_on
  } else if scene.is_old_dash(mark, sensor_of(after)) {
    Progress { ..moved_on, last_dash: progress.last_dash + scene.slot_of(mark) }
  } else {
    Progress { ..moved_on, has_passed_patch: true }
  }
}

spec fn sensor_of(driver: Driver) -> Int { driver.wheel.position + driver.rig.sensor_lead }

// The journey's invariant. The guns keep up with the plan, so it has room when a dash is due.
spec fn OldLine.is_followed_by(self, driver: Driver, progress: Progress) -> Bool {
  scene = @scene(progress)
  sensor = sensor_of(driver)
  since = driver.plan.count - progress.last_dash
  progress.last_dash >= -1
    and scene.is_sensed(@present(progress.last_dash), driver.marks, sensor, progress.seen)
    and scene.is_tracked(driver.rhythm, since, driver.marks.current, sensor)
    and scene.is_timely(since, sensor)
    and not scene.would_lock(driver.rhythm, driver.marks.current)
    and @count_patches(driver.rhythm.survey) <= Int(progress.has_passed_patch)
    and @is_repainted(driver.plan)
    and driver.asked_start == @first
    and driver.holds.since is none
    and driver.holds.log.size == 0
    and driver.judge.held_back == 0
    and driver.judge.log.size == driver.judge.passed.count + driver.judge.left_out
    and @has_trials_in_place(driver.judge.log)
    and @is_keeping_up(driver.paint.dash_number + driver.judge.left_out, driver.wheel.position)
    and @is_keeping_up(
      driver.beads.dash_number + driver.judge.left_out,
      driver.wheel.position - driver.rig.bead_trail,
    )
}

// Says whether a mark is one of the line's dashes, as the sensor sees them.
spec fn OldLine.is_dash(self, mark: Mark) -> Bool {
  (mark.start - @first + blur).floor_mod(@pattern.dash + @pattern.gap) < blur
    and (mark.end - mark.start - @pattern.dash).abs() <= blur
}

spec fn OldLine.count_patches(self, survey: Survey) -> Int {
  @patches_in(survey.marks[0])
    + @patches_in(survey.marks[1])
    + @patches_in(survey.marks[2])
    + @patches_in(survey.marks[3])
    + @patches_in(survey.marks[4])
}

spec fn OldLine.patches_in(self, entry: Mark?) -> Int {
  Int(entry is some(mark) and not @is_dash(mark))
}

// At most one of the survey's marks has the patch in it, so one of a row's two pairs is exact.
proof fn survey_keeps_line(
  line: OldLine,
  progress: Progress,
  before: Rhythm,
  after: Rhythm,
  mark: Mark,
  sensor: Int,
) {
  spec is_old_dash = line.scene(progress).is_old_dash(mark, sensor)

  require is_ordinary(line.pattern), before.pattern == line.pattern
  require line.count_patches(before.survey) <= Int(progress.has_passed_patch)
  require is_old_dash or not progress.has_passed_patch
  require before.after_measure(mark) returns _, after == before.after_measure(mark)

  claim line.count_patches(after.survey) <= Int(progress.has_passed_patch or not is_old_dash)
  claim has_only_exact_rows(after.survey, line.pattern)

  spec cycle = line.pattern.dash + line.pattern.gap
  if is_old_dash {
    spec number = progress.last_dash + line.scene(progress).slot_of(mark)
    prove is_seen_edge(mark.start, line.first + number * cycle)
    prove line.is_dash(mark)
  }

  prove every left_out in 0..5 {
    if after.survey.without(left_out) is some(row) {
      are_on_cycle(row.first, row.third, line.pattern)
        or are_on_cycle(row.second, row.last, line.pattern)
    }
  } by {
    if after.survey.without(left_out) is some(row) {
      dashes_are_exact(line, row.first, row.third)

      // Whichever pair has the patch in it, the other doesn't.
      dashes_are_exact(line, row.second, row.last)
    }
  }
}

proof fn dashes_are_exact(line: OldLine, one: Mark, other: Mark) {
  require is_ordinary(line.pattern)

  claim if line.is_dash(one) and line.is_dash(other) { are_on_cycle(one, other, line.pattern) }

  spec cycle = line.pattern.dash + line.pattern.gap
  spec cycles_to_one = (one.start - line.first + blur).floor_div(cycle)
  spec cycles_to_other = (other.start - line.first + blur).floor_div(cycle)
  centered_is_nearest(other.start - one.start, cycle, cycles_to_one - cycles_to_other)
}

spec fn OldLine.is_keeping_up(self, dash_number: Int, nozzle: Int) -> Bool {
  nozzle < @start(dash_number + 1) - @pattern.gap / 4
}

spec fn OldLine.has_trials_in_place(self, log: [Event]) -> Bool {
  opaque
  every n, event in log {
    event is :tried(trial) and @is_keeping_up(n, trial.dash.end + trial.dash.back_margin)
  }
}

proof fn trials_stay_in_place(
  line: OldLine,
  before: Judge,
  after: Judge,
  planned: Plan,
  holds: Holds,
  reach: Reach,
  sensor: Int,
  speed: Int,
) {
  require is_ordinary(line.pattern),
    line.is_repainted(planned),
    4 * before.bead_margin < line.pattern.gap
  require line.has_trials_in_place(before.log),
    after.has_reviewed(before, planned, holds, reach, sensor, speed)
  require holds.since is none,
    holds.log.size == 0,
    before.held_back == 0,
    before.log.size == before.passed.count + before.left_out

  claim line.has_trials_in_place(after.log)
  claim after.held_back == 0 and after.log.size == after.passed.count + after.left_out
}

// A gun that has gone from `was_at` to `nozzle` has either moved on to its next dash, or is short
// of the end of its own and its margin, or is waiting for one that hasn't been judged.
proof fn gun_keeps_up(
  line: OldLine,
  before: Judge,
  after: Judge,
  planned: Plan,
  was_on: Int,
  number: Int,
  was_at: Int,
  nozzle: Int,
) {
  require is_ordinary(line.pattern), line.is_repainted(planned), line.has_trials_in_place(after.log)
  require before.left_out <= after.left_out, was_at <= nozzle <= was_at + blur
  require planned.count - after.left_out - plan.capacity <= number <= after.passed.count
  require number >= 0, after.log.size <= planned.count
  require line.is_keeping_up(was_on + before.left_out, was_at),
    line.is_keeping_up(planned.count, nozzle)
  require nozzle < (planned.get(after.log.size)?.start else nozzle + 1)
  require number > was_on
    or (number == was_on
      and if after.passed.get(number) is some(dash) { nozzle < dash.end + dash.back_margin })

  claim line.is_keeping_up(number + after.left_out, nozzle)

  passed_dash_is_behind(line, after.log, after.paint, after.beads, after.bead_margin, number)
  prove if number > was_on {
    line.start(was_on + before.left_out + 2) <= line.start(number + after.left_out + 1)
  }
}

// A dash that passed is no farther along the line than if all that were left out came before it.
proof fn passed_dash_is_behind(
  line: OldLine,
  log: [Event],
  paint: Valve,
  beads: Valve,
  margin: Int,
  number: Int,
) {
  require line.has_trials_in_place(log)

  spec passed = passing(log, paint, beads, margin)

  claim if 0 <= number < passed.size {
    line.is_keeping_up(
      number + log.size - passed.size,
      passed[number].end + passed[number].back_margin,
    )
  }

  if log.size > 0 {
    passed_dash_is_behind(line, log[..log.size - 1], paint, beads, margin, number)
  }
}

// Within three dashes of the last one, the scene is the line.
proof fn scene_is_true(line: OldLine, progress: Progress, at: Int) {
  require is_ordinary(line.pattern),
    line.has_enough_dashes(),
    -1 <= progress.last_dash < Int.max_value()

  spec scene = line.scene(progress)
  spec present = line.present(progress.last_dash)

  claim scene.has_clear_dash(present)
  claim if (at >= scene.end(0) or progress.last_dash < 0) and at < scene.start(4) {
    line.shows_paint(at) == scene.is_bright(present, at)
  }
}

spec fn most_pulses(calibration: Calibration) -> Int {
  blur * calibration.pulses / calibration.distance
}

// No tick has moved the wheel more than 12 mm.
spec fn is_slow(wheel: Wheel) -> Bool {
  every pulses in wheel.log { pulses <= most_pulses(wheel.calibration) }
}

proof fn slow_wheel_is_under_limit(wheel: Wheel) {
  require is_slow(wheel)

  claim wheel.recent_pulses * wheel.calibration.distance <= 128 * blur * wheel.calibration.pulses

  spec most = most_pulses(wheel.calibration)
  spec latest = wheel.log[max(wheel.log.size - 128, 0)..]
  prove latest.sum() <= latest.size * most
  prove wheel.recent_pulses <= 128 * most
}

// The wheel is less than a pulse behind the truck.
proof fn pulses_fit_move(calibration: Calibration, traveled: Int, moved: Int) {
  require calibration.distance <= 5000 * calibration.pulses, traveled >= 0, 0 <= moved <= 7000

  spec before = traveled * calibration.pulses / calibration.distance
  spec after = (traveled + moved) * calibration.pulses / calibration.distance

  claim after - before <= most_pulses(calibration)
  claim traveled + moved - 5000
    <= after * calibration.distance / calibration.pulses
    <= traveled + moved
}

proof fn mark_keeps_track(
  scene: Scene,
  before: Rhythm,
  after: Rhythm,
  since: Int,
  mark: Mark,
  from: Int,
  to: Int,
) {
  require is_ordinary(scene.pattern), from < to <= from + blur, scene.allows(mark, from)
  require scene.is_old_dash(mark, to) or not scene.has_passed_patch
  require scene.is_tracked(before, since, mark, from), scene.is_timely(since, from)
  require before.after_follow(mark) returns _, after == before.after_follow(mark)

  spec slot = scene.slot_of(mark)

  claim if scene.is_old_dash(mark, to) {
    slot <= since <= slot + 1 and scene.past_dash(slot).is_tracked(after, since - slot, none, to)
  } else {
    scene.past_patch().is_tracked(after, since, none, to)
      and (after.trust.is_sure or after.trust.lock is :free)
  }

  if scene.is_old_dash(mark, to) {
    old_dash_keeps_track(scene, before, after, since, mark, from, to)
  } else {
    patch_keeps_track(scene, before, after, since, mark, from, to)
  }
}
