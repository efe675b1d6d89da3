// What's true of the driver at each point of an even old line with one patch, and why one tick
// keeps it true.
part of proved

// How far the sensor has got. `seen` is where it really was when the wheel last gave a pulse.
spec data Progress { last_dash: Int, has_passed_patch: Bool, seen: Int }

// The journey's invariant. The guns keep up with the plan, so it has room when a dash is due.
spec fn OldLine.is_followed_by(self, driver: Driver, progress: Progress) -> Bool {
  scene = @scene(progress)
  sensor = sensor_of(driver)
  since = driver.plan.count - progress.last_dash
  progress.last_dash >= -1
    and scene.is_sensed(@present(progress.last_dash), driver.marks, sensor, progress.seen)
    and scene.is_tracked(driver.rhythm, since, driver.marks.current, sensor)
    and scene.is_timely(since, sensor)
    and not scene.would_lock(driver.rhythm, driver.marks.current)
    and @count_patches(driver.rhythm.survey) <= Int(progress.has_passed_patch)
    and @is_repainted(driver.plan)
    and driver.asked_start == @first
    and driver.holds.since is none
    and driver.holds.log.size == 0
    and driver.judge.held_back == 0
    and driver.judge.log.size == driver.judge.passed.count + driver.judge.left_out
    and @has_trials_in_place(driver.judge.log)
    and @is_keeping_up(driver.paint.dash_number + driver.judge.left_out, driver.wheel.position)
    and @is_keeping_up(
      driver.beads.dash_number + driver.judge.left_out,
      driver.wheel.position - driver.rig.bead_trail,
    )
}

// Gives the driver one reading, with the sensor really at `at`.
fn tick_on_line(
  edit driver: Driver,
  line: OldLine,
  pulses: u8,
  at: Int,
  progress: ProofOnly<Progress>,
) {
  spec rig = old driver.rig
  spec from = sensor_of(old driver)
  spec to = (old driver.wheel.total_pulses + pulses) * rig.wheel.distance / rig.wheel.pulses
    + rig.sensor_lead

  proved require is_ordinary(line.pattern) and line.has_enough_dashes() and rig.bright_from > 0
  proved require rig.sensor_lead
    >= blur * max(rig.paint.open_delay, rig.beads.open_delay)
      + line.pattern.dash / 5
      + max(rig.bead_margin - rig.bead_trail, 0)
  proved require rig.takes(line.pattern)
  proved require line.is_followed_by(driver, progress) and is_slow(driver.wheel)
  proved require pulses <= most_pulses(rig.wheel)
    and progress.seen <= at
    and to <= at <= from + blur

  claim driver.rig == rig and driver.wheel.total_pulses == old driver.wheel.total_pulses + pulses
  claim sensor_of(driver) == to and is_slow(driver.wheel)
  claim line.is_followed_by(driver, line.advance(progress, old driver, driver, at))

  before = copy driver
  is_bright = line.is_bright(at)
  _ = driver.tick(Reading { pulses, reflectance: if is_bright { 65_535 } else { 0 } })

  // The rest goes over what that tick did, a step at a time.
  scanned = before.marks.scanned(before.sensor_at(), driver.sensor_at(), is_bright, line.pattern)
  current = scanned.current
  finished = if current is none { before.marks.current } else { none }
  followed = before.rhythm.after_follow(finished)
  confirmed = followed.after_confirm_hidden_dash(finished)
  measured = confirmed.after_measure(finished)
  sensed = measured.after_try_lock(current)
  speed = driver.wheel.speed()
  reach = driver.reach().farthest(driver.rig.bead_margin)
  placing = sensed.after_plan_dash(reach, driver.sensor_at(), current)

  spec scene = line.scene(progress)
  spec present = line.present(progress.last_dash)
  spec since = before.plan.count - progress.last_dash
  spec next_progress = line.advance(progress, before, driver, at)
  spec next_scene = line.scene(next_progress)
  spec next_since = before.plan.count - next_progress.last_dash

  prove sensor_of(driver) == to and from <= to and scanned == driver.marks
  proof scene_is_true(line, progress, at)
  proof scene_is_true(line, next_progress, at)
  proof sensed_is_allowed(scene, present, before.marks, from, progress.seen)
  if driver.position() > before.position() {
    proof scan_keeps_sensed(
      scene,
      present,
      before.marks,
      scanned,
      before.sensor_at(),
      driver.sensor_at(),
      progress.seen,
      at,
      is_bright,
    )
  }

  proof sensed_is_allowed(
    next_scene,
    line.present(next_progress.last_dash),
    scanned,
    to,
    next_progress.seen,
  )
  if finished is some(mark) {
    proof mark_keeps_track(scene, before.rhythm, followed, since, mark, from, to)
    proof confirming_keeps_track(next_scene, followed, confirmed, next_since, mark, to)
    proof survey_keeps_line(line, progress, confirmed, measured, mark, to)
    proof measuring_keeps_track(next_scene, confirmed, measured, next_since, mark, to)
  } else if driver.position() > before.position() {
    // No mark has ended, so the one under the sensor can only have grown.
    proof growth_keeps_track(scene, followed, since, before.marks.current, current, from, to)
  }

  // Whether or not a mark ended, the rhythm is on track when it comes to try a lock.
  prove next_scene.is_tracked(measured, next_since, current, to)
  proof locking_keeps_track(next_scene, measured, sensed, next_since, current, to)

  proof slow_wheel_is_under_limit(driver.wheel)
  prove speed <= blur

  // So the sensor sees a fifth of each dash before it has to be placed.
  prove reach <= to - line.pattern.dash / 5
  proof planning_keeps_track(
    next_scene,
    sensed,
    placing,
    next_since,
    current,
    driver.sensor_at(),
    reach,
  )

  prove next_scene.start(next_since) == line.start(before.plan.count)

  // The plan is only full while the next dash is still far off.
  oldest = before.done_count()
  if oldest <= before.plan.count - plan.capacity {
    prove line.start(oldest + plan.capacity) <= line.start(before.plan.count)
    prove to <= line.start(before.plan.count)
  }

  proof plan_stays_repainted(line, before.plan, driver.plan)
  proof trials_stay_in_place(
    line,
    before.judge,
    driver.judge,
    driver.plan,
    driver.holds,
    driver.reach(),
    to,
    speed,
  )
  proof gun_keeps_up(
    line, before.judge, driver.judge, driver.plan, before.paint.dash_number,
    driver.paint.dash_number, before.wheel.position, driver.wheel.position,
  )
  proof gun_keeps_up(
    line,
    before.judge,
    driver.judge,
    driver.plan,
    before.beads.dash_number,
    driver.beads.dash_number,
    before.wheel.position - rig.bead_trail,
    driver.wheel.position - rig.bead_trail,
  )
}

spec fn OldLine.scene(self, progress: Progress) -> Scene {
  Scene {
    pattern: @pattern,
    base: @start(progress.last_dash),
    patch: @patch,
    has_passed_dash: progress.last_dash >= 0,
    has_passed_patch: progress.has_passed_patch,
  }
}

spec fn OldLine.present(self, last_dash: Int) -> Present {
  Present {
    first: not @worn_away.has(last_dash + 1),
    second: not @worn_away.has(last_dash + 2),
    third: not @worn_away.has(last_dash + 3),
  }
}

spec fn OldLine.advance(
  self,
  progress: Progress,
  before: Driver,
  after: Driver,
  at: Int,
) -> Progress {
  if after.wheel.position == before.wheel.position { return progress }
  moved_on = Progress { ..progress, seen: at }
  mark = before.marks.current else return moved_on
  scene = @scene(progress)
  if after.marks.current is not none {
    moved_on
  } else if scene.is_old_dash(mark, sensor_of(after)) {
    Progress { ..moved_on, last_dash: progress.last_dash + scene.slot_of(mark) }
  } else {
    Progress { ..moved_on, has_passed_patch: true }
  }
}

spec fn sensor_of(driver: Driver) -> Int { driver.wheel.position + driver.rig.sensor_lead }

// Within three dashes of the last one, the scene is the line.
proof fn scene_is_true(line: OldLine, progress: Progress, at: Int) {
  require is_ordinary(line.pattern),
    line.has_enough_dashes(),
    -1 <= progress.last_dash < Int.max_value()

  spec scene = line.scene(progress)
  spec present = line.present(progress.last_dash)

  claim scene.has_clear_dash(present)
  claim if (at >= scene.end(0) or progress.last_dash < 0) and at < scene.start(4) {
    line.shows_paint(at) == scene.is_bright(present, at)
  }
}

// A tick adds one dash at most, and changes no other.
proof fn plan_stays_repainted(line: OldLine, before: Plan, after: Plan) {
  require line.is_repainted(before), before.count <= after.count <= before.count + 1
  require every n in max(after.count - plan.capacity, 0)..before.count {
    after.get(n) == before.get(n)
  }

  require if after.get(before.count) is some(dash) {
    is_in_place(dash, line.start(before.count), line.pattern, line.patch)
      and dash.pattern == line.pattern
  }

  claim line.is_repainted(after)
}
