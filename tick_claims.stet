// What `Driver.tick` claims, a subject at a time. In each, `self` is the driver after the tick.
part of stripe

// The position and the speed come from the pulses of these readings.
spec fn Driver.has_counted_pulses(self, before: Driver, reading: Reading) -> Bool {
  @wheel.total_pulses == before.wheel.total_pulses + reading.pulses
    and @wheel.log == before.wheel.log + [Int(reading.pulses)]
}

// Marks are made from the road that the sensor crossed, and from how bright that was. Held road
// counts as bare.
spec fn Driver.has_scanned_road(self, before: Driver, reading: Reading) -> Bool {
  @marks == before.marks.scanned(
    before.position() + @rig.sensor_lead,
    @position() + @rig.sensor_lead,
    reading.reflectance >= @rig.bright_from and @holds.since is none,
    before.pattern(),
  )
}

// The rhythm takes any mark that has ended, tries the one that hasn't, and may plan a dash.
spec fn Driver.has_stepped_rhythm(self, before: Driver) -> Bool {
  finished = if @marks.current is none { before.marks.current } else { none }
  followed = before.rhythm.after_follow(finished).after_confirm_hidden_dash(finished)
  sensed = followed.after_measure(finished).after_try_lock(@marks.current)
  if before.has_room_in_plan() {
    placing =
      sensed.after_plan_dash(@reach().farthest(@rig.bead_margin), @sensor_at(), @marks.current)
    @rhythm == placing.rhythm
      and if placing.dash is some(dash) and @is_too_early(dash) {
        @plan.get(before.plan.count) == Dash { ..dash, end: dash.start }
      } else {
        @plan.get(before.plan.count) == placing.dash
      }
  } else {
    @rhythm == sensed and @plan.count == before.plan.count
  }
}

// A planned dash never changes.
spec fn Driver.has_kept_planned_dashes(self, before: Driver) -> Bool {
  every number in max(@plan.count - plan.capacity, 0)..before.plan.count {
    @plan.get(number) == before.plan.get(number)
  }
}

// The pattern only changes as a dash is added, and that dash is at least half a gap past the one
// before. It's whole, unless it's too early to be sprayed at all.
spec fn Driver.has_changed_only_by_whole_dash(self, before: Driver) -> Bool {
  if @plan.count == before.plan.count {
    @pattern() == before.pattern()
      and @rhythm.requested == before.rhythm.requested
      and @rhythm.earliest >= before.rhythm.earliest
  } else {
    @plan.count == before.plan.count + 1
      and @pattern() == (before.rhythm.requested else before.pattern())
      and @plan.get(before.plan.count) is some(dash)
      and dash.end - dash.start == if @is_too_early(dash) { 0 } else { @pattern().dash }
      and dash.pattern == @pattern()
      and dash.start >= before.rhythm.earliest
      and @rhythm.earliest == dash.start + @pattern().dash + @pattern().gap / 2
  }
}

// No gun misses the start of the next dash because it isn't planned yet. It's added by the time
// that either valve would have to open for it, if the plan has room.
spec fn Driver.has_planned_in_time(self, before: Driver) -> Bool {
  speed = @wheel.speed()
  is_needed = @position() + speed * @rig.paint.open_delay >= @rhythm.beat.next
    or @position() - @rig.bead_trail + speed * @rig.beads.open_delay
      >= @rhythm.beat.next - @rig.bead_margin
  if is_needed and before.has_room_in_plan() and @rhythm.trust is not :waiting {
    @plan.count > before.plan.count
  }
}

// A dash is judged once, at the measured speed, as soon as either valve would have to open for what
// the holds leave of it and its margin.
spec fn Driver.has_judged_in_time(self, before: Driver) -> Bool {
  speed = @wheel.speed()
  sensor = @position() + @rig.sensor_lead
  first_spray = Reach {
    paint: @position() + speed * @rig.paint.open_delay,
    beads: @position() - @rig.bead_trail + speed * @rig.beads.open_delay,
  }

  @judge.has_reviewed(before.judge, @plan, @holds, first_spray, sensor, speed)
    and @judge.is_up_to_date(@plan, @holds, first_spray, sensor)
}

// If a gun is told to spray, the last 128 ms averaged the minimum speed, with a pulse to spare.
// With two to spare, the speed is never what keeps a gun closed.
spec fn Driver.keeps_to_minimum_speed(self, commands: Commands) -> Bool {
  least = @rig.min_speed * 128 * @rig.wheel.pulses
  (if commands.paint or commands.beads {
    (@wheel.recent_pulses - 1) * @rig.wheel.distance >= least
  }) and if (@wheel.recent_pulses - 2) * @rig.wheel.distance >= least { @is_fast_enough }
}

// Each gun is on exactly while its spray would fall on a dash that passed, after its own delays.
// For the bead gun alone, that includes the margins.
spec fn Driver.has_aimed_guns(self, before: Driver, commands: Commands) -> Bool {
  speed = @wheel.speed()
  paint_at = @position()
  beads_at = @position() - @rig.bead_trail
  commands.paint == (@is_fast_enough and is_on_target(before.paint, @judge.passed, paint_at, speed))
    and commands.beads
      == (@is_fast_enough and is_on_target(before.beads, @judge.passed, beads_at, speed))
    and @paint.dash_number == dash_number_after(before.paint, @judge.passed, paint_at, speed)
    and @beads.dash_number == dash_number_after(before.beads, @judge.passed, beads_at, speed)
}

// While the switch is on, each gun is closed in time to stop short of the stretch.
spec fn Driver.stops_short_of_hold(self, commands: Commands) -> Bool {
  held_from = @holds.since else return true
  speed = @wheel.speed()
  (not commands.paint or @position() + speed * @rig.paint.close_delay < held_from)
    and (not commands.beads
      or @position() - @rig.bead_trail + speed * @rig.beads.close_delay < held_from)
}

// The totals are worked out from the very commands that are returned.
spec fn Driver.has_metered(self, before: Driver, commands: Commands) -> Bool {
  moved = @position() - before.position()
  @paint_meter.log == before.paint_meter.log + [Tick { moved, is_on: commands.paint }]
    and @bead_meter.log == before.bead_meter.log + [Tick { moved, is_on: commands.beads }]
}

// The rest are terms that those use.

spec fn Driver.has_room_in_plan(self) -> Bool {
  @plan.count - plan.capacity
    < @judge.left_out + @judge.held_back + min(@paint.dash_number, @beads.dash_number)
}

spec fn is_on_target(before: Gun, planned: Plan, nozzle: Int, speed: Int) -> Bool {
  before.target(planned) is some(dash)
    and (before.is_on or nozzle + speed * before.valve.open_delay >= dash.start)
    and nozzle + speed * before.valve.close_delay < dash.end
    and dash.start < dash.end
}

// A gun moves on to the next dash once it's time to close for its own, or nothing is left of that.
spec fn dash_number_after(before: Gun, planned: Plan, nozzle: Int, speed: Int) -> Int {
  dash = before.target(planned) else return before.dash_number
  before.dash_number
    + Int(nozzle + speed * before.valve.close_delay >= dash.end or dash.start >= dash.end)
}
