// Drives the paint and bead guns of a road striping truck.
//
// Make a Driver, and call `tick` once a millisecond with what the truck measured. Lengths are in
// micrometers, times in milliseconds, and speeds in millimeters a second.

pub module

part tick_claims

import ./core/gun { Gun }
import ./core/holds { Holds, Stretch }
import ./core/judge { Judge, Reach, can_both_follow }
import ./core/marks { MarkFinder }
import ./core/meter { Meter, Tick }
import ./core/pattern as patterns
import ./core/plan { Dash, Plan }
import ./core/rhythm { Rhythm }
import ./core/units { Position }
import ./core/wheel { Wheel }

pub type Length = units.Length
pub type Speed = units.Speed
pub type Pattern = patterns.Pattern
pub type Calibration = wheel.Calibration
pub type FirstDash = rhythm.FirstDash
pub type Valve = gun.Valve

pub fn millimeters(count: Int) -> Int { count * 1000 }
pub fn inches(count: Int) -> Int { count * 25_400 }
pub fn feet(count: Int) -> Int { inches(count * 12) }

// How a truck is built.
pub data Rig {
  wheel: Calibration,
  // How far the sensor is ahead of the paint gun, and the bead gun behind it.
  sensor_lead: Length,
  bead_trail: Length,
  paint: Valve,
  beads: Valve,
  // Both guns are closed below this speed.
  min_speed: u16,
  // The lowest reflectance that counts as paint.
  bright_from: u16,
  // How far the beads run past each end of a dash's paint.
  bead_margin: Length = 0,
}

// Returns the highest speed at which this rig paints a pattern, or none if its valves have no
// delay.
pub fn Rig.top_speed(self, pattern: Pattern) -> Speed? {
  claim if result is some(top) {
    @follows(pattern, top) and not @follows(pattern, top + 1)
  } else {
    @paint.open_delay + @paint.close_delay + @beads.open_delay + @beads.close_delay == 0
  }

  judge.top_speed(@paint, @beads, @bead_margin, pattern.dash, pattern.gap)
}

spec fn Rig.follows(self, pattern: Pattern, speed: Int) -> Bool {
  can_both_follow(@paint, @beads, @bead_margin, pattern.dash, pattern.gap, speed)
}

// What the truck measured in one millisecond.
pub data Reading { pulses: u8, reflectance: u16 }

// Which valves to hold open until the next tick.
pub data Commands { paint: Bool, beads: Bool }

// How to go on after a hold: in the same rhythm, or with a new line. That either waits for the
// second old dash past the held stretch, or starts afresh at its end.
pub type Resume = in_step | on_old_line | afresh

// What has come out of the guns so far, and how many dashes the truck was too fast for.
pub data Totals {
  paint_microliters: Int,
  bead_milligrams: Int,
  painted_length: Int,
  dashes_left_out: Int = 0,
}

// The pattern repeats so often that the driver couldn't remember all of its dashes between the
// sensor and the bead gun.
pub data TooFine { shortest_cycle: Int }

TooFine is Shown {
  fn text(self) -> Text {
    "on this rig, a dash and its gap must add up to at least {@shortest_cycle} micrometers"
  }
}

// The pattern's gap is four bead margins or less. Dashes can come half a gap apart, so their beads
// could meet.
pub data GapTooShort { four_margins: Int }

GapTooShort is Shown {
  fn text(self) -> Text {
    "on this rig, a gap must be over {@four_margins} micrometers, which is four bead margins"
  }
}

// A driver refuses any other pattern.
internal spec fn Rig.takes(self, pattern: Pattern) -> Bool {
  pattern.gap > 4 * @bead_margin and 15 * (pattern.dash + pattern.gap) >= @sensor_lead + @bead_trail
}

pub type Driver {
  pub readonly rig: Rig,
  // Where the first dash was asked for, until a release begins a new line.
  internal readonly asked_start: Length?,
  internal readonly wheel: Wheel,
  internal readonly marks: MarkFinder,
  internal readonly rhythm: Rhythm,
  internal readonly plan: Plan,
  internal readonly holds: Holds,
  internal readonly judge: Judge,
  internal readonly paint: Gun,
  internal readonly beads: Gun,
  paint_meter: Meter,
  bead_meter: Meter,
  is_fast_enough: Bool = false,
}
  claim @wheel.calibration == @rig.wheel
    and @paint.valve == @rig.paint
    and @beads.valve == @rig.beads
  claim @beads.sprays_margins and not @paint.sprays_margins
  claim @judge.paint == @rig.paint
    and @judge.beads == @rig.beads
    and @judge.bead_margin == @rig.bead_margin
  claim @paint_meter.valve == @rig.paint and @bead_meter.valve == @rig.beads

  // The length painted is never more than the truck has gone.
  claim 0 <= @paint_meter.length <= @wheel.position

  // Nothing that the guns are to spray lies in a stretch that was ever held.
  claim @judge.keeps_clear(@holds) and @holds.latest() <= @wheel.position + @rig.sensor_lead

  // Nothing that's planned or passed starts more than half a dash before the place asked for.
  claim if @asked_start is some(asked) { @plan.keeps_to(asked) and @judge.passed.keeps_to(asked) }

  // No dash is forgotten before it's left out or held back, or both guns have finished it.
  claim @judge.passed.count + @judge.left_out + @judge.held_back <= @plan.count
  claim @plan.count - @judge.left_out - @judge.held_back - plan.capacity
    <= @paint.dash_number
    <= @judge.passed.count
  claim @plan.count - @judge.left_out - @judge.held_back - plan.capacity
    <= @beads.dash_number
    <= @judge.passed.count

internal spec fn Driver.is_too_early(self, dash: Dash) -> Bool {
  @asked_start is some(asked) and dash.is_well_before(asked)
}

// Makes a driver for a truck that's standing still, with its guns closed.
pub fn Driver.new(rig: Rig, pattern: Pattern, first_dash: FirstDash) -> Driver
    fails TooFine | GapTooShort {
  claim succeeds == rig.takes(pattern)
  claim if succeeds {
    result.position() == 0
      and result.asked_start == (if first_dash is :after(length) { some(length) } else { none })
      and result.wheel.log.size == 0
      and result.holds.since is none
      and result.holds.log.size == 0
      and result.judge.log.size == 0
      and result.paint_meter.log.size == 0
      and result.bead_meter.log.size == 0
  }

  check_fits(pattern, rig)
  Driver {
    rig,
    asked_start: if first_dash is :after(length) { length } else { none },
    wheel: Wheel(rig.wheel),
    marks: MarkFinder(),
    rhythm: Rhythm(pattern, first_dash, rig.sensor_lead),
    plan: Plan(),
    holds: Holds(),
    judge: Judge(rig.paint, rig.beads, rig.bead_margin),
    paint: Gun(rig.paint),
    beads: Gun(rig.beads, sprays_margins: true),
    paint_meter: Meter(rig.paint),
    bead_meter: Meter(rig.beads),
  }
}

fn check_fits(pattern: Pattern, rig: Rig) {
  four_margins = 4 * rig.bead_margin
  if pattern.gap <= four_margins { fail GapTooShort { four_margins } }

  // One of the plan's places is kept for the dash that the last gun is still on.
  shortest_cycle = (rig.sensor_lead + rig.bead_trail).ceil_div(plan.capacity - 1)
  if pattern.cycle() < shortest_cycle { fail TooFine { shortest_cycle } }
}

// Changes to this pattern at the start of the next dash that isn't planned yet. A later request
// replaces one that's still waiting.
pub fn Driver.request(edit self, pattern: Pattern) fails TooFine | GapTooShort {
  claim succeeds == @rig.takes(pattern)

  // A request doesn't touch the dashes that are planned, or the guns.
  claim identical(self, Driver { ..old self, rhythm: @rhythm })
  claim @rhythm.beat.next == old @rhythm.beat.next and @rhythm.earliest == old @rhythm.earliest

  // Unless the guns are waiting for an old line, it changes nothing until that dash is planned.
  claim if old @rhythm.trust is not :waiting {
    identical(@rhythm.without_request(), (old @rhythm).without_request())
  }

  claim @rhythm.trust.lock == old @rhythm.trust.lock
  claim if succeeds {
    (@rhythm.requested else @rhythm.pattern) == pattern
  } else {
    identical(self, old self)
  }

  check_fits(pattern, @rig)
  @rhythm.request(pattern)
}

// Returns the pattern in force. A request only shows here once it has taken effect.
pub fn Driver.pattern(self) -> Pattern { @rhythm.pattern }

// Turns the hold switch on, unless it's on already. Nothing is sprayed from where the sensor is now
// to where it is at the release, and that stretch counts as bare road.
pub fn Driver.hold(edit self) {
  spec sensor = old @position() + old @rig.sensor_lead

  claim if old @holds.since is none {
    @holds.since == sensor
      and @holds.log == old @holds.log
      and @judge.has_cut(old @judge, sensor, @rig.sensor_lead, @wheel.speed())
      and identical(self, Driver { ..old self, holds: @holds, judge: @judge })
  } else {
    identical(self, old self)
  }

  if @is_held() { return }
  start = @sensor_at()
  @holds.begin(start)
  @judge.cut(start, @rig.sensor_lead, @wheel.speed())
}

// Turns the hold switch off, unless it's off already.
pub fn Driver.release(edit self, resume: Resume) {
  spec sensor = old @position() + old @rig.sensor_lead
  spec asked_for = old @rhythm.requested else old @rhythm.pattern

  claim @holds.since is none
  claim if old @holds.since is some(from) {
    @holds.log == old @holds.log + [Stretch { start: from, end: sensor }]
  } else {
    identical(self, old self)
  }

  // In step, nothing else changes. And the position, the guns and the totals always carry on.
  claim if resume is :in_step { identical(self, Driver { ..old self, holds: @holds }) }
  claim identical(self, Driver {
    ..old self,
    asked_start: @asked_start,
    holds: @holds,
    marks: @marks,
    rhythm: @rhythm,
    plan: @plan,
  })

  // A new line remembers nothing of the old one, whose dashes all end by the stretch's start.
  claim if old @holds.since is some(from) and resume is not :in_step {
    @marks == MarkFinder()
      and @asked_start is none
      and @rhythm.is_new(asked_for)
      and @rhythm.earliest >= sensor
      and if resume is :afresh {
        @rhythm.trust.lock is :free
          and @rhythm.beat.next == max(sensor, from + asked_for.gap / 2)
          and @rhythm.earliest == @rhythm.beat.next
      } else {
        @rhythm.trust is :waiting
      }
      and every number in max(@plan.count - plan.capacity, 0)..@plan.count {
        @plan.get(number) is some(dash) and dash.end <= from
      }
  }

  start = @holds.since else return
  end = @sensor_at()
  match resume {
    :in_step => {}
    :on_old_line => @change_line(start, @rhythm.on_old_line(end))
    :afresh => @change_line(start, @rhythm.afresh(start, end))
  }

  @holds.end(end, needed_from: @plan.get(@judge.count())?.start else @rhythm.earliest)
}

// Finishes the old line up to `end`, and forgets all about it.
fn Driver.change_line(edit self, end: Position, new_line: Rhythm) {
  // The old rhythm may still owe a dash that the sensor has crossed, so that's placed as if a gun
  // needed it now.
  while @plan.has_room(oldest_needed: @done_count()) {
    decreases @done_count() + plan.capacity - @plan.count

    dash = @rhythm.plan_dash(reach: @rhythm.beat.next, @sensor_at(), @marks.current) else break
    if dash.start >= end { break }
    @plan.add(@unless_too_early(dash))
  }

  @plan.cut(end)
  @marks = MarkFinder()
  @rhythm = new_line
  @asked_start = none
}

// An old line can bring the rhythm's dashes well before the place asked for the first. Those keep
// their places in the plan, but nothing is left of them to spray.
fn Driver.unless_too_early(self, dash: Dash) -> Dash {
  is_too_early = @asked_start is some(asked) and 2 * (asked - dash.start) > dash.pattern.dash
  if is_too_early { Dash { ..dash, end: dash.start } } else { dash }
}

// Says whether the hold switch is on.
pub fn Driver.is_held(self) -> Bool { @holds.is_on() }

// Call this once every millisecond, even while the truck stands still.
pub fn Driver.tick(edit self, reading: Reading) -> Commands {
  claim never allocates
  claim terminates
  claim @asked_start == old @asked_start and identical(@holds, old @holds)

  // tick_claims.stet spells out each of these, in the same order.
  claim @has_counted_pulses(old self, reading)
  claim @has_scanned_road(old self, reading)
  claim @has_stepped_rhythm(old self)
  claim @has_kept_planned_dashes(old self)
  claim @has_changed_only_by_whole_dash(old self)
  claim @has_planned_in_time(old self)
  claim @has_judged_in_time(old self)
  claim @keeps_to_minimum_speed(result)
  claim @has_aimed_guns(old self, result)
  claim @stops_short_of_hold(result)
  claim @has_metered(old self, result)

  was_at = @wheel.position
  @sense(reading)
  speed = @wheel.speed()
  paint_at = @wheel.position
  beads_at = paint_at - @rig.bead_trail

  // A count can be one pulse more than the wheel really rolled, so one is always doubted. Opening
  // takes another, so that the guns don't chatter at a speed that's between two counts.
  @is_fast_enough = @wheel.reaches(@rig.min_speed, doubted: if @is_fast_enough { 1 } else { 2 })

  reach = @reach()
  if @plan.has_room(oldest_needed: @done_count()) {
    needed = reach.farthest(@rig.bead_margin)
    if @rhythm.plan_dash(needed, @sensor_at(), @marks.current) is some(dash) {
      @plan.add(@unless_too_early(dash))
    }
  }

  @judge.review(@plan, @holds, reach, @sensor_at(), speed)
  @paint.steer(@judge.passed, paint_at, speed, may_spray: @is_fast_enough)
  @beads.steer(@judge.passed, beads_at, speed, may_spray: @is_fast_enough)
  @paint_meter.record(paint_at - was_at, @paint.is_on)
  @bead_meter.record(paint_at - was_at, @beads.is_on)
  Commands { paint: @paint.is_on, beads: @beads.is_on }
}

// Counts the dashes that were left out or held back, or that both guns have finished.
internal fn Driver.done_count(self) -> Int {
  @judge.unsprayed() + min(@paint.dash_number, @beads.dash_number)
}

internal fn Driver.reach(self) -> Reach {
  speed = @wheel.speed()
  beads_at = @wheel.position - @rig.bead_trail
  Reach {
    paint: @paint.opening_point(@wheel.position, speed),
    beads: @beads.opening_point(beads_at, speed),
  }
}

inline fn Driver.sense(edit self, reading: Reading) {
  from = @sensor_at()
  @wheel.roll(reading.pulses)
  is_bright = reading.reflectance >= @rig.bright_from and not @is_held()
  if @marks.scan(from, @sensor_at(), is_bright, @rhythm.pattern) is some(mark) {
    @rhythm.follow(mark)
    @rhythm.confirm_hidden_dash(mark)
    @rhythm.measure(mark)
  }

  if @marks.current is some(mark) { @rhythm.try_lock(mark) }
}

internal fn Driver.sensor_at(self) -> Position { @wheel.position + @rig.sensor_lead }

// Says whether the driver is following an old line, or bridging a hole in one.
pub fn Driver.is_locked(self) -> Bool { @rhythm.trust.lock is :locked }

// Says whether the guns are waiting for an old line.
pub fn Driver.is_waiting(self) -> Bool { @rhythm.trust is :waiting }

pub fn Driver.totals(self) -> Totals {
  // Each is what its valve passed in answer to all the commands so far, rounded down once.
  spec paint_time = meter.sprayed_time(@paint_meter.log, @rig.paint)
  spec bead_time = meter.sprayed_time(@bead_meter.log, @rig.beads)

  claim result.paint_microliters == paint_time * @rig.paint.flow / 1000
  claim result.bead_milligrams == bead_time * @rig.beads.flow / 1000
  claim result.painted_length == meter.sprayed_length(@paint_meter.log, @rig.paint)

  // And a dash is only counted as left out if it was too fast for a valve.
  claim result.dashes_left_out
    == @judge.log.count(event => event is :tried(_))
      - judge.passing(@judge.log, @rig.paint, @rig.beads, @rig.bead_margin).size

  Totals {
    paint_microliters: @paint_meter.material(),
    bead_milligrams: @bead_meter.material(),
    painted_length: @paint_meter.length,
    dashes_left_out: @judge.left_out,
  }
}

// Returns how far the truck has gone since the driver was made.
pub fn Driver.position(self) -> Position { @wheel.position }
