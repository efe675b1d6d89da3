// Decides what's sprayed of each planned dash. It keeps to the part that isn't held, and leaves
// that out if it comes too fast for the valves to follow.
import ./gun { Valve }
import ./holds { Holds }
import ./plan { Dash, Plan }
import ./units { Length, Position, Speed }

// What was left of a dash, and the speed at which it was judged.
pub data Trial { dash: Dash, speed: Speed }

// Where each gun would start to spray, if it were told to open now.
pub data Reach { paint: Position, beads: Position }

// Returns the farthest start of a dash that a valve has to open for now, if its margin is whole.
pub fn Reach.farthest(self, margin: Length) -> Position { max(@paint, @beads + margin) }

// Either valve has to open for this dash by now, with what the holds leave of its margin.
pub spec fn Reach.is_due(self, dash: Dash) -> Bool {
  dash.start <= @paint or dash.start - dash.front_margin <= @beads
}

pub type Event = tried(Trial) | held_back | cut(at: Position, shortest: Length)

pub type Judge {
  pub readonly paint: Valve,
  pub readonly beads: Valve,
  pub readonly bead_margin: Length,
  // The dashes that are to be sprayed. The guns never see any others.
  pub readonly passed: Plan = Plan(),
  pub readonly left_out: Int = 0,
  pub readonly held_back: Int = 0,
  // Every event so far, which only proofs keep.
  pub readonly log: ProofOnly<List<Event>> = proof_only([]),
} where left_out >= 0 and held_back >= 0
  claim @passed.count == passing(@log, @paint, @beads, @bead_margin).size
  claim @passed.count + @left_out == @log.count(event => event is :tried(_))
  claim every number in max(@passed.count - plan.capacity, 0)..@passed.count {
    @passed.get(number) == passing(@log, @paint, @beads, @bead_margin)[number]
  }

  // The beads are never aimed more than a margin from a dash's paint.
  claim every number in max(@passed.count - plan.capacity, 0)..@passed.count {
    @passed.get(number) is some(dash)
      and dash.start <= dash.end
      and dash.has_margins_within(@bead_margin)
  }

// At this speed, a valve needs no more than nine tenths of a dash to close, or of a gap to open.
pub spec fn can_follow(valve: Valve, dash: Int, gap: Int, speed: Int) -> Bool {
  10 * speed * valve.close_delay <= 9 * dash and 10 * speed * valve.open_delay <= 9 * gap
}

// The bead valve's gap is two margins shorter than the paint valve's, or nothing.
pub spec fn can_both_follow(
  paint: Valve,
  beads: Valve,
  margin: Int,
  dash: Int,
  gap: Int,
  speed: Int,
) -> Bool {
  can_follow(paint, dash, gap, speed) and can_follow(beads, dash, max(gap - 2 * margin, 0), speed)
}

// Returns the dashes that both valves could follow, each coming after the last such one, as far as
// later holds have left them.
pub spec fn passing(log: [Event], paint: Valve, beads: Valve, margin: Int) -> [Dash] {
  event = log.last() else return []
  before = passing(log[..log.size - 1], paint, beads, margin)
  if event is :cut(at, shortest) { return before.map(dash => plan.cut_dash(dash, at, shortest)) }
  :tried(last) = event else return before
  length = last.dash.end - last.dash.start
  gap = if before.last() is some(previous) {
    min(last.dash.pattern.gap, last.dash.start - previous.end)
  } else {
    last.dash.pattern.gap
  }

  if can_both_follow(paint, beads, margin, length, gap, last.speed) {
    before + [last.dash]
  } else {
    before
  }
}

pub fn Judge.new(paint: Valve, beads: Valve, bead_margin: Length) -> Judge {
  Judge { paint, beads, bead_margin }
}

// Returns how many dashes have been judged, which is also the number of the next one.
pub fn Judge.count(self) -> Int { @passed.count + @unsprayed() }

// Counts the dashes that the guns never see.
pub fn Judge.unsprayed(self) -> Int { @left_out + @held_back }

// Judges each planned dash that a valve now has to open for. It's inline because on most ticks none
// is due.
pub inline fn Judge.review(
  edit self,
  planned: Plan,
  holds: Holds,
  reach: Reach,
  sensor: Position,
  speed: Speed,
) {
  proved require planned.count - plan.capacity <= @count() <= planned.count

  claim terminates
  claim @has_reviewed(old self, planned, holds, reach, sensor, speed)
  claim if (old self).keeps_clear(holds) { @keeps_clear(holds) }
  claim @is_up_to_date(planned, holds, reach, sensor)
  claim every place: Int {
    if planned.keeps_to(place) and (old @passed).keeps_to(place) { @passed.keeps_to(place) }
  }

  while planned.get(@count()) is some(dash) and dash.start <= reach.farthest(@bead_margin) {
    decreases planned.count - @count()

    if not @settle(dash, holds, reach, sensor, speed) { return }
  }
}

// Judges what the holds leave of a dash, or holds it back. Returns false if it's too soon to say.
fn Judge.settle(
  edit self,
  dash: Dash,
  holds: Holds,
  reach: Reach,
  sensor: Position,
  speed: Speed,
) -> Bool {
  if holds.trim(dash, @bead_margin) is some(left) {
    if left.start > reach.farthest(left.front_margin) { return false }
    @decide(left, speed)
  } else {
    // Until the sensor is past a dash, a release may yet leave the rest of it.
    if holds.is_on() and sensor < dash.end { return false }
    @held_back += 1
    @log = proof_only(@log + [:held_back])
  }

  true
}

// No valve has to open yet for what's left of the next dash, or that isn't known until a release.
pub spec fn Judge.is_up_to_date(
  self,
  planned: Plan,
  holds: Holds,
  reach: Reach,
  sensor: Int,
) -> Bool {
  dash = planned.get(@count()) else return true
  if holds.trim(dash, @bead_margin) is some(left) {
    not reach.is_due(left)
  } else {
    dash.start > max(reach.paint, reach.beads + @bead_margin)
      or (holds.since is not none and sensor < dash.end)
  }
}

// Since `before`, only dashes that are in reach have been dealt with, in order and at this speed.
pub spec fn Judge.has_reviewed(
  self,
  before: Judge,
  planned: Plan,
  holds: Holds,
  reach: Reach,
  sensor: Int,
  speed: Int,
) -> Bool {
  opaque
  @paint == before.paint
    and @beads == before.beads
    and @bead_margin == before.bead_margin
    and @left_out >= before.left_out
    and @held_back >= before.held_back
    and @passed.count >= before.passed.count
    and planned.count - plan.capacity <= before.count() <= @count() <= planned.count
    and @log.size - before.log.size == @count() - before.count()
    and @log[..before.log.size] == before.log
    and every at in before.log.size..@log.size {
      planned.get(before.count() + at - before.log.size) is some(dash)
        and is_fate_of(@log[at], dash, @bead_margin, holds, reach, sensor, speed)
    }
}

// What the holds leave of a dash is tried. It's only held back if no release could leave any.
pub spec fn is_fate_of(
  event: Event,
  dash: Dash,
  margin: Length,
  holds: Holds,
  reach: Reach,
  sensor: Int,
  speed: Int,
) -> Bool {
  match event {
    :tried(trial) =>
      holds.trim(dash, margin) == trial.dash and reach.is_due(trial.dash) and trial.speed == speed
    :held_back => holds.trim(dash, margin) is none and (holds.since is none or sensor >= dash.end)
    :cut(_, _) => false
  }
}

// Says whether the dashes that the guns can still see are outside every held stretch.
pub spec fn Judge.keeps_clear(self, holds: Holds) -> Bool {
  every number in max(@passed.count - plan.capacity, 0)..@passed.count {
    @passed.get(number) is some(dash) and holds.is_clear(dash)
  }
}

fn Judge.decide(edit self, dash: Dash, speed: Speed) {
  proved require dash.has_margins_within(@bead_margin)

  claim @log == old @log + [:tried(Trial { dash, speed })]

  top = top_speed(@paint, @beads, @bead_margin, dash.end - dash.start, @gap_before(dash))
  if top is some(limit) and speed > limit { @left_out += 1 } else { @passed.add(dash) }
  @log = proof_only(@log + [:tried(Trial { dash, speed })])
}

// Stops the dashes that have passed where a hold begins, which is `lead` ahead of the paint gun.
pub fn Judge.cut(edit self, at: Position, lead: Length, speed: Speed) {
  claim @has_cut(old self, at, lead, speed)

  // A stub that only one valve could make is dropped, unless the paint gun has already reached it.
  shortest = min((10 * speed * max(@paint.close_delay, @beads.close_delay)).ceil_div(9), lead)
  @passed.cut(at, shortest)
  @log = proof_only(@log + [:cut(at, shortest)])
}

// Each dash that ran past `at` now ends there, or is empty if it's too short for a valve to close.
// Its margins stay as they were, short of `at`, unless it's now empty.
pub spec fn Judge.has_cut(self, before: Judge, at: Int, lead: Int, speed: Int) -> Bool {
  identical(self, Judge { ..before, passed: @passed, log: @log })
    and @passed.count == before.passed.count
    and @log.size == before.log.size + 1
    and @log[..before.log.size] == before.log
    and @log[before.log.size] is :cut(_, _)
    and every number in max(@passed.count - plan.capacity, 0)..@passed.count {
      @passed.get(number) is some(dash) and before.passed.get(number) is some(was) and {
        stub = at - was.start
        is_kept =
          stub >= lead or 9 * stub >= 10 * speed * max(@paint.close_delay, @beads.close_delay)
        dash.start == min(was.start, at)
          and dash.end == if was.end <= at { was.end } else if is_kept { at } else { dash.start }
          and if was.end > at and dash.is_empty() {
            dash.front_margin == 0 and dash.back_margin == 0
          } else {
            dash.front_margin == was.front_margin
              and dash.end + dash.back_margin == min(was.end + was.back_margin, at)
          }
      }
    }
}

// Following an old line or changing the pattern can leave the valves less than a whole gap.
fn Judge.gap_before(self, dash: Dash) -> Int {
  if @passed.count > 0 and @passed.get(@passed.count - 1) is some(last) {
    min(dash.pattern.gap, dash.start - last.end)
  } else {
    dash.pattern.gap
  }
}

// A valve can't make a dash that's over sooner than it can close, or a gap that's over sooner than
// it can open. Returns none if no delay sets a limit.
pub fn top_speed(paint: Valve, beads: Valve, margin: Length, dash: Length, gap: Length) -> Speed? {
  claim every speed: Int {
    if speed >= 0 {
      (speed <= (result else speed)) == can_both_follow(paint, beads, margin, dash, gap, speed)
    }
  }

  for_dash = speed_limit(dash, max(paint.close_delay, beads.close_delay))
  for_paint_gap = speed_limit(gap, paint.open_delay)
  for_bead_gap = speed_limit(max(gap - 2 * margin, 0), beads.open_delay)
  lower(for_dash, lower(for_paint_gap, for_bead_gap))
}

fn lower(one: Speed?, other: Speed?) -> Speed? {
  if one is some(a) and other is some(b) { min(a, b) } else { one else other }
}

// A tenth is kept spare, for a truck that's speeding up.
fn speed_limit(length: Length, delay: u16) -> Speed? {
  if delay == 0 { none } else { 9 * length / (10 * Int(delay)) }
}
