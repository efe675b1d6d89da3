// Leaves out the dashes that come too fast for the valves to follow.
import ./gun { Valve }
import ./plan { Dash, Plan }
import ./units { Position, Speed }

pub type Judge {
  pub readonly paint: Valve,
  pub readonly beads: Valve,
  // The dashes that are to be sprayed. The guns never see any others.
  pub readonly passed: Plan = Plan(),
  pub readonly left_out: Int = 0,
} where left_out >= 0

pub fn Judge.new(paint: Valve, beads: Valve) -> Judge { Judge { paint, beads } }

// Returns how many dashes have been judged, which is also the number of the next one.
pub fn Judge.count(self) -> Int { @passed.count + @left_out }

// Judges each planned dash that a valve now has to open for. `reach` is the farthest point that a
// gun would start on, if it were told to open now.
pub fn Judge.review(edit self, planned: Plan, reach: Position, speed: Speed) {
  while planned.get(@count()) is some(dash) and dash.start <= reach {
    top = top_speed(@paint, @beads, dash.end - dash.start, @gap_before(dash))
    if top is some(limit) and speed > limit { @left_out += 1 } else { @passed.add(dash) }
  }
}

// Following an old line or changing the pattern can leave the valves less than a whole gap.
fn Judge.gap_before(self, dash: Dash) -> Int {
  if @passed.count > 0 and @passed.get(@passed.count - 1) is some(last) {
    min(dash.gap, dash.start - last.end)
  } else {
    dash.gap
  }
}

// A valve can't make a dash that's over sooner than it can close, or a gap that's over sooner than
// it can open. Returns none if no delay sets a limit.
pub fn top_speed(paint: Valve, beads: Valve, dash: Int, gap: Int) -> Speed? {
  for_dash = speed_limit(dash, max(paint.close_delay, beads.close_delay))
  for_gap = speed_limit(gap, max(paint.open_delay, beads.open_delay))
  if for_dash is some(a) and for_gap is some(b) { min(a, b) } else { for_dash else for_gap }
}

// A tenth is kept spare, for a truck that's speeding up.
fn speed_limit(length: Int, delay: Int) -> Speed? {
  if delay == 0 { none } else { 9 * length / (10 * delay) }
}
