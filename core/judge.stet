// How fast the truck can go before its valves can't follow a pattern.
import ./gun { Valve }
import ./units { Speed }

// A valve can't make a dash that's over sooner than it can close, or a gap that's over sooner than
// it can open. Returns none if no delay sets a limit.
pub fn top_speed(paint: Valve, beads: Valve, dash: Int, gap: Int) -> Speed? {
  for_dash = speed_limit(dash, max(paint.close_delay, beads.close_delay))
  for_gap = speed_limit(gap, max(paint.open_delay, beads.open_delay))
  if for_dash is some(a) and for_gap is some(b) { min(a, b) } else { for_dash else for_gap }
}

// A tenth is kept spare, for a truck that's speeding up.
fn speed_limit(length: Int, delay: Int) -> Speed? {
  if delay == 0 { none } else { 9 * length / (10 * delay) }
}
