// Patterns that the truck is too fast for.
import stripe { Pattern, Rig, Valve, feet }
import ../truck { county_rig }
import ./helpers { highway }

const dotted = Pattern { dash: feet(2), gap: feet(6) }
const close_dotted = Pattern { dash: feet(2), gap: feet(2) }

// The delays are the paint valve's to open and to close, and then the bead valve's.
fn rig_with(delays: [u16; 4]) -> Rig {
  Rig {
    ..county_rig,
    paint: Valve { ..county_rig.paint, open_delay: delays[0], close_delay: delays[1] },
    beads: Valve { ..county_rig.beads, open_delay: delays[2], close_delay: delays[3] },
  }
}

test "the top speeds of the usual patterns" {
  expect county_rig.top_speed(highway) == 30_480
  expect county_rig.top_speed(Pattern { dash: feet(3), gap: feet(9) }) == 9144
  expect county_rig.top_speed(Pattern { dash: feet(6), gap: feet(3) }) == 6858
  expect county_rig.top_speed(dotted) == 6096
  expect county_rig.top_speed(close_dotted) == 4572
}

test "the slower valve sets the top speed, which is rounded down once" {
  expect rig_with([150, 50, 120, 90]).top_speed(close_dotted) == 3657
  expect rig_with([80, 110, 120, 90]).top_speed(dotted) == 4987
}

test "a delay of zero sets no limit" {
  expect rig_with([0, 50, 0, 90]).top_speed(close_dotted) == 6096
  expect rig_with([80, 0, 120, 0]).top_speed(dotted) == 13_716
  expect rig_with([0, 0, 0, 0]).top_speed(close_dotted) is none
}
