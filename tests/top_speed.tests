// Patterns that the truck is too fast for.
import stripe { Commands, Driver, Pattern, Rig, Valve, feet }
import ../truck { Truck, county_rig }
import ./helpers { highway }

const dotted = Pattern { dash: feet(2), gap: feet(6) }
const close_dotted = Pattern { dash: feet(2), gap: feet(2) }

// The delays are the paint valve's to open and to close, and then the bead valve's.
fn rig_with(delays: [u16; 4]) -> Rig {
  Rig {
    ..county_rig,
    paint: Valve { ..county_rig.paint, open_delay: delays[0], close_delay: delays[1] },
    beads: Valve { ..county_rig.beads, open_delay: delays[2], close_delay: delays[3] },
  }
}

test "the top speeds of the usual patterns" {
  expect county_rig.top_speed(highway) == 30_480
  expect county_rig.top_speed(Pattern { dash: feet(3), gap: feet(9) }) == 9144
  expect county_rig.top_speed(Pattern { dash: feet(6), gap: feet(3) }) == 6858
  expect county_rig.top_speed(dotted) == 6096
  expect county_rig.top_speed(close_dotted) == 4572
}

test "the slower valve sets the top speed, which is rounded down once" {
  expect rig_with([150, 50, 120, 90]).top_speed(close_dotted) == 3657
  expect rig_with([80, 110, 120, 90]).top_speed(dotted) == 4987
}

test "a delay of zero sets no limit" {
  expect rig_with([0, 50, 0, 90]).top_speed(close_dotted) == 6096
  expect rig_with([80, 0, 120, 0]).top_speed(dotted) == 13_716
  expect rig_with([0, 0, 0, 0]).top_speed(close_dotted) is none
}

fn expect_guns_stay_shut(pattern: Pattern, speed: u16, to: Int) {
  var driver = Driver(county_rig, pattern, :after(feet(300))), truck = Truck(county_rig)
  while truck.position < to {
    expect driver.tick(truck.advance(speed)) == Commands { paint: false, beads: false }
  }
}

test "dashes that are too short for the bead valve get no paint either" {
  expect_guns_stay_shut(dotted, speed: 7000, to: feet(456))
}

test "gaps that are too short for a valve don't make a solid line" {
  expect_guns_stay_shut(close_dotted, speed: u16(each(5400, 8000)), to: feet(377))
}
