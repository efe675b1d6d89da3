// Changing the pattern on the move.
import stripe { Driver, Pattern, Rig, TooFine, feet, inches }
import ../road { Stretch }
import ../truck { Truck, county_rig }
import ./helpers/lines { even_dashes, expect_on, long_line, road_of, whole }
import ./helpers/patterns { dotted, highway, long_dashes }
import ./helpers/runs { Change, Job, Run, noisy_job }

test "wherever it's asked for, a change starts with a whole dash, after a whole old gap" {
  var driver = Driver(county_rig, highway, :after(feet(60))), truck = Truck(county_rig)

  // From just after the valve is told to open for the dash at 60 ft, until just before the next.
  truck.drive(edit driver, to: feet(each(59..=98)), speed: 5000)
  driver.request(dotted)
  expect driver.pattern() == highway
  truck.drive(edit driver, to: feet(156), speed: 5000)
  expect driver.pattern() == dotted

  wanted = even_dashes(highway, feet(60), 1) + even_dashes(dotted, feet(100), 5)
  expect_on(truck.paint.sprayed, wanted, within_mm: 25)
  expect_on(truck.beads.sprayed, wanted, within_mm: 25)
}

test "the last request wins, and asking for the present pattern calls a change off" {
  var driver = Driver(county_rig, highway, :after(feet(60))), truck = Truck(county_rig)
  last = each(highway, dotted)
  truck.drive(edit driver, to: feet(65), speed: 5000)
  driver.request(Pattern { dash: feet(20), gap: feet(5) })
  driver.request(last)
  truck.drive(edit driver, to: feet(100) + 3 * (last.dash + last.gap) - feet(4), speed: 5000)
  expect_on(truck.paint.sprayed[1..], even_dashes(last, feet(100), 3), within_mm: 25)
}

test "a refused request leaves the one before it waiting" {
  var driver = Driver(county_rig, highway, :after(feet(60))), truck = Truck(county_rig)
  driver.request(dotted)
  expect driver.request(Pattern { dash: 1, gap: 1 }) fails TooFine { .. }
  truck.drive(edit driver, to: feet(80), speed: 5000)
  expect_on(truck.paint.sprayed, even_dashes(dotted, feet(60), 2), within_mm: 25)
}

test "a change starts on a measured line's cycle, and then drops that cycle and the lock" {
  var run = Run(bright: long_line)
  run.drive_to(feet(285))
  run.driver.request(long_dashes)
  run.expect_painted(to: feet(420), long_line + whole([310, 350, 390], 15))
  expect not run.driver.is_locked()
}

// Repaints four highway dashes from 40 ft, and then changes to another pattern, from 200 ft.
fn changing_to(pattern: Pattern) -> Job {
  Job { ..noisy_job, first: :after(feet(40)), change: Change { at: feet(165), pattern } }
}

test "a short pattern's second old dash doesn't move its first, however far ahead the sensor is" {
  rig = Rig { ..county_rig, sensor_lead: feet(each(10, 20, 30)) }
  short = Pattern { dash: feet(3), gap: feet(6) }
  old_line = even_dashes(highway, feet(40), 4) + even_dashes(short, feet(200), 6)
  painted = Job { ..changing_to(short), rig }.paint(old_line, to: feet(198) + 6 * short.cycle())
  expect_on(painted, old_line, within_mm: 40)
}

test "a short pattern's second old dash doesn't bear out a patch from before the change" {
  short = Pattern { dash: inches(30), gap: inches(42) }
  after = even_dashes(short, feet(200), 6)
  patch = Stretch { start: feet(166), end: feet(174) }
  bright = even_dashes(highway, feet(40), 3) + [patch] + after[1..]
  painted = changing_to(short).paint(bright, to: feet(198) + 6 * short.cycle())
  expect_on(painted[4..], after, within_mm: 40)
}

test "while the guns wait, a mark that's too small for the new pattern doesn't help to start them" {
  patches = [Stretch { start: feet(30), end: feet(33) }, Stretch { start: feet(70), end: feet(80) }]
  var driver = Driver(county_rig, dotted, :on_old_line), truck = Truck(county_rig, road_of(patches))
  truck.drive(edit driver, to: feet(40), speed: 5000)
  driver.request(highway)
  truck.drive(edit driver, to: feet(200), speed: 5000)
  expect truck.paint.sprayed == []
}

test "while the guns wait, an old dash from before a change still counts if it suits the new pattern" {
  old_line = even_dashes(highway, feet(30), 3)
  var driver = Driver(county_rig, Pattern { dash: feet(10), gap: feet(20) }, :on_old_line)
  var truck = Truck(county_rig, road_of(old_line))
  truck.drive(edit driver, to: feet(45), speed: 5000)
  driver.request(highway)
  truck.drive(edit driver, to: feet(125), speed: 5000)
  expect_on(truck.paint.sprayed, old_line[1..], within_mm: 40)
}

test "after a change of pattern, the driver locks onto the new one's old dashes" {
  long = Pattern { dash: feet(15), gap: feet(10) }
  after = even_dashes(long, feet(223), 10)
  var driver = Driver(county_rig, highway, :after(feet(20)))
  var truck = Truck(county_rig, road_of(even_dashes(highway, feet(20), 5) + after))
  truck.drive(edit driver, to: feet(200), speed: 5000)
  driver.request(long)
  truck.drive(edit driver, to: after[9].end + feet(5), speed: 5000)
  expect_on(truck.paint.sprayed.last_items(8), after[2..], within_mm: 40)
}
