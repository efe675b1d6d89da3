// One patch on an even old line, from the very start of a run, of a pattern or of a resumed line.
import stripe { Driver, FirstDash, Pattern, feet, inches, millimeters }
import ../road { Stretch }
import ../truck { Truck, county_rig }
import ./helpers { even_dashes, expect_on, highway, road_of }

const long = Pattern { dash: feet(15), gap: feet(25) }

// A job that starts in `pattern`, and may ask for another when the paint gun gets to a place.
data Job {
  first: FirstDash = :after(feet(20)),
  pattern: Pattern = highway,
  change: (Int, Pattern)? = none,
}

// Returns what's painted on a road with these bright stretches, up to the end of the old line.
fn Job.paint(self, bright: [Stretch], old_line: [Stretch]) -> List<Stretch> {
  var driver = Driver(county_rig, @pattern, @first), truck = Truck(county_rig, road_of(bright))
  if @change is some((at, pattern)) {
    truck.drive(edit driver, to: at, speed: 5400)
    driver.request(pattern)
  }

  truck.drive(edit driver, to: old_line[old_line.size - 1].end + feet(2), speed: 5400)
  truck.paint.sprayed
}

// The patch starts half a foot past `foot`.
fn patch_past(foot: Int, length_feet: Int) -> Stretch {
  start = feet(foot) + inches(6)
  Stretch { start, end: start + feet(length_feet) }
}

// Expects a dash on each old one, except that one may be up to a quarter of its length away.
fn expect_on_but(painted: [Stretch], old_line: [Stretch], moved: Int) {
  expect painted.size == old_line.size
  for n, dash in old_line {
    leeway = if n == moved { dash.length() / 4 / 1000 } else { 0 }
    expect_on([painted[n]], [dash], within_mm: 50 + leeway)
    expect (painted[n].length() - dash.length()).abs() <= millimeters(50)
  }
}

test "a patch just before the second old dash moves no other" {
  old_line = even_dashes(highway, feet(20), 7)
  expect_on_but(Job {}.paint(old_line + [patch_past(55, 2)], old_line), old_line, moved: 1)
}

test "guns that wait for the old line spend at most one dash on that patch" {
  old_line = even_dashes(highway, feet(20), 7)
  painted = Job { first: :on_old_line }.paint(old_line + [patch_past(55, 2)], old_line)
  expect painted.size <= 6 and painted[0].start >= feet(55)
  expect_on(painted.last_items(5), old_line[2..], within_mm: 50)
}

test "a patch where the second old dash has worn away moves no other" {
  old_line = even_dashes(highway, feet(20), 7)
  bright = old_line[..1] + old_line[2..] + [patch_past(each(64, 55), 6)]
  expect_on_but(Job {}.paint(bright, old_line), old_line, moved: 1)
}

test "a patch just before a new pattern's second dash moves no other" {
  old_line = even_dashes(highway, feet(20), 4) + even_dashes(long, feet(180), 6)
  painted = Job { change: (feet(150), long) }.paint(old_line + [patch_past(214, 2)], old_line)
  expect_on_but(painted, old_line, moved: 5)
}

test "after a junction, a patch just before the second old dash delays the find by one" {
  old_line = even_dashes(highway, feet(20), 4) + even_dashes(highway, feet(275), 6)
  painted = Job {}.paint(old_line + [patch_past(310, 2)], old_line)
  expect_on(painted.last_items(3), old_line.last_items(3), within_mm: 50)
}
