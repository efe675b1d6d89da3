// Bright patches that aren't dashes, from a manhole cover up to a concrete bridge deck.
import stripe { Driver, feet, inches, millimeters }
import ../road { Road, Stretch }
import ../truck { Truck, county_rig }
import ./helpers/lines { even_dashes, expect_on }
import ./helpers/patterns { highway }
import ./helpers/runs { noisy_job }

fn patch(start: Int, length: Int) -> Stretch { Stretch { start, end: start + length } }

test "on a bare road, a patch of any size in any place changes nothing at all" {
  var patched = Road.bare()
  patched.add_patch(patch(feet(2 * each(30..50)), feet(each(1, 3, 6, 10, 14, 25, 90))))
  expect noisy_job.paint(patched.bright, to: feet(280)) == noisy_job.paint([], to: feet(280))
}

test "a patch in the gap of an old line moves no dash" {
  length = inches(each(12, 26, 60, 120, 170))
  start = feet(190) + inches(42 + 18 * each(0..15))
  var patched = Road.bare()
  patched.add_line(highway, feet(20), count: 9)

  // Nearer than a third of a dash, it would be part of that dash.
  patched.add_patch(Stretch { start, end: min(start + length, feet(220) - inches(42)) })
  expect_on(noisy_job.paint(patched.bright, to: feet(360)), patched.dashes, within_mm: 40)
}

test "a patch near a worn-away dash may move that dash by 30 inches, but no other" {
  old_dashes = even_dashes(highway, feet(20), 9)
  var patched = Road.bare()
  for dash in old_dashes[..4] + old_dashes[5..] { patched.add_patch(dash) }
  patched.add_patch(patch(feet(each(168..=192)), feet(each(3, 6, 10, 14))))

  var driver = Driver(county_rig, highway, :after(feet(20))), truck = Truck(county_rig, patched)
  truck.drive(edit driver, to: feet(80), speed: 5000)
  while truck.position < feet(360) {
    truck.step(edit driver, 5000)
    expect driver.is_locked()
  }

  painted = truck.paint.sprayed
  expect (painted[4].start - feet(180)).abs() <= inches(30) + millimeters(40)
  expect_on(painted[..4] + painted[5..], old_dashes[..4] + old_dashes[5..], within_mm: 40)
}

test "patches that keep a rhythm of their own don't steal the lock from a line that's still there" {
  var patched = Road.bare()
  patched.add_line(highway, feet(20), count: 12)
  for other in even_dashes(highway, feet(160), 8) { patched.add_patch(other) }
  expect_on(noisy_job.paint(patched.bright, to: feet(480)), patched.dashes, within_mm: 40)
}

test "a long pale stretch is bridged like missing dashes" {
  var patched = Road.bare()
  patched.add_line(highway, feet(20), count: 12)
  patched.add_patch(patch(feet(165), feet(200)))
  expect_on(noisy_job.paint(patched.bright, to: feet(480)), patched.dashes, within_mm: 40)
}

// The first patch is just over 50 mm out of place, and the sensor's own error can then leave the
// old dashes within 50 mm of both it and the rhythm.
test "a whole old dash in its place clears a doubt, so a later patch is a first one again" {
  old_dashes = even_dashes(highway, feet(20), 12)
  near_miss = patch(feet(140) + millimeters(each(-1, 1) * each(45..65)), feet(10))
  far_on = patch(feet(264), feet(10))
  left = old_dashes[..3] + old_dashes[4..6] + old_dashes[8..]
  painted = noisy_job.paint(left + [near_miss, far_on], to: feet(480))
  expect_on(painted[7..], old_dashes[7..], within_mm: 50)
}

test "a patch that's nearly in place moves the 8 worn-away dashes after it by 25 mm, and 3 mm each" {
  old_dashes = even_dashes(highway, feet(20), 17)
  near_miss = patch(feet(140) + millimeters(each(-1, 1) * 5 * each(5..=12)), feet(10))
  painted = noisy_job.paint(old_dashes[..3] + [near_miss] + old_dashes[12..], to: feet(680))

  // With no patch, the spray itself is only within 25 mm.
  for n in 1..=8 {
    expect_on([painted[3 + n]], [old_dashes[3 + n]], within_mm: 25 + 25 + 3 * n)
  }

  expect_on(painted[12..], old_dashes[12..], within_mm: 40)
}

// Takes this many feet off the front of each dash.
fn with_worn_fronts(dashes: [Stretch], worn_feet: Int) -> List<Stretch> {
  dashes.map(dash => Stretch { ..dash, start: dash.start + feet(worn_feet) })
}

test "a patch is forgotten after the next old dash, even if that has a worn front" {
  old_dashes = even_dashes(highway, feet(20), 12)
  stubs = with_worn_fronts(old_dashes[5..], 4)
  late = each(patch(feet(184), feet(10)), patch(feet(191), feet(3)))
  painted = noisy_job.paint(old_dashes[..4] + [late] + stubs, to: feet(480))
  expect_on(painted[6..], old_dashes[6..], within_mm: 40)
}

test "a worn front on the second old dash doesn't let a later patch take the rhythm" {
  old_dashes = even_dashes(highway, feet(20), 8)
  left = old_dashes[..1] + with_worn_fronts(old_dashes[1..2], 4) + old_dashes[6..]
  painted = noisy_job.paint(left + [patch(feet(108), feet(6))], to: feet(320))
  expect_on(painted[3..], old_dashes[3..], within_mm: 40)
}

test "a whole first dash holds the rhythm against a patch, though the next old ones are worn" {
  old_dashes = even_dashes(highway, feet(20), 10)
  stubs = [patch(feet(140), feet(6)), patch(feet(180), feet(6))]
  early = patch(feet(96), feet(10))
  painted = noisy_job.paint(old_dashes[..1] + [early] + stubs + old_dashes[8..], to: feet(400))
  expect_on(painted, old_dashes, within_mm: 40)
}

test "a patch that's a cycle after a worn dash doesn't take the rhythm from a whole first one" {
  old_dashes = even_dashes(highway, feet(20), 10)
  left = old_dashes[..1] + with_worn_fronts(old_dashes[2..3], 4) + old_dashes[8..]
  painted = noisy_job.paint(left + [patch(feet(each(144, 148)), feet(10))], to: feet(400))
  expect_on(painted[4..], old_dashes[4..], within_mm: 40)
}
