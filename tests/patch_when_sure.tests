// Bright patches, from a manhole cover up to a concrete bridge deck, on a line that the driver is
// sure of from its first dash. Those on a measured line with a long hole are in bridging.tests.
import random
import stripe { Driver, feet, inches, millimeters }
import ../road { Road, Stretch }
import ../truck { Truck, county_rig }
import ./helpers/lines { even_dashes, expect_on }
import ./helpers/patches {
  distance, draw_patch, draw_survivors, expect_on_but, expect_to_hold, patch_at, patch_job,
  patch_past,
}
import ./helpers/patterns { dotted, highway, long_dashes }
import ./helpers/runs { Job, noisy_job }

test "a patch in the gap of an old line moves no dash" {
  length = inches(each(12, 26, 60, 120, 170))
  start = feet(190) + inches(42 + 18 * each(0..15))
  var patched = Road.bare()
  patched.add_line(highway, feet(20), count: 9)

  // Nearer than a third of a dash, it would be part of that dash.
  patched.add_patch(Stretch { start, end: min(start + length, feet(220) - inches(42)) })
  expect_on(noisy_job.paint(patched.bright, to: feet(360)), patched.dashes, within_mm: 40)
}

test "a patch near a worn-away dash may move that dash by 30 inches, but no other" {
  old_dashes = even_dashes(highway, feet(20), 9)
  var patched = Road.bare()
  for dash in old_dashes[..4] + old_dashes[5..] { patched.add_patch(dash) }
  patched.add_patch(patch_at(feet(each(168..=192)), feet(each(3, 6, 10, 14))))

  var driver = Driver(county_rig, highway, :after(feet(20))), truck = Truck(county_rig, patched)
  truck.drive(edit driver, to: feet(80), speed: 5000)
  while truck.position < feet(360) {
    truck.step(edit driver, 5000)
    expect driver.is_locked()
  }

  painted = truck.paint.sprayed
  expect (painted[4].start - feet(180)).abs() <= inches(30) + millimeters(40)
  expect_on(painted[..4] + painted[5..], old_dashes[..4] + old_dashes[5..], within_mm: 40)
}

test "patches that keep a rhythm of their own don't steal the lock from a line that's still there" {
  var patched = Road.bare()
  patched.add_line(highway, feet(20), count: 12)
  for other in even_dashes(highway, feet(160), 8) { patched.add_patch(other) }
  expect_on(noisy_job.paint(patched.bright, to: feet(480)), patched.dashes, within_mm: 40)
}

// The first patch is just over 50 mm out of place, and the sensor's own error can then leave the
// old dashes within 50 mm of both it and the rhythm.
test "a whole old dash in its place clears a doubt, so a later patch is a first one again" {
  old_dashes = even_dashes(highway, feet(20), 12)
  near_miss = patch_at(feet(140) + millimeters(each(-1, 1) * each(45..65)), feet(10))
  far_on = patch_at(feet(264), feet(10))
  left = old_dashes[..3] + old_dashes[4..6] + old_dashes[8..]
  painted = noisy_job.paint(left + [near_miss, far_on], to: feet(480))
  expect_on(painted[7..], old_dashes[7..], within_mm: 50)
}

test "a patch that's nearly in place moves the 8 worn-away dashes after it by 25 mm, and 3 mm each" {
  old_dashes = even_dashes(highway, feet(20), 17)
  near_miss = patch_at(feet(140) + millimeters(each(-1, 1) * 5 * each(5..=12)), feet(10))
  painted = noisy_job.paint(old_dashes[..3] + [near_miss] + old_dashes[12..], to: feet(680))

  // With no patch, the spray itself is only within 25 mm.
  for n in 1..=8 {
    expect_on([painted[3 + n]], [old_dashes[3 + n]], within_mm: 25 + 25 + 3 * n)
  }

  expect_on(painted[12..], old_dashes[12..], within_mm: 40)
}

// Takes this many feet off the front of each dash.
fn with_worn_fronts(dashes: [Stretch], worn_feet: Int) -> List<Stretch> {
  dashes.map(dash => Stretch { ..dash, start: dash.start + feet(worn_feet) })
}

test "a patch is forgotten after the next old dash, even if that has a worn front" {
  old_dashes = even_dashes(highway, feet(20), 12)
  stubs = with_worn_fronts(old_dashes[5..], 4)
  late = each(patch_at(feet(184), feet(10)), patch_at(feet(191), feet(3)))
  painted = noisy_job.paint(old_dashes[..4] + [late] + stubs, to: feet(480))
  expect_on(painted[6..], old_dashes[6..], within_mm: 40)
}

test "a worn front on the second old dash doesn't let a later patch take the rhythm" {
  old_dashes = even_dashes(highway, feet(20), 8)
  left = old_dashes[..1] + with_worn_fronts(old_dashes[1..2], 4) + old_dashes[6..]
  painted = noisy_job.paint(left + [patch_at(feet(108), feet(6))], to: feet(320))
  expect_on(painted[3..], old_dashes[3..], within_mm: 40)
}

test "a whole first dash holds the rhythm against a patch, though the next old ones are worn" {
  old_dashes = even_dashes(highway, feet(20), 10)
  stubs = [patch_at(feet(140), feet(6)), patch_at(feet(180), feet(6))]
  early = patch_at(feet(96), feet(10))
  painted = noisy_job.paint(old_dashes[..1] + [early] + stubs + old_dashes[8..], to: feet(400))
  expect_on(painted, old_dashes, within_mm: 40)
}

test "a patch that's a cycle after a worn dash doesn't take the rhythm from a whole first one" {
  old_dashes = even_dashes(highway, feet(20), 10)
  left = old_dashes[..1] + with_worn_fronts(old_dashes[2..3], 4) + old_dashes[8..]
  painted = noisy_job.paint(left + [patch_at(feet(each(144, 148)), feet(10))], to: feet(400))
  expect_on(painted[4..], old_dashes[4..], within_mm: 40)
}

test "a patch just before the second old dash moves no other" {
  old_line = even_dashes(highway, feet(20), 7)
  expect_on_but(patch_job.repaint(old_line + [patch_past(55, 2)], old_line), old_line, moved: 1)
}

test "a patch where the second old dash has worn away moves no other" {
  old_line = even_dashes(highway, feet(20), 7)
  bright = old_line[..1] + old_line[2..] + [patch_past(each(64, 55), 6)]
  expect_on_but(patch_job.repaint(bright, old_line), old_line, moved: 1)
}

// The driver can't tell these two marks from a line with a gap that's 4 ft long, and one that's 1
// ft short.
test "the first worn front after a patch can draw its dash, but no later one" {
  old_line = even_dashes(highway, feet(20), 9)
  worn = Stretch { start: feet(183), end: feet(190) }
  bright = old_line[..3] + [Stretch { start: feet(144), end: feet(154) }, worn] + old_line[6..]
  wanted = old_line[..4] + even_dashes(highway, worn.start, 1) + old_line[5..]
  expect_on(patch_job.repaint(bright, old_line), wanted, within_mm: 50)
}

test "from a run's first dash, a patch moves only the nearest, whichever others are worn away" (
  seed: u64,
) {
  var rng = random.new(seed)
  pattern = each(highway, long_dashes, dotted)

  // The sensor starts 10 ft ahead, so it may see all of the first old dash, a part, or none. The
  // truck needs the first 3 ft to get over its minimum speed.
  first = rng.between(feet(3), feet(20))
  old_line = even_dashes(pattern, first, 7)
  patch = draw_patch(edit rng, near: old_line[..4])
  job = Job { ..patch_job, first: :after(first), pattern }
  expect_to_hold(job, draw_survivors(edit rng, old_line), old_line, patch)
}

// Returns what wear has left of a dash: all of it, nothing, or at least a quarter.
fn draw_remains(edit rng: random.Rng, dash: Stretch) -> Stretch? {
  if rng.below(3) == 0 { return none }
  front = rng.below(2) * rng.below(dash.length() * 45 / 100)
  back = rng.below(2) * rng.below(dash.length() * 30 / 100)
  Stretch { start: dash.start + front, end: dash.end - back }
}

test "from a whole first dash, a patch leaves the rhythm alone, however the others are worn" (
  seed: u64,
) {
  var rng = random.new(seed)
  pattern = each(highway, long_dashes, dotted)
  old_line = even_dashes(pattern, feet(20), 10)
  remains = List.filled_by(10, n => if n == 0 {
    some(old_line[0])
  } else {
    draw_remains(edit rng, old_line[n])
  })

  // The driver is only sure once it has seen a whole dash, so the patch mustn't join the first.
  drawn = draw_patch(edit rng, near: old_line[1..5])
  start = max(drawn.start, old_line[0].end + pattern.dash / 2)
  patch = Stretch { start, end: start + drawn.length() }
  painted =
    Job { ..patch_job, pattern }.repaint(remains.filter_map(part => part) + [patch], old_line)
  nearest = old_line.find_min_by(dash => distance(dash, patch)) else panic("there's no old line")
  next_seen = remains.find_where(part => part is some(left) and left.start > patch.end)

  expect painted.size == old_line.size
  for n, dash in old_line {
    late = painted[n].start - dash.start
    worn_off = (remains[n]?.start else dash.start) - dash.start

    // A dash may start on a worn front. The first one after the patch can't be told from an uneven
    // dash, so it may go on the patch's beat if its front is nearer to that.
    latest = if n == next_seen { 2 * worn_off } else { min(worn_off, pattern.dash / 4) }

    // Misreadings can move any dash by a couple of inches.
    leeway = millimeters(75) + if n == nearest { pattern.dash / 4 } else { 0 }
    expect -leeway <= late <= latest + leeway
  }
}
