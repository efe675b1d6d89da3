// Finding an old line, following it and letting it go.
import random
import stripe { Driver, FirstDash, Pattern, feet, inches }
import ../road { Stretch }
import ../truck { Truck, county_rig }
import ./helpers/lines { at, even_dashes, expect_on, road_of, whole }
import ./helpers/patterns { dotted, highway }
import ./helpers/runs { Job, Run, noisy_job }

test "from any phase, the third old dash and all that follow are painted on" {
  first = feet(each(20..60))
  old_dashes = even_dashes(highway, first, 8)
  painted = noisy_job.paint(old_dashes, to: first + feet(300))
  expect_on(painted.last_items(6), old_dashes[2..], within_mm: 40)
}

test "up to 8 worn-away dashes are put back, at the old line's own spacing" {
  // Its cycle is 8 inches too long, so the pattern's would be nearly 2 m out by the far side.
  old_dashes = even_dashes(Pattern { dash: feet(10), gap: feet(30) + inches(8) }, feet(20), 60)
  missing = each(1, 4, 8)
  var driver = Driver(county_rig, highway, :after(feet(20)))
  var truck = Truck(county_rig, road_of(old_dashes[..45] + old_dashes[45 + missing..]))
  for dash in old_dashes[2..] {
    truck.drive(edit driver, to: dash.end + feet(5), speed: 5000)
    expect driver.is_locked()
  }

  expect_on(truck.paint.sprayed[40..], old_dashes[40..], within_mm: 60)
}

test "8 worn-away dashes are put back even if only the front is left of the one before them" {
  old_dashes = even_dashes(Pattern { dash: feet(10), gap: feet(30) + inches(8) }, feet(20), 54)
  front = Stretch { start: old_dashes[39].start, end: old_dashes[39].start + feet(3) }
  bright = old_dashes[..39] + [front, old_dashes[48]] + old_dashes[51..]
  painted = noisy_job.paint(bright, to: old_dashes[53].end + feet(5))
  expect_on(painted[40..], old_dashes[40..], within_mm: 60)
}

// Draws a part of a dash that's at least a quarter of it, and is often at one of its ends.
fn draw_scrap(edit rng: random.Rng, dash: Stretch) -> Stretch {
  worn_off = rng.below(dash.length() * 3 / 4)
  front = worn_off * rng.below(3) / 2
  Stretch { start: dash.start + front, end: dash.end - (worn_off - front) }
}

test "the lock outlasts 8 missing dashes and not 10, whatever is left of those on each side" (
  seed: u64,
) {
  var rng = random.new(seed)
  dash = feet(rng.between(3, 20))
  pattern = Pattern { dash, gap: feet(rng.between(9, 30)) }
  missing = each(8, 10)
  old_dashes = even_dashes(pattern, feet(20), missing + 6)
  scraps = [draw_scrap(edit rng, old_dashes[3]), draw_scrap(edit rng, old_dashes[missing + 4])]
  var driver = Driver(county_rig, pattern, :after(feet(20)))
  var truck = Truck(county_rig, road_of(old_dashes[..3] + scraps))
  truck.drive(edit driver, to: old_dashes[missing + 5].start, speed: u16(rng.between(3000, 9000)))
  expect driver.is_locked() == (missing == 8)
}

test "after the old line ends, the driver goes back to the exact pattern" {
  old_dashes = even_dashes(Pattern { dash: feet(10), gap: feet(30) + inches(8) }, feet(20), 20)
  var driver = Driver(county_rig, highway, :after(feet(20)))
  var truck = Truck(county_rig, road_of(old_dashes))
  truck.drive(edit driver, to: feet(5000), speed: 5000)
  expect not driver.is_locked()
  beyond = truck.paint.sprayed[29..120]
  expect_on(beyond, even_dashes(highway, beyond[0].start, beyond.size), within_mm: 25)
}

test "when the old line jumps to another phase, the driver follows it" {
  after = even_dashes(highway, feet(420 + each(6..35)), 8)
  painted = noisy_job.paint(even_dashes(highway, feet(20), 10) + after, to: after[7].end + feet(5))
  expect_on(painted.last_items(6), after[2..], within_mm: 40)
  for n in 1..painted.size {
    expect painted[n].start - painted[n - 1].end >= feet(15) - inches(1)
  }
}

test "a line that shifts by 3 ft after a run's first dash is followed from its second" {
  after = even_dashes(highway, feet(143), 5)
  bright = even_dashes(highway, feet(20), 1) + after[..2] + after[3..]
  painted = noisy_job.paint(bright, to: after[4].end + feet(5))
  expect_on(painted.last_items(4), after[1..], within_mm: 40)
}

test "two whole dashes move the rhythm to a shifted line, whether or not it had locked before" (
  seed: u64,
) {
  var rng = random.new(seed)
  pattern = each(highway, dotted)
  gate = min(pattern.dash / 2, pattern.gap / 4)
  shift = each(-1, 1) * rng.between(inches(6), gate - inches(4))
  after = even_dashes(pattern, feet(20) + 3 * pattern.cycle() + shift, 5)
  bright = even_dashes(pattern, feet(20), each(1..=3)) + after[..2] + after[3..]
  painted = Job { ..noisy_job, pattern }.paint(bright, to: after[4].end + feet(2))

  // A first lock needs half of the second dash to be seen, which is too late for that dash if it's
  // much over 3 ft on. Misreadings can move any dash by a couple of inches.
  held = after[if shift > feet(3) { 2 } else { 1 }..]
  expect_on(painted.last_items(held.size), held, within_mm: 100)
}

test "after a change of pattern, the driver locks onto the new one's old dashes" {
  long = Pattern { dash: feet(15), gap: feet(10) }
  after = even_dashes(long, feet(223), 10)
  var driver = Driver(county_rig, highway, :after(feet(20)))
  var truck = Truck(county_rig, road_of(even_dashes(highway, feet(20), 5) + after))
  truck.drive(edit driver, to: feet(200), speed: 5000)
  driver.request(long)
  truck.drive(edit driver, to: after[9].end + feet(5), speed: 5000)
  expect_on(truck.paint.sprayed.last_items(8), after[2..], within_mm: 40)
}

test "dashes with worn-off ends don't drag the line" {
  old_dashes = even_dashes(highway, feet(20), 12)
  (head, tail) = each((4, 0), (0, 4), (3, 3))
  stubs = old_dashes[4..].map(dash => Stretch {
    start: dash.start + feet(head),
    end: dash.end - feet(tail),
  })

  painted = noisy_job.paint(old_dashes[..4] + stubs, to: feet(480))
  expect_on(painted, old_dashes, within_mm: 40)
}

test "a driver that waits for the old line paints nothing before that line's second dash" {
  pattern = each(highway, dotted)
  old_dashes = even_dashes(pattern, feet(100 + 3 * each(0..13)), 6)
  var driver = Driver(county_rig, highway, :on_old_line)
  var truck = Truck(county_rig, road_of([Stretch { start: feet(30), end: feet(38) }] + old_dashes))
  driver.request(pattern)
  truck.drive(edit driver, to: old_dashes[5].end + feet(4), speed: 5000)
  expect_on(truck.paint.sprayed, old_dashes[1..], within_mm: 40)
  expect_on(truck.beads.sprayed, old_dashes[1..], within_mm: 40)
}

test "a line whose dashes are 42 ft apart is found at its second dash" {
  old_dashes = even_dashes(Pattern { dash: feet(10), gap: feet(32) }, feet(20), 7)
  var driver = Driver(county_rig, highway, :on_old_line)
  var truck = Truck(county_rig, road_of(old_dashes))
  truck.drive(edit driver, to: feet(290), speed: 5400)
  expect_on(truck.paint.sprayed, old_dashes[1..], within_mm: 50)
}

test "a line that's 15 ft from the first dash is found at its third" {
  old_dashes = even_dashes(highway, feet(35), 7)
  painted = Job { ..noisy_job, speed: 5400 }.paint(old_dashes, to: feet(290))
  expect_on(painted.last_items(5), old_dashes[2..], within_mm: 50)
}

test "a line whose gaps are all up to 2 ft out is found at once, and held past a worn-away dash" {
  pattern = Pattern { dash: feet(10), gap: feet(28) + inches(6 * each(0..=8)) }
  old_dashes = even_dashes(pattern, feet(20), 8)
  gone = each(2..7)
  var driver = Driver(county_rig, highway, each(FirstDash.on_old_line, :after(feet(20))))
  var truck = Truck(county_rig, road_of(old_dashes[..gone] + old_dashes[gone + 1..]))
  truck.drive(edit driver, to: old_dashes[7].end + feet(2), speed: 5400)
  painted = truck.paint.sprayed.last_items(7)
  expect_on(painted[..gone - 1], old_dashes[1..gone], within_mm: 50)
  expect_on(painted[gone..], old_dashes[gone + 1..], within_mm: 50)
}

test "a line with under half of each dash left is never found, and one with just over half is" {
  (left, wanted) = each((4.9, whole([])), (5.2, even_dashes(highway, feet(140), 9)))
  fronts =
    even_dashes(highway, feet(100), 10).map(dash => Stretch { ..dash, end: dash.start + at(left) })

  var run = Run(Job { first: :on_old_line }, fronts)
  run.expect_painted(to: feet(490), wanted)
  expect run.driver.is_waiting() == wanted.is_empty()
}
