// Finding an old line, at the start of a run or after it jumps to another phase.
import random
import stripe { Driver, FirstDash, Pattern, feet, inches }
import ../road { Stretch, Wear }
import ../truck { Truck, county_rig }
import ./helpers/lines { at, even_dashes, expect_on, overlap, road_of, span, whole, worn_line }
import ./helpers/patterns { dotted, highway }
import ./helpers/runs { Job, Run, noisy_job }

test "from any phase, the third old dash and all that follow are painted on" {
  first = feet(each(20..60))
  old_dashes = even_dashes(highway, first, 8)
  painted = noisy_job.paint(old_dashes, to: first + feet(300))
  expect_on(painted.last_items(6), old_dashes[2..], within_mm: 40)
}

test "when the old line jumps to another phase, the driver follows it" {
  after = even_dashes(highway, feet(420 + each(6..35)), 8)
  painted = noisy_job.paint(even_dashes(highway, feet(20), 10) + after, to: after[7].end + feet(5))
  expect_on(painted.last_items(6), after[2..], within_mm: 40)
  for n in 1..painted.size {
    expect painted[n].start - painted[n - 1].end >= feet(15) - inches(1)
  }
}

test "a line that shifts by 3 ft after a run's first dash is followed from its second" {
  after = even_dashes(highway, feet(143), 5)
  bright = even_dashes(highway, feet(20), 1) + after[..2] + after[3..]
  painted = noisy_job.paint(bright, to: after[4].end + feet(5))
  expect_on(painted.last_items(4), after[1..], within_mm: 40)
}

test "two whole dashes move the rhythm to a shifted line, whether or not it had locked before" (
  seed: u64,
) {
  var rng = random.new(seed)
  pattern = each(highway, dotted)
  gate = min(pattern.dash / 2, pattern.gap / 4)
  shift = each(-1, 1) * rng.between(inches(6), gate - inches(4))
  after = even_dashes(pattern, feet(20) + 3 * pattern.cycle() + shift, 5)
  bright = even_dashes(pattern, feet(20), each(1..=3)) + after[..2] + after[3..]
  painted = Job { ..noisy_job, pattern }.paint(bright, to: after[4].end + feet(2))

  // A first lock needs half of the second dash to be seen, which is too late for that dash if it's
  // much over 3 ft on. Misreadings can move any dash by a couple of inches.
  held = after[if shift > feet(3) { 2 } else { 1 }..]
  expect_on(painted.last_items(held.size), held, within_mm: 100)
}

test "a driver that waits for the old line paints nothing before that line's second dash" {
  pattern = each(highway, dotted)
  old_dashes = even_dashes(pattern, feet(100 + 3 * each(0..13)), 6)
  var driver = Driver(county_rig, highway, :on_old_line)
  var truck = Truck(county_rig, road_of([Stretch { start: feet(30), end: feet(38) }] + old_dashes))
  driver.request(pattern)
  truck.drive(edit driver, to: old_dashes[5].end + feet(4), speed: 5000)
  expect_on(truck.paint.sprayed, old_dashes[1..], within_mm: 40)
  expect_on(truck.beads.sprayed, old_dashes[1..], within_mm: 40)
}

test "a line whose dashes are 42 ft apart is found at its second dash" {
  old_dashes = even_dashes(Pattern { dash: feet(10), gap: feet(32) }, feet(20), 7)
  var driver = Driver(county_rig, highway, :on_old_line)
  var truck = Truck(county_rig, road_of(old_dashes))
  truck.drive(edit driver, to: feet(290), speed: 5400)
  expect_on(truck.paint.sprayed, old_dashes[1..], within_mm: 50)
}

test "a line that's 15 ft from the first dash is found at its third" {
  old_dashes = even_dashes(highway, feet(35), 7)
  painted = Job { ..noisy_job, speed: 5400 }.paint(old_dashes, to: feet(290))
  expect_on(painted.last_items(5), old_dashes[2..], within_mm: 50)
}

test "a line whose gaps are all up to 2 ft out is found at once, and held past a worn-away dash" {
  pattern = Pattern { dash: feet(10), gap: feet(28) + inches(6 * each(0..=8)) }
  old_dashes = even_dashes(pattern, feet(20), 8)
  gone = each(2..7)
  var driver = Driver(county_rig, highway, each(FirstDash.on_old_line, :after(feet(20))))
  var truck = Truck(county_rig, road_of(old_dashes[..gone] + old_dashes[gone + 1..]))
  truck.drive(edit driver, to: old_dashes[7].end + feet(2), speed: 5400)
  painted = truck.paint.sprayed.last_items(7)
  expect_on(painted[..gone - 1], old_dashes[1..gone], within_mm: 50)
  expect_on(painted[gone..], old_dashes[gone + 1..], within_mm: 50)
}

test "a line with under half of each dash left is never found, and one with just over half is" {
  (left, wanted) = each((4.9, whole([])), (5.2, even_dashes(highway, feet(140), 9)))
  fronts =
    even_dashes(highway, feet(100), 10).map(dash => Stretch { ..dash, end: dash.start + at(left) })

  var run = Run(Job { first: :on_old_line }, fronts)
  run.expect_painted(to: feet(490), wanted)
  expect run.driver.is_waiting() == wanted.is_empty()
}

test "a jump that's noticed just too late makes a dash late, and doesn't skip it" {
  long = Pattern { dash: feet(20), gap: feet(10) }
  var old_road = worn_line(long, 6, Wear {}, seed: 0)
  old_road.add_line(long, feet(196), count: 6)
  painted = Job { ..noisy_job, pattern: long }.paint(old_road.bright, to: feet(370))
  expect painted.size == 12
  expect overlap(painted[7], old_road.dashes[7]) >= feet(17)
  expect_on(painted[8..], old_road.dashes[8..], within_mm: 40)
}

test "the first dashes on a line that's just been found can be late, if they're long" {
  (dash, wanted) = each(
    (20, span(141.4, 161.4) + whole([180, 220], 20)),
    (30, span(146.4, 176.4) + span(181.4, 211.4) + whole([220], 30)),
  )

  pattern = Pattern { dash: feet(dash), gap: feet(40 - dash) }
  var run = Run(Job { pattern, first: :on_old_line }, even_dashes(pattern, feet(100), 4))
  run.expect_painted(to: feet(255), wanted)
}
