// Repainting lines that are patchy and unevenly spaced.
import stripe { Driver, Pattern, Rig, feet, inches, millimeters }
import ../road { Road, Stretch, Wear }
import ../truck { Truck, county_rig }
import ./helpers/lines { expect_on, span, whole }
import ./helpers/patterns { dotted, highway }
import ./helpers/runs { Job, Run, noisy_job }

fn line(pattern: Pattern, count: Size, wear: Wear, seed: Int) -> Road {
  var made = Road.bare()
  made.add_line(pattern, feet(20), count, wear, u64(seed))
  made
}

fn overlap(a: Stretch, b: Stretch) -> Int { max(min(a.end, b.end) - max(a.start, b.start), 0) }

test "each unevenly spaced dash is painted on, whether it's longer or shorter than the sensor's lead" {
  pattern = each(highway, dotted)
  old_road = line(pattern, 40, Wear { unevenness: pattern.dash / 8 }, seed: each(0..3))
  to = old_road.dashes[39].end + feet(4)
  painted = Job { ..noisy_job, speed: u16(each(2500, 9000)), pattern }.paint(old_road.bright, to)
  expect_on(painted[2..], old_road.dashes[2..], within_mm: 45)
}

test "on a worn line, every dash is put back, and 98% of what's left of the old paint is covered" {
  old_road =
    line(highway, 150, Wear { unevenness: feet(1), missing: 15, flaked: 30 }, seed: each(0..5))
  var driver = Driver(county_rig, highway, :after(feet(20))), truck = Truck(county_rig, old_road)
  truck.drive(edit driver, to: old_road.dashes[149].end + feet(10), speed: 5400)

  painted = truck.paint.sprayed
  expect painted.size == 150
  for n, dash in painted {
    expect (dash.length() - feet(10)).abs() <= millimeters(25)
    expect overlap(dash, old_road.dashes[n]) >= feet(5)
  }

  covered = old_road.bright.sum(part => painted.sum(dash => overlap(part, dash)))
  expect 100 * covered >= 98 * old_road.bright.sum(part => part.length())
  expect_on(truck.beads.sprayed, painted, within_mm: 25)
}

test "a jump that's noticed just too late makes a dash late, and doesn't skip it" {
  long = Pattern { dash: feet(20), gap: feet(10) }
  var old_road = line(long, 6, Wear {}, seed: 0)
  old_road.add_line(long, feet(196), count: 6)
  painted = Job { ..noisy_job, pattern: long }.paint(old_road.bright, to: feet(370))
  expect painted.size == 12
  expect overlap(painted[7], old_road.dashes[7]) >= feet(17)
  expect_on(painted[8..], old_road.dashes[8..], within_mm: 40)
}

test "whatever the sensor sees, dashes are whole and at least half a gap apart" (
  patches: List<(u8, u8)>,
) {
  var mess = line(dotted, 3, Wear {}, seed: 0), at = feet(48)
  for (space, size) in patches.first_items(40) {
    at += inches(space)
    mess.add_patch(Stretch { start: at, end: at + inches(1 + size % 64) })
  }

  rig = Rig { ..county_rig, min_speed: 0 }
  var driver = Driver(rig, dotted, :after(feet(20))), truck = Truck(rig, mess)
  truck.drive(edit driver, to: at + feet(30), speed: 5000)
  while truck.paint.is_spraying { truck.step(edit driver, 5000) }

  painted = truck.paint.sprayed
  for dash in painted {
    expect (dash.length() - dotted.dash).abs() <= millimeters(25)
  }

  for n in 1..painted.size {
    expect painted[n].start - painted[n - 1].end >= dotted.gap / 2 - millimeters(25)
  }
}

test "on short lines whose gaps are uneven by 2 ft, 98.4% of the old paint is covered" {
  var covered = 0, bright = 0
  for seed in 0..40 {
    old_road = line(highway, 10, Wear { unevenness: feet(2) }, seed)
    painted =
      Job { ..noisy_job, speed: 5400 }.paint(old_road.bright, to: old_road.dashes[9].end + feet(5))
    covered += old_road.bright.sum(part => painted.sum(dash => overlap(part, dash)))
    bright += old_road.bright.sum(part => part.length())
  }

  expect 1000 * covered >= 984 * bright
}

test "a front that has worn off by 2 ft moves its own dash, and no other" {
  (before, after) = (whole([100, 140, 180, 220, 260]), whole([340, 380]))
  var run = Run(bright: before + span(302.0, 310.0) + after)
  run.expect_painted(to: feet(400), before + whole([302]) + after)
}
