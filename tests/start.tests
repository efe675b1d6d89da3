// Where painting starts, when there's an old line before the place asked for.
import random
import stripe { Driver, Pattern, Resume, Rig, feet, inches, millimeters }
import ../road { Road, Wear }
import ../truck { Truck, county_rig }
import ./helpers/lines { at, even_dashes, expect_on, long_line, whole, widened }
import ./helpers/patterns { dotted, highway }
import ./helpers/runs { Job, Run }

test "an old line gets no paint until half a dash before the place asked for" {
  (asked, wanted) =
    each((500, whole([500, 540, 580])), (503, whole([500, 540, 580])), (510, whole([540, 580])))
  var run = Run(Job { first: :after(feet(asked)) }, even_dashes(highway, feet(20), 15))
  run.expect_painted(to: feet(600), wanted)
}

test "an old dash 4.5 ft before the place asked for is painted, and one 5.5 ft before it isn't" {
  (asked, wanted) = each((504.5, whole([500, 540, 580])), (505.5, whole([540, 580])))
  var run = Run(Job { first: :after(at(asked)) }, even_dashes(highway, feet(20), 15))
  run.expect_painted(to: feet(600), wanted)
}

test "a line that's measured before the place asked for gives the first dashes its own cycle" {
  var run = Run(Job { first: :after(feet(470)) }, long_line)
  run.expect_painted(to: feet(590), whole([478, 520, 562]))
}

test "a line that ends long before the place asked for still gives the rhythm" {
  var run = Run(Job { first: :after(feet(500)) }, whole([30, 70]))
  run.expect_painted(to: feet(610), whole([510, 550, 590]))
}

test "the dashes before the place asked for get no command, and aren't left out at any speed" {
  var run = Run(
    Job { pattern: dotted, first: :after(feet(500)), speed: 10_000 },
    even_dashes(dotted, feet(20), 50),
  )
  run.expect_painted(to: feet(490), [])
  expect run.driver.is_locked()
  expect not run.has_opened_a_valve()
}

test "only a release that begins a new line paints before the place asked for" {
  (resume, wanted) = each(
    (Resume.in_step, whole([300])),
    (Resume.on_old_line, whole([220, 260, 300])),
    (Resume.afresh, whole([175, 215, 260, 300])),
  )

  // The hold begins late enough for the dash at 140 to be owed to the old line.
  var run = Run(Job { first: :after(feet(300)) }, even_dashes(highway, feet(20), 8))
  run.hold(feet(147), feet(175), resume)
  run.expect_painted(to: feet(320), wanted)
}

test "a pattern change takes effect on a dash before the place asked for" {
  var run =
    Run(Job { first: :after(feet(200)) }, whole([20, 60, 100]) + even_dashes(dotted, feet(140), 8))
  run.drive_to(feet(110))
  run.driver.request(dotted)
  run.expect_painted(to: feet(230), whole([200, 212, 224], 3))
}

test "on any road, no dash starts well before the place asked for, and those after it are whole" (
  seed: u64,
) {
  var rng = random.new(seed), old_road = Road.bare()
  pattern = Pattern { dash: feet(rng.between(3, 15)), gap: feet(rng.between(9, 30)) }
  rig = Rig {
    ..county_rig,
    sensor_lead: feet(rng.between(10, 30)),
    bead_margin: inches(each(0, 6)),
  }

  wear = Wear { unevenness: pattern.dash / 8, missing: 10, flaked: 20 }
  old_road.add_line(
    pattern,
    feet(30) + rng.below(pattern.cycle()),
    count: rng.between(2, 14),
    wear,
    seed,
  )
  asked = feet(30) + rng.below(12 * pattern.cycle())
  var driver = Driver(rig, pattern, :after(asked)), truck = Truck(rig, old_road)
  truck.drive(edit driver, to: asked + 3 * pattern.cycle(), speed: 5400)
  while truck.paint.is_spraying or truck.beads.is_spraying { truck.step(edit driver, 5400) }

  painted = truck.paint.sprayed
  expect painted[0].start >= asked - pattern.dash / 2 - millimeters(50)
  expect painted[0].start <= asked + 2 * pattern.cycle()
  for dash in painted {
    expect (dash.length() - pattern.dash).abs() <= millimeters(50)
  }

  expect_on(truck.beads.sprayed, widened(painted, rig.bead_margin), within_mm: 50)
  expect driver.totals().dashes_left_out == 0
}
