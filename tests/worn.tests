// Repainting lines whose dashes have flaked, or lost their ends.
import stripe { Driver, Rig, feet, inches, millimeters }
import ../road { Stretch, Wear }
import ../truck { Truck, county_rig }
import ./helpers/lines { even_dashes, expect_on, overlap, span, whole, worn_line }
import ./helpers/patterns { dotted, highway }
import ./helpers/runs { Run, noisy_job }

test "on a worn line, every dash is put back, and 98% of what's left of the old paint is covered" {
  old_road =
    worn_line(highway, 150, Wear { unevenness: feet(1), missing: 15, flaked: 30 }, seed: each(0..5))
  var driver = Driver(county_rig, highway, :after(feet(20))), truck = Truck(county_rig, old_road)
  truck.drive(edit driver, to: old_road.dashes[149].end + feet(10), speed: 5400)

  painted = truck.paint.sprayed
  expect painted.size == 150
  for n, dash in painted {
    expect (dash.length() - feet(10)).abs() <= millimeters(25)
    expect overlap(dash, old_road.dashes[n]) >= feet(5)
  }

  covered = old_road.bright.sum(part => painted.sum(dash => overlap(part, dash)))
  expect 100 * covered >= 98 * old_road.bright.sum(part => part.length())
  expect_on(truck.beads.sprayed, painted, within_mm: 25)
}

test "whatever the sensor sees, dashes are whole and at least half a gap apart" (
  patches: List<(u8, u8)>,
) {
  var mess = worn_line(dotted, 3, Wear {}, seed: 0), at = feet(48)
  for (space, size) in patches.first_items(40) {
    at += inches(space)
    mess.add_patch(Stretch { start: at, end: at + inches(1 + size % 64) })
  }

  rig = Rig { ..county_rig, min_speed: 0 }
  var driver = Driver(rig, dotted, :after(feet(20))), truck = Truck(rig, mess)
  truck.drive(edit driver, to: at + feet(30), speed: 5000)
  while truck.paint.is_spraying { truck.step(edit driver, 5000) }

  painted = truck.paint.sprayed
  for dash in painted {
    expect (dash.length() - dotted.dash).abs() <= millimeters(25)
  }

  for n in 1..painted.size {
    expect painted[n].start - painted[n - 1].end >= dotted.gap / 2 - millimeters(25)
  }
}

test "a front that has worn off by 2 ft moves its own dash, and no other" {
  (before, after) = (whole([100, 140, 180, 220, 260]), whole([340, 380]))
  var run = Run(bright: before + span(302.0, 310.0) + after)
  run.expect_painted(to: feet(400), before + whole([302]) + after)
}

test "dashes with worn-off ends don't drag the line" {
  old_dashes = even_dashes(highway, feet(20), 12)
  (head, tail) = each((4, 0), (0, 4), (3, 3))
  stubs = old_dashes[4..].map(dash => Stretch {
    start: dash.start + feet(head),
    end: dash.end - feet(tail),
  })

  painted = noisy_job.paint(old_dashes[..4] + stubs, to: feet(480))
  expect_on(painted, old_dashes, within_mm: 40)
}
