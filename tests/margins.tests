// The bead margin. Distances are in feet, and a hold's are those that the sensor has reached.
import stripe { Driver, GapTooShort, Pattern, Rig, Valve, feet, inches }
import ../truck { county_rig }
import ./helpers { highway }
import ./runs { Run }

const margin_rig = Rig { ..county_rig, bead_margin: inches(6) }
const close_dashes = Pattern { dash: feet(6), gap: feet(3) }
const close_dotted = Pattern { dash: feet(2), gap: feet(2) }

test "a new driver is refused a gap of four margins or less" {
  expect Driver(margin_rig, close_dotted, :after(0)) fails GapTooShort { four_margins: feet(2) }
  _ = Driver(margin_rig, Pattern { dash: feet(2), gap: each(inches(25), feet(2) + 1) }, :after(0))
}

test "the refusal gives the limit, even for a pattern that's also too fine" {
  var message = ""
  _ = Driver(margin_rig, Pattern { dash: each(1, feet(2)), gap: inches(1) }, :after(0)) catch e {
    message = "{e}"
  }

  expect message == "on this rig, a gap must be over 609600 micrometers, which is four bead margins"
}

test "a refused request changes no command" {
  var plain = Run(rig: margin_rig), asked = Run(rig: margin_rig)
  asked.drive_to(160.0)
  expect asked.driver.request(close_dotted) fails GapTooShort { four_margins: feet(2) }
  asked.drive_to(240.0)
  plain.drive_to(240.0)
  expect asked.commands == plain.commands
}

test "for the top speed, only the bead valve's gap is two margins shorter" {
  expect margin_rig.top_speed(highway) == 30_480
  expect margin_rig.top_speed(Pattern { dash: feet(3), gap: feet(9) }) == 9144
  expect margin_rig.top_speed(close_dashes) == 4572
  expect Rig { ..county_rig, bead_margin: inches(3) }.top_speed(close_dotted) == 3429

  slow_paint = Valve { ..county_rig.paint, open_delay: 150 }
  rig = Rig { ..county_rig, paint: slow_paint, bead_margin: inches(1) }
  expect rig.top_speed(close_dotted) == 3657
}

test "a gap of two margins or less counts as nothing, which only a valve with no delay can make" {
  pattern = Pattern { dash: feet(2), gap: inches(each(12, 11)) }
  expect margin_rig.top_speed(pattern) == 0

  rig = Rig { ..margin_rig, beads: Valve { ..county_rig.beads, open_delay: 0 } }
  expect rig.top_speed(pattern) == 9 * pattern.gap / 800
}

test "a dash that's left out because of the margin gets nothing" {
  var run = Run(close_dashes, :after(feet(300)), rig: margin_rig)
  run.expect_painted(to: 385.0, [], left_out: 10)
  expect run.commands.all(commands => not commands.paint and not commands.beads)
}
