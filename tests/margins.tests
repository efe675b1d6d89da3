// The bead margin. Distances are in feet, and a hold's are those that the sensor has reached.
import stripe { Driver, GapTooShort, Pattern, Rig, feet, inches }
import ../truck { county_rig }
import ./runs { Run }

const margin_rig = Rig { ..county_rig, bead_margin: inches(6) }
const close_dotted = Pattern { dash: feet(2), gap: feet(2) }

test "a new driver is refused a gap of four margins or less" {
  expect Driver(margin_rig, close_dotted, :after(0)) fails GapTooShort { four_margins: feet(2) }
  _ = Driver(margin_rig, Pattern { dash: feet(2), gap: each(inches(25), feet(2) + 1) }, :after(0))
}

test "the refusal gives the limit, even for a pattern that's also too fine" {
  var message = ""
  _ = Driver(margin_rig, Pattern { dash: each(1, feet(2)), gap: inches(1) }, :after(0)) catch e {
    message = "{e}"
  }

  expect message == "on this rig, a gap must be over 609600 micrometers, which is four bead margins"
}

test "a refused request changes no command" {
  var plain = Run(rig: margin_rig), asked = Run(rig: margin_rig)
  asked.drive_to(160.0)
  expect asked.driver.request(close_dotted) fails GapTooShort { four_margins: feet(2) }
  asked.drive_to(240.0)
  plain.drive_to(240.0)
  expect asked.commands == plain.commands
}
