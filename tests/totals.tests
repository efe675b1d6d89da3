// The driver's totals, against what the simulated truck really sprayed.
import stripe { Driver, Pattern, Rig, Totals, Valve, feet, inches, millimeters }
import ../truck { Truck, county_rig }
import ./helpers/patterns { highway }

test "ten dashes at 10 ft a second take ten seconds of paint and beads" {
  var driver = Driver(county_rig, highway, :after(feet(30))), truck = Truck(county_rig)
  expect driver.totals() == Totals { paint_microliters: 0, bead_milligrams: 0, painted_length: 0 }
  truck.drive(edit driver, to: feet(420), speed: 3048)

  // These allow 2 ms, or 6 mm, for each dash.
  totals = driver.totals()
  expect (totals.paint_microliters - 2_100_000).abs() <= 4200
  expect (totals.bead_milligrams - 1_500_000).abs() <= 3000
  expect (totals.painted_length - feet(100)).abs() <= millimeters(60)
}

type Step = drive(speed: u8, yards: u8) | stop | change(dash: u8, gap: u8)

// The shortest of these dashes and gaps are too fast for the valves, so some are left out.
test "the totals are what was sprayed, whatever the valves and the driving" (
  delays: [u8; 4],
  steps: List<Step>,
) {
  paint = Valve { open_delay: delays[0], close_delay: delays[1], flow: 210_001 }
  beads = Valve { open_delay: delays[2], close_delay: delays[3], flow: 149_999 }
  rig = Rig { ..county_rig, paint, beads, bead_margin: inches(each(0, 1)) }
  var driver = Driver(rig, highway, :after(0)), truck = Truck(rig)
  for step in steps.first_items(12) {
    match step {
      :drive(speed, yards) =>
        truck.drive(edit driver, truck.position + feet(3 * (yards % 16)), 700 + 40 * u16(speed))
      :stop => truck.stop(edit driver)
      :change(dash, gap) =>
        driver.request(Pattern { dash: inches(5 + Int(dash)), gap: inches(5 + Int(gap)) })
    }

    totals = driver.totals()
    expect totals.paint_microliters == truck.paint.sprayed_milliseconds * 210_001 / 1000
    expect totals.bead_milligrams == truck.beads.sprayed_milliseconds * 149_999 / 1000

    // The driver knows each dash's length to within a pulse.
    length = truck.paint.sprayed.sum(dash => dash.length())
    expect (totals.painted_length - length).abs() <= millimeters(5) * truck.paint.sprayed.size
  }
}
