// Repaints a short, worn road with the simulated truck, and draws it at one character to a foot.
import stripe { Driver, Pattern, feet, inches }
import ../road { Road, Stretch, Wear }
import ../truck { Truck, county_rig }

const highway = Pattern { dash: feet(10), gap: feet(30) }
const dotted = Pattern { dash: feet(3), gap: feet(9) }
const road_feet = 630
const row_feet = 90

fn worn_road() -> Road {
  var worn = Road.bare()
  wear = Wear { unevenness: inches(18), missing: 25, flaked: 30 }
  worn.add_line(highway, first: inches(148), count: 13, wear, seed: 3)
  worn.add_patch(Stretch { start: feet(231), end: feet(238) })
  worn
}

fn draw(stretches: [Stretch], from_foot: Int, ink: Str) -> Text {
  var row = ""
  for foot in from_foot..from_foot + row_feet {
    row.add(if road.covers(stretches, feet(foot) + inches(6)) { ink } else { " " })
  }

  row
}

fn main() {
  var driver = Driver(county_rig, highway, :on_old_line)
  var truck = Truck(county_rig, worn_road())

  // `drive` calls driver.tick once for each simulated millisecond. Speeds are in mm/s.
  truck.drive(edit driver, to: feet(250), speed: 3500)
  truck.drive(edit driver, to: feet(510), speed: 8000)
  driver.request(dotted)
  truck.drive(edit driver, to: feet(road_feet), speed: 4000)

  Console.print("The guns wait for two old dashes. There's a bright patch at 231 ft, the truck")
  Console.print("speeds up at 250 ft, and a dotted line is asked for at 510 ft.\n")
  for from in 0..road_feet by row_feet {
    Console.print("{"{from}".pad_start(3)} ft  old |{draw(truck.road.bright, from, "=")}|")
    Console.print("      paint |{draw(truck.paint.sprayed, from, "#")}|")
    Console.print("      beads |{draw(truck.beads.sprayed, from, ":")}|\n")
  }

  totals = driver.totals()
  Console.print("Painted {totals.painted_length / feet(1)} ft")
  Console.print(
    "Used {totals.paint_microliters / 1000} mL of paint and {totals.bead_milligrams / 1000} g of beads"
  )
}
