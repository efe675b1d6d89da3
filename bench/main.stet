// Repaints 100 miles of worn road at 12 mph, and then times the driver alone on the same readings.
import stripe { Driver, Pattern, Reading, feet }
import ../road { Road, Wear }
import ../truck { Truck, county_rig }

const highway = Pattern { dash: feet(10), gap: feet(30) }
const dash_count = 100 * 5280 / 40

fn main() {
  var worn = Road.bare()
  worn.add_line(highway, feet(20), dash_count, Wear {
    unevenness: feet(1),
    missing: 15,
    flaked: 30,
  })

  end = worn.dashes[dash_count - 1].end + feet(10)

  var driver = Driver(county_rig, highway, :after(feet(20))), truck = Truck(county_rig, worn)
  var readings = List<Reading>()
  while truck.position < end {
    reading = truck.advance(wanted_speed: 5364)
    truck.obey(driver.tick(reading))
    readings.push(reading)
  }

  Console.print("{truck.paint.sprayed.size} dashes painted over {dash_count} old ones")
  errors = truck.road.dashes
    .map(dash => distance_to_nearest(truck.paint.sprayed, dash.start) / 1000)
    .sorted()
  for percent in [50, 90, 99, 100] {
    Console.print(
      "{percent}% start within {errors[dash_count * percent / 100 - 1]} mm of the old dash"
    )
  }

  var alone = Driver(county_rig, highway, :after(feet(20)))
  started = Clock.monotonic()
  for reading in readings { _ = alone.tick(reading) }
  elapsed = Clock.monotonic() - started
  Console.print("{readings.size} ticks, {elapsed.micros() * 1000 / readings.size} ns each")
  Console.print("{alone.totals().paint_microliters / 1_000_000} L of paint")
}

fn distance_to_nearest(painted: [road.Stretch], start: Int) -> Int {
  after = painted.partition_point(dash => dash.start < start)
  neighbors = painted[max(after - 1, 0)..].first_items(2)
  neighbors.map(dash => (dash.start - start).abs()).min() else panic("nothing was painted")
}
