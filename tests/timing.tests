// Where the simulated truck's spray falls on a bare road.
import stripe { Driver, Rig, Valve, feet }
import ../truck { Truck, county_rig }
import ./helpers/lines { even_dashes, expect_on, span }
import ./helpers/patterns { close_dotted, highway }
import ./helpers/runs { Job, Run }

test "paint and beads land within 25 mm at any steady speed" {
  var driver = Driver(county_rig, highway, :after(feet(250))), truck = Truck(county_rig)
  truck.drive(edit driver, to: feet(1030), speed: u16(each(1100, 2500, 5400, 8000, 11_000)))
  expect_on(truck.paint.sprayed, even_dashes(highway, feet(250), 20), within_mm: 25)
  expect_on(truck.beads.sprayed, even_dashes(highway, feet(250), 20), within_mm: 25)
}

test "paint and beads land within 30 mm while the truck speeds up and brakes" {
  var driver = Driver(county_rig, highway, :after(feet(10))), truck = Truck(county_rig)
  for leg in 1..=8 {
    truck.drive(edit driver, to: feet(200 * leg), speed: if leg % 2 == 1 { 10_000 } else { 1500 })
  }

  expect_on(truck.paint.sprayed, even_dashes(highway, feet(10), 40), within_mm: 30)
  expect_on(truck.beads.sprayed, even_dashes(highway, feet(10), 40), within_mm: 30)
}

test "a driver that isn't told of the delays paints late by speed times delay" {
  instant = Valve { open_delay: 0, close_delay: 0, flow: 1 }
  var driver = Driver(Rig { ..county_rig, paint: instant }, highway, :after(feet(100)))
  var truck = Truck(county_rig)
  truck.drive(edit driver, to: feet(130), speed: 5000)
  expect 400_000 <= truck.paint.sprayed[0].start - feet(100) <= 410_000
  expect 250_000 <= truck.paint.sprayed[0].end - feet(110) <= 260_000
}

test "the bead gun can be several dashes behind the paint gun" {
  rig = Rig { ..county_rig, bead_trail: feet(20) }
  var driver = Driver(rig, close_dotted, :after(feet(40))), truck = Truck(rig)
  truck.drive(edit driver, to: feet(239), speed: 3000)
  expect_on(truck.paint.sprayed, even_dashes(close_dotted, feet(40), 50), within_mm: 25)
  expect_on(truck.beads.sprayed, even_dashes(close_dotted, feet(40), 45), within_mm: 25)
}

test "a stop in mid-dash leaves no puddle, and the rhythm carries on afterward" {
  var driver = Driver(county_rig, highway, :after(feet(20))), truck = Truck(county_rig)
  truck.drive(edit driver, to: feet(20), speed: 1500)
  expect truck.speed == 1500
  while truck.speed > 0 {
    truck.step(edit driver, 0)

    // Braking takes off 64 mm/s during half the speed window, and 90 more as the valves close.
    if truck.speed < 900 - 64 - 90 {
      expect not truck.paint.is_spraying and not truck.beads.is_spraying
    }
  }

  truck.stop(edit driver)
  truck.drive(edit driver, to: feet(160), speed: 3000)
  expect truck.paint.sprayed.size == 5
  expect_on(truck.paint.sprayed[2..], even_dashes(highway, feet(60), 3), within_mm: 25)
}

test "a stop in mid-dash leaves a hole, and some paint with no beads" {
  var run = Run(Job { speed: 2000 })
  run.drive_to(feet(101))
  run.truck.stop(edit run.driver)
  paint = span(100.0, 106.4) + span(109.6, 110.0)
  run.expect_sprayed(to: feet(120), paint, beads: span(100.0, 105.5) + span(108.8, 110.0))
}
