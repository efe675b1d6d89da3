// Drives the simulated truck. A hold's distances are those that the sensor has reached.
import stripe { Commands, Driver, FirstDash, Pattern, Reading, Resume, Rig, feet }
import ../../road { Stretch }
import ../../truck { Truck, county_rig }
import ./lines { expect_on, road_of, widened }
import ./patterns { highway }

// A truck whose sensor doesn't misread.
pub data Run { driver: Driver, truck: Truck, speed: u16, commands: List<Commands> = [] }

pub fn Run.new(
  pattern: Pattern = highway,
  first: FirstDash = :after(feet(100)),
  speed: u16 = 5400,
  bright: [Stretch] = [],
  rig: Rig = county_rig,
) -> Run {
  Run { driver: Driver(rig, pattern, first), truck: Truck(rig, road_of(bright)), speed }
}

pub fn Run.sensor(self) -> Int { @truck.position + @driver.rig.sensor_lead }

pub fn Run.step(edit self, speed: u16) {
  pulses = @truck.advance(speed).pulses
  reflectance: u16 = if @truck.road.is_bright(@sensor()) { 450 } else { 150 }
  commands = @driver.tick(Reading { pulses, reflectance })
  @truck.obey(commands)
  @commands.push(commands)
}

pub fn Run.drive_to(edit self, to: Int) {
  while @truck.position < to { @step(@speed) }
}

pub fn Run.sense_to(edit self, to: Int) {
  while @sensor() < to { @step(@speed) }
}

pub fn Run.hold(edit self, from: Int, to: Int, resume: Resume = :in_step) {
  @sense_to(from)
  @driver.hold()
  @sense_to(to)
  @driver.release(resume)
}

// Drives on until `to`, and expects just these to have had paint, and beads with whole margins.
pub fn Run.expect_painted(edit self, to: Int, wanted: [Stretch], left_out: Int = 0) {
  @expect_sprayed(to, paint: wanted, beads: widened(wanted, @driver.rig.bead_margin), left_out)
}

pub fn Run.expect_sprayed(
  edit self,
  to: Int,
  paint: [Stretch],
  beads: [Stretch],
  left_out: Int = 0,
) {
  @drive_to(to)
  expect_on(@truck.paint.sprayed, paint, within_mm: 50)
  expect_on(@truck.beads.sprayed, beads, within_mm: 50)
  expect @driver.totals().dashes_left_out == left_out
}
