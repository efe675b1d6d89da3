// Drives the simulated truck. A hold's distances are those that the sensor has reached.
import stripe { Commands, Driver, FirstDash, Pattern, Resume, Rig, feet }
import ../../road { Stretch }
import ../../truck { Truck, county_rig }
import ./lines { expect_on, road_of, widened }
import ./patterns { highway }

// The simulated truck's own sensor misreads. An exact one sees the road just as it is.
pub type Sensor = exact | misreading

// A pattern that's asked for when the paint gun gets to a place.
pub data Change { at: Int, pattern: Pattern }

// How a run is set up. The defaults are README's rig and line, with a first dash at 100 ft.
pub data Job {
  pattern: Pattern = highway,
  first: FirstDash = :after(feet(100)),
  speed: u16 = 5400,
  rig: Rig = county_rig,
  sensor: Sensor = :exact,
  change: Change? = none,
}

// Most tests of a sensor that misreads start from this.
pub const noisy_job = Job { first: :after(feet(20)), speed: 5000, sensor: :misreading }

// Drives over a road with these bright stretches until `to`, and returns what was painted.
pub fn Job.paint(self, bright: [Stretch], to: Int) -> List<Stretch> {
  var run = Run(self, bright)
  run.drive_to(to)
  run.truck.paint.sprayed
}

// Does that until just past the end of an old line.
pub fn Job.repaint(self, bright: [Stretch], old_line: [Stretch]) -> List<Stretch> {
  @paint(bright, to: old_line[old_line.size - 1].end + feet(2))
}

// A job that's under way, with every command so far. A test may change its speed.
pub data Run { job: Job, driver: Driver, truck: Truck, commands: List<Commands> = [] }

pub fn Run.new(job: Job = Job {}, bright: [Stretch] = []) -> Run {
  Run {
    job,
    driver: Driver(job.rig, job.pattern, job.first),
    truck: Truck(job.rig, road_of(bright)),
  }
}

pub fn Run.sensor_at(self) -> Int { @truck.position + @driver.rig.sensor_lead }

pub fn Run.step(edit self, speed: u16) {
  if @job.change is some(change) and @truck.position >= change.at {
    @driver.request(change.pattern)
    @job.change = none
  }

  var reading = @truck.advance(speed)
  if @job.sensor is :exact {
    reading.reflectance = if @truck.road.is_bright(@sensor_at()) { 450 } else { 150 }
  }

  commands = @driver.tick(reading)
  @truck.obey(commands)
  @commands.push(commands)
}

pub fn Run.drive_to(edit self, to: Int) {
  while @truck.position < to { @step(@job.speed) }
}

pub fn Run.sense_to(edit self, to: Int) {
  while @sensor_at() < to { @step(@job.speed) }
}

pub fn Run.hold(edit self, from: Int, to: Int, resume: Resume = :in_step) {
  @sense_to(from)
  @driver.hold()
  @sense_to(to)
  @driver.release(resume)
}

// Drives on until `to`, and expects just these to have had paint, and beads with whole margins.
pub fn Run.expect_painted(edit self, to: Int, wanted: [Stretch], left_out: Int = 0) {
  @expect_sprayed(to, paint: wanted, beads: widened(wanted, @driver.rig.bead_margin), left_out)
}

pub fn Run.expect_sprayed(
  edit self,
  to: Int,
  paint: [Stretch],
  beads: [Stretch],
  left_out: Int = 0,
) {
  @drive_to(to)
  expect_on(@truck.paint.sprayed, paint, within_mm: 50)
  expect_on(@truck.beads.sprayed, beads, within_mm: 50)
  expect @driver.totals().dashes_left_out == left_out
}

pub fn Run.has_opened_a_valve(self) -> Bool {
  @commands.any(commands => commands.paint or commands.beads)
}
