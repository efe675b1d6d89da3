// A simulated truck. It shares none of the driver's logic, and knows what the driver can only
// estimate: its true position, and where the spray really fell.

pub module

import random
import ./road { Road, Stretch }
import ./stripe { Commands, Driver, Reading, Rig, Valve, feet, inches }

// A typical truck, whose wheel gives a pulse about every 5 mm.
pub const county_rig: Rig = Rig {
  wheel: stripe.Calibration { pulses: 61_013, distance: feet(1000) },
  sensor_lead: feet(10),
  bead_trail: inches(12),
  paint: Valve { open_delay: 80, close_delay: 50, flow: 210_000 },
  beads: Valve { open_delay: 120, close_delay: 90, flow: 150_000 },
  min_speed: 900,
  bright_from: 300,
}

// What the sensor reads, give or take its noise. One reading in 200 is wrong altogether, as if it
// had caught a pale stone or a speck of tar.
const asphalt = 150
const faded_paint = 450
const noise = 120
const readings_per_glitch = 200

// A gun, whose valve only moves once a command has been held for the whole of its delay.
pub type Nozzle {
  valve: Valve,
  is_commanded: Bool = false,
  commanded_at: Int = 0,
  pub readonly is_spraying: Bool = false,
  pub readonly sprayed_milliseconds: Int = 0,
  pub readonly sprayed: List<Stretch> = [],
}

fn Nozzle.obey(edit self, is_commanded: Bool, now: Int, position: Int) {
  if is_commanded != @is_commanded { (@is_commanded, @commanded_at) = (is_commanded, now) }
  delay = if is_commanded { @valve.open_delay } else { @valve.close_delay }
  if now < @commanded_at + delay or is_commanded == @is_spraying { return }
  @is_spraying = is_commanded
  if is_commanded { @sprayed.push(Stretch { start: position, end: position }) }
}

fn Nozzle.move_to(edit self, position: Int) {
  if not @is_spraying { return }
  @sprayed[@sprayed.size - 1].end = position
  @sprayed_milliseconds += 1
}

pub type Truck {
  rig: Rig,
  pub readonly road: Road,
  rng: random.Rng,
  pub readonly milliseconds: Int = 0,
  // Where the paint gun is.
  pub readonly position: Int = 0,
  pub readonly speed: u16 = 0,
  pulses_sent: Int = 0,
  pub readonly paint: Nozzle,
  pub readonly beads: Nozzle,
}

// Makes a truck that's standing still.
pub fn Truck.new(rig: Rig, take road: Road = Road.bare()) -> Truck {
  Truck {
    rig,
    road,
    rng: random.new(0),
    paint: Nozzle { valve: rig.paint },
    beads: Nozzle { valve: rig.beads },
  }
}

// Moves on by a millisecond, while speeding up or braking toward `wanted_speed` at 1 m/s².
pub fn Truck.advance(edit self, wanted_speed: u16) -> Reading {
  if @speed < wanted_speed { @speed += 1 } else if @speed > wanted_speed { @speed -= 1 }
  @milliseconds += 1
  @position += @speed
  @paint.move_to(@position)
  @beads.move_to(@position - @rig.bead_trail)

  due = Int(i128(@position) * @rig.wheel.pulses / @rig.wheel.distance)
  pulses = u8.of(due - @pulses_sent) else panic("the wheel gave over 255 pulses in a millisecond")
  @pulses_sent = due
  Reading { pulses, reflectance: @read_sensor() }
}

fn Truck.read_sensor(edit self) -> u16 {
  is_glitch = @rng.below(readings_per_glitch) == 0
  looks_bright = @road.is_bright(@position + @rig.sensor_lead) != is_glitch
  level = if looks_bright { faded_paint } else { asphalt }
  u16(level + @rng.between(-noise, noise))
}

pub fn Truck.obey(edit self, commands: Commands) {
  @paint.obey(commands.paint, @milliseconds, @position)
  @beads.obey(commands.beads, @milliseconds, @position - @rig.bead_trail)
}

// Runs the truck and its driver for one millisecond.
pub fn Truck.step(edit self, edit driver: Driver, wanted_speed: u16) {
  @obey(driver.tick(@advance(wanted_speed)))
}

// Drives until the paint gun reaches `to`.
pub fn Truck.drive(edit self, edit driver: Driver, to: Int, speed: u16) {
  require speed > 0

  while @position < to { @step(edit driver, speed) }
}

// Brakes to a halt, and waits for both guns to stop.
pub fn Truck.stop(edit self, edit driver: Driver) {
  while @speed > 0 { @step(edit driver, 0) }
  for _ in 0..1000 + Int(max(@rig.paint.close_delay, @rig.beads.close_delay)) {
    @step(edit driver, 0)
  }
}
