// What must never happen, however the switch is flicked. The sensor misreads, the old line is worn,
// and the truck changes its speed and its pattern.
import random
import stripe { Driver, GapTooShort, Pattern, Reading, Resume, Rig, feet, inches, millimeters }
import ../road { Road, Stretch, Wear }
import ../truck { Truck, county_rig }

// `twin` is worked just as `driver` is, but its sensor gives other readings while it's held. And
// it's never asked for a pattern that would be refused.
type Twins { driver: Driver, twin: Driver, truck: Truck, rng: random.Rng, held: List<Stretch> = [] }

fn draw_pattern(edit rng: random.Rng) -> Pattern {
  Pattern { dash: inches(rng.between(18, 240)), gap: inches(rng.between(12, 240)) }
}

fn draw_twins(seed: u64, widest_margin: Int) -> Twins {
  var rng = random.new(seed), old_road = Road.bare()
  sensor_lead = feet(rng.between(4, 30))
  pattern = draw_pattern(edit rng)
  bead_margin = rng.between(0, min(widest_margin, (pattern.gap - 1) / 4))
  rig = Rig { ..county_rig, sensor_lead, bead_margin }
  wear = Wear { unevenness: pattern.gap / 4, missing: 10, flaked: 20 }
  old_road.add_line(pattern, feet(40), count: 200, wear, seed)
  driver = Driver(rig, pattern, :after(feet(40)))
  Twins { driver, twin: driver, truck: Truck(rig, old_road), rng }
}

fn Twins.step(edit self, speed: u16) {
  reading = @truck.advance(speed)
  commands = @driver.tick(reading)
  @truck.obey(commands)
  other = if @twin.is_held() { 600 - reading.reflectance } else { reading.reflectance }
  expect @twin.tick(Reading { ..reading, reflectance: other }) == commands
}

fn Twins.drive(edit self, ticks: Int, speed: u16) {
  for _ in 0..ticks { @step(speed) }
}

fn Twins.sensor(self) -> Int { @truck.position + @driver.rig.sensor_lead }

fn Twins.hold(edit self, ticks: Int, speed: u16) {
  start = @sensor()
  @driver.hold()
  @twin.hold()
  @drive(ticks, speed)
  resume: Resume = match @rng.below(20) {
    0 => :on_old_line
    1..=4 => :afresh
    else => :in_step
  }

  @driver.release(resume)
  @twin.release(resume)
  @held.push(Stretch { start, end: @sensor() })
}

// Some spells have long holds, and some have far more short ones than the driver can remember.
fn Twins.work(edit self) {
  for _ in 0..5 {
    speed = u16(max(@rng.between(-1000, 9000), 0))
    (count, longest) = if @rng.below(3) == 0 { (40, 20) } else { (3, 1200) }
    for _ in 0..count {
      @drive(@rng.below(2 * longest), speed)
      @hold(@rng.below(longest), speed)
    }

    if @rng.below(3) == 0 {
      pattern = draw_pattern(edit @rng)
      if pattern.gap > 4 * @driver.rig.bead_margin {
        @driver.request(pattern)
        @twin.request(pattern)
      } else {
        expect @driver.request(pattern) fails GapTooShort { .. }
      }
    }
  }

  @drive(3000, speed: 5000)
}

test "a held stretch gets no spray and has no say, and the totals are what was sprayed" (
  seed: u64,
) {
  var twins = draw_twins(seed, widest_margin: feet(each(0, 5)))
  twins.work()
  (paint, beads) = (twins.truck.paint, twins.truck.beads)
  for spray in paint.sprayed + beads.sprayed {
    inner = Stretch { start: spray.start + inches(2), end: spray.end - inches(2) }
    expect inner.length() < 0
      or twins.held.all(held => held.end <= inner.start or inner.end <= held.start)
  }

  totals = twins.driver.totals()
  expect totals.paint_microliters == paint.sprayed_milliseconds * 210
  expect totals.bead_milligrams == beads.sprayed_milliseconds * 150
  length = paint.sprayed.sum(dash => dash.length())
  expect (totals.painted_length - length).abs() <= millimeters(5) * paint.sprayed.size
}
