// Patterns that the truck is too fast for.
import random
import ../stripe { Calibration, Driver, Pattern, Rig, Totals, Valve, feet, inches }
import ../road { Road, Stretch, Wear }
import ../truck { Truck, county_rig }
import ./helpers/lines { at, even_dashes, expect_on, widened }
import ./helpers/patterns { close_dashes, close_dotted, dotted, fine_dotted, highway }
import ./helpers/runs { Change, Job, Run }

// The truck needs a long way to get up to these speeds.
const from_300_ft = Job { first: :after(feet(300)), sensor: :misreading }

// The delays are the paint valve's to open and to close, and then the bead valve's.
fn rig_with(delays: [u16; 4]) -> Rig {
  Rig {
    ..county_rig,
    paint: Valve { ..county_rig.paint, open_delay: delays[0], close_delay: delays[1] },
    beads: Valve { ..county_rig.beads, open_delay: delays[2], close_delay: delays[3] },
  }
}

test "the top speeds of the usual patterns" {
  expect county_rig.top_speed(highway) == 30_480
  expect county_rig.top_speed(dotted) == 9144
  expect county_rig.top_speed(close_dashes) == 6858
  expect county_rig.top_speed(fine_dotted) == 6096
  expect county_rig.top_speed(close_dotted) == 4572
}

test "the slower valve sets the top speed, which is rounded down once" {
  expect rig_with([150, 50, 120, 90]).top_speed(close_dotted) == 3657
  expect rig_with([80, 110, 120, 90]).top_speed(fine_dotted) == 4987
}

test "a delay of zero sets no limit on the top speed" {
  expect rig_with([0, 50, 0, 90]).top_speed(close_dotted) == 6096
  expect rig_with([80, 0, 120, 0]).top_speed(fine_dotted) == 13_716
  expect rig_with([0, 0, 0, 0]).top_speed(close_dotted) is none
}

fn expect_20_left_out(pattern: Pattern, speed: u16, to: Int) {
  var run = Run(Job { ..from_300_ft, pattern, speed })
  run.drive_to(to)
  expect not run.has_opened_a_valve()
  expect run.driver.totals()
    == Totals { paint_microliters: 0, bead_milligrams: 0, painted_length: 0, dashes_left_out: 20 }
}

test "dashes that are too short for the bead valve get no paint either" {
  expect_20_left_out(fine_dotted, speed: 7000, to: feet(456))
}

test "gaps that are too short for a valve don't make a solid line" {
  expect_20_left_out(close_dotted, speed: u16(each(5400, 8000)), to: feet(377))
}

fn draw_rig(edit rng: random.Rng, has_margin: Bool, shortest_gap: Int) -> Rig {
  var delays: [u16; 4] = [0; 4]
  for edit delay in delays { delay = u16(max(rng.between(-30, 200), 0)) }
  bead_trail = inches(rng.between(0, 120))
  bead_margin = if has_margin { rng.below(shortest_gap / 4) } else { 0 }
  Rig { ..rig_with(delays), bead_trail, bead_margin }
}

fn draw_pattern(edit rng: random.Rng) -> Pattern {
  Pattern { dash: inches(rng.between(8, 72)), gap: inches(rng.between(8, 72)) }
}

// Returns the wanted dashes that got some of this spray.
fn touched(wanted: [Stretch], sprayed: [Stretch]) -> List<Stretch> {
  wanted.filter(dash => sprayed.any(spray => spray.start < dash.end and dash.start < spray.end))
}

test "at any steady speed, a dash gets all of its paint and beads or none, and a gap gets none" (
  seed: u64,
) {
  var rng = random.new(seed)
  pattern = draw_pattern(edit rng)
  rig = draw_rig(edit rng, has_margin: each(false, true), pattern.gap)
  top = rig.top_speed(pattern) else 12_000
  speed = (top * rng.between(70, 180) / 100).clamp(1100, 12_000)
  wanted = even_dashes(pattern, feet(250), 12)
  end = wanted[11].end + pattern.gap / 2

  var driver = Driver(rig, pattern, :after(feet(250))), truck = Truck(rig)
  truck.drive(edit driver, to: end + rig.bead_trail, u16(speed))
  paint = truck.paint.sprayed.filter(spray => spray.start < end)
  beads = truck.beads.sprayed.filter(spray => spray.start < end)
  painted = touched(wanted, paint)
  expect_on(paint, painted, within_mm: 50)
  expect_on(beads, widened(painted, rig.bead_margin), within_mm: 50)

  // One pulse more or less changes the measured speed by 40 mm/s.
  if speed <= top - 40 { expect painted == wanted }
  if speed > top + 40 { expect painted == [] }
}

test "a dash that comes too soon after the last is left out, and the line is still followed" {
  shifted = even_dashes(close_dashes, at(344.4), 5)
  job = Job { pattern: close_dashes, first: :after(feet(300)), speed: 6500 }
  var run = Run(job, even_dashes(close_dashes, feet(300), 5) + shifted)
  wanted = even_dashes(close_dashes, feet(300), 6) + shifted[2..]
  run.expect_painted(to: feet(388), wanted, left_out: 1)
}

test "just under its top speed, a dotted line is all painted" {
  var run = Run(Job { ..from_300_ft, pattern: fine_dotted, speed: 5900 })
  run.expect_painted(to: feet(456), even_dashes(fine_dotted, feet(300), 20))
}

test "dashes that are left out keep their places, between two changes of pattern" {
  var run = Run(Job { speed: 7000, sensor: :misreading })
  run.drive_to(feet(240))
  run.driver.request(fine_dotted)
  run.drive_to(feet(335))
  run.driver.request(highway)
  wanted = even_dashes(highway, feet(100), 4) + even_dashes(highway, feet(348), 3)
  run.expect_painted(to: feet(450), wanted, left_out: 11)
}

test "painting starts with a whole dash once the truck has slowed down" {
  var run = Run(Job { ..from_300_ft, pattern: fine_dotted, speed: 7000 })
  run.drive_to(feet(338))
  run.job.speed = 5000
  run.expect_painted(to: feet(456), even_dashes(fine_dotted, feet(364), 12), left_out: 8)
}

test "painting ends with a whole dash once the truck has sped up" {
  var run = Run(Job { ..from_300_ft, pattern: close_dotted, speed: 4000 })
  run.drive_to(feet(320))
  run.job.speed = 5400
  run.expect_painted(to: feet(377), even_dashes(close_dotted, feet(300), 8), left_out: 12)
}

test "dashes that are missed below the minimum speed aren't counted as left out" {
  var driver = Driver(county_rig, fine_dotted, :after(feet(5))), truck = Truck(county_rig)
  truck.drive(edit driver, to: feet(60), speed: 800)
  expect truck.paint.sprayed == [] and driver.totals().dashes_left_out == 0
}

test "a gun that's slow to open isn't held up by a left-out dash just before its own" {
  rig = rig_with([150, 10, 150, 10])
  var run = Run(Job { ..from_300_ft, pattern: close_dotted, speed: 8000, rig })
  while run.driver.plan.count == 0 { run.step(8000) }
  run.driver.request(highway)
  run.expect_painted(to: feet(320), even_dashes(highway, feet(304), 1), left_out: 1)
}

test "a dash is judged by its own pattern, though the next is already in force" {
  rig = Rig { ..county_rig, sensor_lead: feet(30) }
  var run = Run(Job { ..from_300_ft, pattern: close_dotted, rig })
  while run.driver.plan.count == 0 { run.step(5400) }
  run.driver.request(fine_dotted)
  run.drive_to(feet(290))
  expect run.driver.pattern() == fine_dotted and run.driver.totals().dashes_left_out == 0
  run.expect_painted(to: feet(318), even_dashes(fine_dotted, feet(304), 2), left_out: 1)
}

// A run, with every dash that its driver has planned.
type LoggedRun { run: Run, planned: List<Stretch> = [] }

// Draws a worn, uneven line that starts at 250 ft, with another pattern asked for along the way.
fn draw_run(rig: Rig, pattern: Pattern, later: Pattern, edit rng: random.Rng) -> LoggedRun {
  var old_road = Road.bare()
  wear = Wear { unevenness: pattern.gap / 3, missing: 10, flaked: 10 }
  old_road.add_line(pattern, feet(250), count: 60, wear, seed: u64(rng.below(1 << 32)))
  change = Change { at: feet(rng.between(260, 340)), pattern: later }
  job = Job { pattern, first: :after(feet(250)), rig, sensor: :misreading, change }
  LoggedRun { run: Run(job, old_road.bright) }
}

fn LoggedRun.step(edit self, speed: u16) {
  @run.step(speed)
  if @run.driver.plan.get(@planned.size) is some(dash) {
    @planned.push(Stretch { start: dash.start, end: dash.end })
  }
}

// The driver can't make a hole that's within its own error, of four pulses and a millisecond's
// travel. So where two margins are that close, this parts any spray that runs across both.
fn parted(sprayed: [Stretch], wanted: [Stretch], speed: Int) -> List<Stretch> {
  var parts = copy sprayed
  for n in 1..wanted.size {
    (end, start) = (wanted[n - 1].end, wanted[n].start)
    if start - end > 20_000 + speed { continue }
    at = parts.find_where(spray => spray.start < end - 50_000 and start + 50_000 < spray.end)
      else continue
    parts.insert(at, Stretch { start: parts[at].start, end })
    parts[at + 1].start = start
  }

  parts
}

// Returns how many dashes had their beads joined to the one before.
fn check_uneven_line(seed: u64, has_margin: Bool) -> Int {
  var rng = random.new(seed)
  (pattern, later) = (draw_pattern(edit rng), draw_pattern(edit rng))
  rig = draw_rig(edit rng, has_margin, min(pattern.gap, later.gap))
  speed = ((rig.top_speed(pattern) else 12_000) * rng.between(60, 110) / 100).clamp(1100, 12_000)
  var logged = draw_run(rig, pattern, later, edit rng)
  while logged.run.truck.position < feet(380) { logged.step(u16(speed)) }

  // Both guns have finished every dash that starts before this.
  end = (logged.planned.last_where(dash => dash.end + rig.bead_margin < feet(368))
    else panic("no dashes")).end
  paint = logged.run.truck.paint.sprayed.filter(spray => spray.start < end)
  beads = logged.run.truck.beads.sprayed.filter(spray => spray.start < end)
  painted = touched(logged.planned, paint)
  expect_on(paint, painted, within_mm: 50)
  beaded = widened(painted, rig.bead_margin)
  expect_on(parted(beads, beaded, speed), beaded, within_mm: 50)
  beaded.size - beads.size
}

test "no gap is sprayed and no dash lacks beads, where an old line or a change shortens a gap" (
  seed: u64,
) {
  _ = check_uneven_line(seed, has_margin: each(false, true))
}

test "a bead valve with no opening delay can join two margins that are 3 mm apart" {
  expect check_uneven_line(7_111_275, has_margin: true) == 1
}

// Closing delays have no say in where a dash goes, but without them fewer are left out.
test "leaving dashes out moves no other, and no change of pattern" (seed: u64) {
  var rng = random.new(seed)
  (pattern, later) = (draw_pattern(edit rng), draw_pattern(edit rng))
  rig = draw_rig(edit rng, has_margin: each(false, true), min(pattern.gap, later.gap))
  quick = Rig {
    ..rig,
    paint: Valve { ..rig.paint, close_delay: 0 },
    beads: Valve { ..rig.beads, close_delay: 0 },
  }

  var same_rng = copy rng
  var logged = draw_run(rig, pattern, later, edit rng)
  var twin = draw_run(quick, pattern, later, edit same_rng)
  for to in [280, 320, 380] {
    speed = u16(rng.between(2000, 10_000))
    while logged.run.truck.position < feet(to) {
      logged.step(speed)
      twin.step(speed)
      expect logged.run.driver.pattern() == twin.run.driver.pattern()
      expect logged.run.driver.is_locked() == twin.run.driver.is_locked()
    }
  }

  expect logged.planned == twin.planned
}

// Speeds up at 1 m/s² from a standstill to well past the top speed.
fn speed_through(rig: Rig, pattern: Pattern, first: Int) -> Truck {
  top = rig.top_speed(pattern) else panic("the rig has no top speed")
  var driver = Driver(rig, pattern, :after(first)), truck = Truck(rig)
  while truck.speed < top + 3000 { truck.step(edit driver, 20_000) }
  truck
}

test "the spare tenth covers 1 m/s², for dashes of 18 inches and gaps of 12 or more" (seed: u64) {
  var rng = random.new(seed)
  pattern = Pattern { dash: inches(rng.between(18, 48)), gap: inches(rng.between(12, 72)) }
  first = feet(3) + rng.below(feet(3))
  truck = speed_through(county_rig, pattern, first)
  expect truck.paint.sprayed.size > 0
  wanted = even_dashes(pattern, first, truck.paint.sprayed.size)
  expect_on(truck.paint.sprayed, wanted, within_mm: 50)
  expect_on(truck.beads.sprayed, wanted, within_mm: 50)
}

test "with a 6 inch margin, the spare tenth covers 1 m/s² for 18 inch dashes and any accepted gap" (
  seed: u64,
) {
  var rng = random.new(seed)
  pattern = Pattern { dash: inches(rng.between(18, 48)), gap: inches(rng.between(24, 72)) + 1 }
  first = feet(4) + rng.below(feet(3))
  truck = speed_through(Rig { ..county_rig, bead_margin: inches(6) }, pattern, first)
  wanted = even_dashes(pattern, first, truck.paint.sprayed.size)
  expect wanted.size > 0
  expect_on(truck.paint.sprayed, wanted, within_mm: 50)
  expect_on(truck.beads.sprayed, widened(wanted, inches(6)), within_mm: 50)
}

test "the spare tenth can fail to cover 1 m/s² for a 1 ft dash, or with the bead gun 10 ft behind" {
  (pattern, trail) = each((Pattern { dash: feet(1), gap: feet(3) }, 1), (close_dotted, 10))
  rig = Rig { ..county_rig, bead_trail: feet(trail) }
  trucks = List.filled_by(48, n => speed_through(rig, pattern, feet(3) + inches(n)))
  expect trucks.any(truck => truck.beads.sprayed.size < truck.paint.sprayed.size)
}

test "a wheel with pulses 30 mm apart can cost a 1 ft dash its beads, near the top speed" {
  rig = Rig { ..county_rig, wheel: Calibration { pulses: 10_159, distance: feet(1000) } }
  pattern = Pattern { dash: feet(1), gap: feet(3) }
  var lost = 0
  for speed in 2900..3300 by 10 {
    var driver = Driver(rig, pattern, :after(feet(30))), truck = Truck(rig)
    truck.drive(edit driver, to: feet(833), u16(speed))
    lost += truck.paint.sprayed.size - truck.beads.sprayed.size
  }

  expect lost > 0
}
