// These feed the driver pulses directly, and look at its commands.

const highway = Pattern { dash: feet(10), gap: feet(30) }
const closed = Commands { paint: false, beads: false }

// With valves that have no delay, a command changes exactly where its edge is.
fn instant_rig(calibration: Calibration, min_speed: u16 = 0) -> Rig {
  valve = Valve { open_delay: 0, close_delay: 0, flow: 1 }
  Rig {
    wheel: calibration,
    sensor_lead: feet(9),
    bead_trail: 0,
    paint: valve,
    beads: valve,
    min_speed,
    bright_from: 1,
  }
}

fn Driver.roll(edit self, pulses: u8) -> Commands { @tick(Reading { pulses, reflectance: 0 }) }

test "on bare road, each edge for 20 miles falls on the first pulse at or past its exact place" {
  // A dash is 100.07 pulses, and a cycle 400.28.
  var driver = Driver(
    instant_rig(Calibration { pulses: 10_007, distance: feet(1000) }),
    highway,
    :after(feet(5)),
  )
  var edges = 0, was_on = false
  for count in 1..=1_056_739 {
    is_on = driver.roll(1).paint
    if is_on == was_on { continue }
    exact_feet = 5 + 40 * (edges / 2) + 10 * (edges % 2)
    expect count == (exact_feet * 10_007).ceil_div(1000)
    edges += 1
    was_on = is_on
  }

  expect edges == 2 * 2640
}

test "on bare road, the guns follow the pattern whatever the wheel does" (
  dash: u8,
  gap: u8,
  bursts: List<(u8, u8)>,
) {
  pattern = Pattern { dash: millimeters(200 + Int(dash)), gap: millimeters(200 + Int(gap)) }
  var driver = Driver(instant_rig(Calibration { pulses: 7, distance: 3000 }), pattern, :after(0))
  var all = List<Int>(), count = 0
  for (pulses, ticks) in bursts {
    for _ in 0..ticks {
      commands = driver.roll(pulses)
      all.push(pulses)
      count += pulses
      is_on_dash = count * 3000 % (pattern.cycle() * 7) < pattern.dash * 7
      recent = all.last_items(128).sum()
      if recent >= 2 {
        expect commands == Commands { paint: is_on_dash, beads: is_on_dash }
      }

      if recent == 0 { expect commands == closed }
    }
  }
}

// One pulse a tick is 500 mm/s, and the minimum is four times that.
fn on_a_long_dash() -> Driver {
  rig = instant_rig(Calibration { pulses: 2, distance: 1000 }, min_speed: 2000)
  Driver(rig, Pattern { dash: feet(1000), gap: feet(1) }, :after(0))
}

test "the guns never open below the minimum speed" {
  var driver = on_a_long_dash()
  pulses = each(0, 1, 3)
  for _ in 0..2000 { expect driver.roll(u8(pulses)) == closed }
}

test "the guns close within 128 ms of slowing down, and open again at speed" {
  var driver = on_a_long_dash()
  for _ in 0..200 { _ = driver.roll(20) }
  expect driver.roll(20) == Commands { paint: true, beads: true }

  slow = u8(each(0, 3))
  for _ in 0..127 { _ = driver.roll(slow) }
  for _ in 0..500 { expect driver.roll(slow) == closed }

  for _ in 0..127 { _ = driver.roll(5) }
  expect driver.roll(5) == Commands { paint: true, beads: true }
}

test "the guns don't chatter at a steady speed near the minimum" {
  var driver = on_a_long_dash(), changes = 0, was_on = false
  per_thousand_ticks = each(3990..4030)
  for tick in 0..3000 {
    pulses = (tick + 1) * per_thousand_ticks / 1000 - tick * per_thousand_ticks / 1000
    is_on = driver.roll(u8(pulses)).paint
    changes += Int(is_on != was_on)
    was_on = is_on
  }

  expect changes <= Int(per_thousand_ticks >= 4000)
  if per_thousand_ticks >= 4016 { expect was_on }
}

test "a pattern with too many dashes between the sensor and the guns is refused" {
  rig = instant_rig(Calibration { pulses: 1, distance: 1000 })
  expect Driver(rig, Pattern { dash: 100_000, gap: 82_879 }, :after(0)) fails TooFine {
    shortest_cycle: 182_880,
  }

  _ = Driver(rig, Pattern { dash: 100_000, gap: 82_880 }, :after(0))
}

type Event = repeat(Reading, u8) | change(Pattern) | hold | release(Resume)

test "no rig, pattern, reading or hold makes the driver panic" (
  rig: Rig,
  first: FirstDash,
  events: List<Event>,
) {
  // A margin over a quarter of the longest length is refused, whatever the pattern.
  bead_margin = rig.bead_margin / 4
  gap = max(feet(1000), 4 * bead_margin + 1)
  var driver = Driver(Rig { ..rig, bead_margin }, Pattern { dash: feet(1000), gap }, first)
  for event in events {
    match event {
      :repeat(reading, ticks) => for _ in 0..ticks { _ = driver.tick(reading) }
      :change(pattern) => driver.request(pattern) catch _ {}
      :hold => driver.hold()
      :release(resume) => driver.release(resume)
    }
  }

  expect driver.totals().painted_length <= driver.position()
}

test "the largest settings don't overflow" {
  longest = (1 << 32) - 1
  valve = Valve { open_delay: u16(each(0, 65_535)), close_delay: 0, flow: 0xffff_ffff }
  rig = Rig {
    wheel: Calibration { pulses: u32(each(255 * 64, 0xffff_ffff)), distance: longest },
    sensor_lead: longest,
    bead_trail: longest,
    paint: valve,
    beads: valve,
    min_speed: 1,
    bright_from: 65_535,
    bead_margin: each(0, longest / 4),
  }

  var driver = Driver(rig, Pattern { dash: longest, gap: longest }, :after(longest))
  for tick in 0..100_000 {
    _ = driver.tick(Reading { pulses: 255, reflectance: if tick % 130 < 60 { 65_535 } else { 0 } })
  }

  expect driver.position() == 100_000 * 255 * longest / rig.wheel.pulses
}

// A pulse is a millimeter, so each pulse a tick is 1000 mm/s. A valve takes 90 ms to open, so a
// gap of 500 mm has a top speed of 5000. The first dash is at 2 m.
fn before_a_dash(gap: Length, bead_margin: Length = 0) -> Driver {
  valve = Valve { open_delay: 90, close_delay: 0, flow: 1 }
  rig = Rig {
    ..instant_rig(Calibration { pulses: 1, distance: 1000 }),
    paint: valve,
    beads: valve,
    bead_margin,
  }

  Driver(rig, Pattern { dash: 1_000_000, gap }, :after(2_000_000))
}

test "a dash is judged as its valve has to open, and is painted at exactly its top speed" {
  (gap, passes) = each((500_000, true), (499_999, false))
  var driver = before_a_dash(gap)
  for _ in 0..309 { expect driver.roll(5) == closed }
  expect driver.totals().dashes_left_out == 0
  expect driver.roll(5) == Commands { paint: passes, beads: passes }
  expect driver.totals().dashes_left_out == Int(not passes)
}

test "a margin of 100 mm has a dash judged that much sooner, and takes 200 from its gap" {
  (gap, passes) = each((700_000, true), (699_999, false))
  var driver = before_a_dash(gap, bead_margin: 100_000)
  for _ in 0..289 { expect driver.roll(5) == closed }
  expect driver.totals().dashes_left_out == 0
  expect driver.roll(5) == Commands { paint: false, beads: passes }
  expect driver.totals().dashes_left_out == Int(not passes)
}

test "a dash's verdict stands to its end, however the speed changes" {
  (gap, later_pulses, passes) = each((500_000, 8, true), (499_999, 1, false))
  var driver = before_a_dash(gap)
  for _ in 0..310 { _ = driver.roll(5) }
  while driver.position() + 1000 * later_pulses < 3_000_000 {
    expect driver.roll(u8(later_pulses)) == Commands { paint: passes, beads: passes }
  }
}
