// The bead margin. A hold's distances are those that the sensor has reached.
import ../stripe { Driver, GapTooShort, Pattern, Rig, Valve, feet, inches }
import ../truck { Truck, county_rig }
import ./helpers/lines { at, even_dashes, expect_on, span, whole, widened }
import ./helpers/patterns { close_dashes, close_dotted, dotted, highway }
import ./helpers/runs { Job, Run }

const margin_rig = Rig { ..county_rig, bead_margin: inches(6) }

const first_four = whole([100, 140, 180, 220])

fn is_within_a_percent(amount: Int, wanted: Int) -> Bool { 100 * (amount - wanted).abs() <= wanted }

test "the beads run a margin past each end of the paint, and are counted" {
  (rig, margin, grams) = each((margin_rig, inches(6), 372), (county_rig, 0, 338))
  var run = Run(Job { rig })
  run.expect_sprayed(to: feet(240), paint: first_four, beads: widened(first_four, margin))
  totals = run.driver.totals()
  expect is_within_a_percent(totals.paint_microliters, 474_000)
  expect is_within_a_percent(totals.bead_milligrams, 1000 * grams)
  expect is_within_a_percent(totals.painted_length, feet(40))
}

test "a margin covers a bead valve that opens 20 ms late and closes 20 ms early" {
  (rig, first) = each((margin_rig, span(99.87, 110.15)[0]), (county_rig, span(100.37, 109.65)[0]))
  drifted = Valve { ..rig.beads, open_delay: 140, close_delay: 70 }
  var run = Run { ..Run(Job { rig }), truck: Truck(Rig { ..rig, beads: drifted }) }
  cycle = Pattern { dash: first.length(), gap: feet(40) - first.length() }
  run.expect_sprayed(to: feet(240), paint: first_four, beads: even_dashes(cycle, first.start, 4))
  for n, paint in run.truck.paint.sprayed {
    beads = run.truck.beads.sprayed[n]
    expect (beads.start <= paint.start and paint.end <= beads.end) == (rig.bead_margin > 0)
  }
}

test "a dash is planned in time for a bead valve that has to open well before the paint's" {
  rig = Rig { ..county_rig, bead_trail: 0, bead_margin: feet(2) }
  var run = Run(Job { first: :after(feet(300)), speed: u16(each(1100, 9000)), rig })
  run.expect_sprayed(
    to: feet(400),
    paint: whole([300, 340, 380]),
    beads: whole([298, 338, 378], 14),
  )
}

test "the dashes on an old line get margins, from the first that's found" {
  var run = Run(Job { first: :on_old_line, rig: margin_rig }, whole([100, 140, 180, 260, 300]))
  run.expect_painted(to: feet(320), whole([140, 180, 220, 260, 300]))
}

test "the dashes on both sides of a change of pattern get margins" {
  var run = Run(Job { rig: margin_rig })
  run.drive_to(feet(160))
  run.driver.request(dotted)
  run.expect_painted(to: feet(212), whole([100, 140]) + whole([180, 192, 204], 3))
}

test "a new driver is refused a gap of four margins or less" {
  expect Driver(margin_rig, close_dotted, :after(0)) fails GapTooShort { four_margins: feet(2) }
  _ = Driver(margin_rig, Pattern { dash: feet(2), gap: each(inches(25), feet(2) + 1) }, :after(0))
}

test "the refusal of a short gap gives the limit, even for a pattern that's also too fine" {
  var message = ""
  _ = Driver(margin_rig, Pattern { dash: each(1, feet(2)), gap: inches(1) }, :after(0)) catch e {
    message = "{e}"
  }

  expect message == "on this rig, a gap must be over 609600 micrometers, which is four bead margins"
}

test "a refused request changes no command" {
  var plain = Run(Job { rig: margin_rig }), asked = Run(Job { rig: margin_rig })
  asked.drive_to(feet(160))
  expect asked.driver.request(close_dotted) fails GapTooShort { four_margins: feet(2) }
  asked.drive_to(feet(240))
  plain.drive_to(feet(240))
  expect asked.commands == plain.commands
}

test "for the top speed, only the bead valve's gap is two margins shorter" {
  expect margin_rig.top_speed(highway) == 30_480
  expect margin_rig.top_speed(dotted) == 9144
  expect margin_rig.top_speed(close_dashes) == 4572
  expect Rig { ..county_rig, bead_margin: inches(3) }.top_speed(close_dotted) == 3429

  slow_paint = Valve { ..county_rig.paint, open_delay: 150 }
  rig = Rig { ..county_rig, paint: slow_paint, bead_margin: inches(1) }
  expect rig.top_speed(close_dotted) == 3657
}

test "a gap of two margins or less counts as nothing, which only a valve with no delay can make" {
  pattern = Pattern { dash: feet(2), gap: inches(each(12, 11)) }
  expect margin_rig.top_speed(pattern) == 0

  rig = Rig { ..margin_rig, beads: Valve { ..county_rig.beads, open_delay: 0 } }
  expect rig.top_speed(pattern) == 9 * pattern.gap / 800
}

test "a dash that's left out because of the margin gets nothing" {
  var run = Run(Job { pattern: close_dashes, first: :after(feet(300)), rig: margin_rig })
  run.expect_painted(to: feet(385), [], left_out: 10)
  expect not run.has_opened_a_valve()
}

test "just under the top speed that a margin leaves, every dash gets its paint and its margins" {
  var run =
    Run(Job { pattern: close_dashes, first: :after(feet(300)), speed: 4400, rig: margin_rig })
  run.expect_painted(to: at(389.5), even_dashes(close_dashes, feet(300), 10))
}

test "no margin reaches into a held stretch, or across an empty one" {
  (from, to, paint, beads) = each(
    (
      146.0,
      183.0,
      span(140.0, 146.0) + span(183.0, 190.0),
      span(139.5, 146.0) + span(183.0, 190.5),
    ),
    (150.25, 179.75, whole([140, 180]), span(139.5, 150.25) + span(179.75, 190.5)),
    (150.25, 150.25, whole([140, 180]), span(139.5, 150.25) + span(179.5, 190.5)),
    (139.75, 139.75, whole([140, 180]), span(139.75, 150.5) + span(179.5, 190.5)),
    (144.0, 186.0, whole([]), whole([])),
  )
  var run = Run(Job { rig: margin_rig })
  run.hold(at(from), at(to))
  run.expect_sprayed(to: feet(200), whole([100]) + paint, span(99.5, 110.5) + beads)
}

test "a hold stops the beads of a dash that has passed, in the dash or in its margin" {
  (from, end) = each((149.5, 149.5), (150.25, 150.0))
  var run = Run(Job { rig: margin_rig })
  run.sense_to(at(from))
  expect run.driver.judge.passed.count == 2
  run.hold(at(from), at(from + 0.1))
  run.expect_sprayed(
    to: feet(160),
    whole([100]) + span(140.0, end),
    span(99.5, 110.5) + span(139.5, from),
  )
}

test "a line that starts afresh at a stretch's end has no margin in the stretch" {
  var run = Run(Job { rig: margin_rig })
  run.hold(feet(115), feet(145), :afresh)
  beads = span(99.5, 110.5) + span(145.0, 155.5) + span(184.5, 195.5)
  run.expect_sprayed(to: feet(200), whole([100, 145, 185]), beads)
}

// With its whole margin, the dash at 140 would pass with the sensor at 145.9. With none, it's
// judged at 147.9, by when a hold has left too little of it for this slow valve.
test "a dash whose margin is held is judged when a valve really has to open" {
  beads = Valve { ..county_rig.beads, close_delay: 400 }
  var run = Run(Job { rig: Rig { ..county_rig, beads, bead_trail: 0, bead_margin: feet(2) } })
  run.hold(feet(120), feet(140))
  run.hold(at(147.5), feet(160))
  run.expect_painted(to: feet(170), whole([100]), left_out: 1)
}

test "a stub that's dropped gets no margins, if the sensor is far enough ahead for them" {
  (lead, stray) = each((5, whole([])), (2, span(137.0, 141.0)))
  var run = Run(Job {
    rig: Rig { ..county_rig, sensor_lead: feet(lead), bead_trail: 0, bead_margin: feet(3) },
  })

  run.hold(at(141.4), feet(160))
  run.expect_sprayed(to: feet(170), whole([100]), span(97.0, 113.0) + stray)
}

test "margins still stop at each stretch after more holds than the driver remembers" {
  var run = Run(Job { rig: margin_rig })
  for n in 0..40 {
    run.hold(at(110.25) + feet(40 * n), at(139.75) + feet(40 * n))
  }

  paint = even_dashes(highway, feet(100), 40)
  run.expect_sprayed(to: feet(1695), paint, span(99.5, 110.25) + widened(paint[1..], inches(3)))
}

test "with the finest pattern and the widest margin that a rig allows, no dash is late" {
  pattern = Pattern { dash: feet(1), gap: feet(4) }
  rig = Rig { ..county_rig, sensor_lead: feet(2), bead_trail: feet(73), bead_margin: feet(1) - 1 }
  var run = Run(Job { pattern, speed: 2500, rig })
  run.drive_to(feet(298))
  expect_on(run.truck.paint.sprayed, even_dashes(pattern, feet(100), 40), within_mm: 50)
  beads = widened(even_dashes(pattern, feet(100), 25), feet(1))
  expect_on(run.truck.beads.sprayed[..25], beads, within_mm: 50)
}
