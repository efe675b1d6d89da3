// The hold switch. A hold's distances are those that the sensor has reached.
import stripe { Pattern, Rig, feet, inches, millimeters }
import ../road { Stretch }
import ../truck { county_rig }
import ./helpers/lines { at, even_dashes, expect_on, long_line, span, whole }
import ./helpers/patterns { close_dashes, dotted, fine_dotted }
import ./helpers/runs { Job, Run }

const around_junction: List<Stretch> = whole([100, 140, 180, 220, 340, 380, 420])

test "the dashes across a junction are held back, and the line goes on in step" {
  var run = Run()
  run.hold(feet(235), feet(335))
  run.expect_painted(to: feet(440), around_junction)
  expect (run.driver.totals().painted_length - feet(70)).abs() <= feet(1)
}

test "a dash is trimmed if half of it is left in one piece" {
  (from, to, between) = each(
    (226.0, 303.0, span(220.0, 226.0) + span(303.0, 310.0)),
    (224.0, 306.0, whole([])),
    (222.0, 224.0, span(224.0, 230.0) + whole([260, 300])),
  )
  var run = Run()
  run.hold(at(from), at(to))
  run.expect_painted(to: feet(360), whole([100, 140, 180]) + between + whole([340]))
}

test "even an empty stretch parts a dash" {
  var run = Run()
  run.hold(feet(143), feet(143))
  run.expect_painted(to: feet(160), whole([100]) + span(143.0, 150.0))
}

test "a dash that comes due during a hold waits to see what the release leaves of it" {
  (from, to, between) = each((188.0, 195.0, whole([])), (170.0, 189.5, span(189.5, 200.0)))
  var run = Run(Job { pattern: Pattern { dash: feet(20), gap: feet(20) } })
  run.hold(at(from), at(to))
  run.expect_painted(to: feet(250), whole([100, 140], 20) + between + whole([220], 20))
}

test "a hold within a dash that has passed stops both guns, and the dash gets nothing more" {
  to = each(195.0, 189.6)
  var run = Run(Job { pattern: Pattern { dash: feet(20), gap: feet(20) } })
  run.hold(at(189.5), at(to))
  run.expect_painted(to: feet(250), whole([100, 140], 20) + span(180.0, 189.5) + whole([220], 20))
}

test "a hold stops both guns however little it leaves of a dash that has passed" {
  var run = Run(Job { speed: 1500, rig: Rig { ..county_rig, sensor_lead: feet(1) } })
  run.hold(at(140.75), feet(141))
  run.expect_painted(to: feet(195), whole([100]) + span(140.0, 140.75) + whole([180]))
}

// At this speed, the paint valve takes 270 mm to close, and the bead valve 486.
test "a stub that's too short for the bead valve gets no paint either" {
  (from, stub) = each((141.1, whole([])), (141.5, whole([])), (141.9, span(140.0, 141.9)))
  var run = Run(Job { rig: Rig { ..county_rig, sensor_lead: feet(2) } })
  run.hold(at(from), feet(143))
  run.expect_painted(to: feet(195), whole([100]) + stub + whole([180]))
}

test "a trimmed dash is judged by its own length" {
  (speed, short, left_out) = each((7000, whole([]), 1), (5000, span(324.0, 325.8), 0))
  var run = Run(Job { pattern: dotted, first: :after(feet(300)), speed: u16(speed) })
  run.hold(at(325.8), at(348.4))
  wanted = whole([300, 312], 3) + short + span(348.4, 351.0) + whole([360], 3)
  run.expect_painted(to: feet(366), wanted, left_out)
}

test "a dash that's held back isn't counted as left out" {
  var run = Run(Job { pattern: fine_dotted, first: :after(feet(300)), speed: 7000 })
  run.hold(feet(337), feet(377))
  run.expect_painted(to: feet(456), [], left_out: 15)
  expect not run.has_opened_a_valve()
}

test "a pattern change takes effect on a dash that's held back" {
  var run = Run()
  run.sense_to(feet(235))
  run.driver.hold()
  run.driver.request(dotted)
  run.hold(feet(235), feet(290))
  run.expect_painted(to: feet(315), whole([100, 140, 180, 220]) + whole([296, 308], 3))
}

test "the truck can stand still in a held stretch" {
  var run = Run()
  run.drive_to(feet(210))
  var stood = 0
  while stood < 10_000 {
    if run.sensor_at() >= feet(235) { run.driver.hold() }
    run.step(0)
    stood += Int(run.truck.speed == 0)
  }

  run.hold(feet(235), feet(335))
  run.expect_painted(to: feet(440), around_junction)
}

test "holding while held, or releasing while not, does nothing" {
  var run = Run()
  run.sense_to(feet(200))
  run.driver.release(:afresh)
  expect not run.driver.is_held()
  run.sense_to(feet(235))
  run.driver.hold()
  expect run.driver.is_held()
  run.hold(feet(270), feet(335))
  expect not run.driver.is_held()
  run.expect_painted(to: feet(440), around_junction)
}

test "a hundred short holds across a junction do what one long one does" {
  var run = Run()
  for start in 235..=334 { run.hold(feet(start), feet(start) + inches(6)) }
  run.expect_painted(to: feet(440), around_junction)
}

test "there's no limit to the holds in a day" {
  var run = Run()
  for n in 0..40 { run.hold(feet(107 + 40 * n), feet(120 + 40 * n)) }
  run.expect_painted(
    to: feet(1690),
    even_dashes(Pattern { dash: feet(7), gap: feet(33) }, feet(100), 40),
  )
}

test "crosswalks in a held stretch change no command" {
  var plain = Run(bright: around_junction)
  var crossed = Run(bright: around_junction + whole([250, 290]))
  plain.hold(feet(240), feet(320))
  crossed.hold(feet(240), feet(320))
  plain.expect_painted(to: feet(440), around_junction)
  crossed.expect_painted(to: feet(440), around_junction)
  expect crossed.commands == plain.commands
}

test "in step, a driver that was waiting for an old line still waits" {
  var run = Run(Job { first: :on_old_line }, whole([100, 140, 180, 220, 260]))
  run.hold(feet(90), feet(160))
  expect run.driver.is_waiting()
  run.expect_painted(to: feet(280), whole([220, 260]))
}

const before_junction: List<Stretch> = whole([100, 140, 180, 220])

test "released on the old line, the guns wait for its second dash" {
  var run = Run(bright: before_junction + whole([322, 362, 402, 442]))
  run.hold(feet(240), feet(315), :on_old_line)
  run.sense_to(feet(330))
  expect run.driver.is_waiting() and not run.driver.is_locked()
  run.sense_to(feet(380))
  expect not run.driver.is_waiting() and run.driver.is_locked()
  run.expect_painted(to: feet(460), before_junction + whole([362, 402, 442]))
}

test "a release on the old line forgets the cycle that was measured before the stretch" {
  var run = Run(bright: long_line + whole([400, 440, 560]))
  run.hold(feet(290), feet(380), :on_old_line)
  run.expect_painted(to: feet(580), long_line + whole([440, 480, 520, 560]))
}

test "a new line is in the pattern last asked for" {
  short = whole([322, 334, 346, 358, 370], 3)
  var run = Run(bright: before_junction + short)
  run.sense_to(feet(240))
  run.driver.hold()
  run.sense_to(feet(312))
  run.driver.request(dotted)
  run.hold(feet(312), feet(315), :on_old_line)
  run.expect_painted(to: feet(378), before_junction + short[1..])
}

test "a new line forgets the marks before the stretch, even one that the sensor was still on" {
  from = each(106.0, 120.0)
  var run = Run(Job { first: :on_old_line }, whole([100, 140, 180]))
  run.hold(at(from), at(from + 0.1), :on_old_line)
  run.expect_painted(to: feet(200), whole([180]))
}

test "released afresh, a whole dash starts at the stretch's end" {
  var run = Run()
  run.hold(feet(235), feet(305), :afresh)
  run.expect_painted(to: feet(400), before_junction + whole([305, 345, 385]))
}

test "after a short hold, a line starts afresh half a gap on, and the old one ends at the hold" {
  var run = Run()
  run.hold(feet(226), feet(227), :afresh)
  run.expect_painted(to: feet(300), whole([100, 140, 180]) + span(220.0, 226.0) + whole([241, 281]))
}

test "released afresh, the old rhythm gets nothing past the stretch's start, even if it was planned" {
  from = each(182.0, 188.0)
  var run = Run(Job { pattern: Pattern { dash: feet(20), gap: feet(20) } })
  run.hold(at(from), at(189.5), :afresh)
  run.expect_painted(to: feet(225), whole([100, 140], 20) + span(from + 10.0, from + 30.0))
}

test "a release afresh ends the wait for an old line" {
  var run = Run(Job { first: :on_old_line })
  run.hold(feet(100), feet(150), :afresh)
  expect not run.driver.is_waiting()
  run.expect_painted(to: feet(210), whole([150, 190]))
}

test "a line that starts afresh still locks onto an old one" {
  var run = Run(bright: before_junction + whole([322, 362, 402]))
  run.hold(feet(240), feet(305), :afresh)
  expect not run.driver.is_locked()
  run.sense_to(feet(380))
  expect run.driver.is_locked()
  run.expect_painted(to: feet(420), before_junction + whole([305, 345, 402]))
}

test "sixteen holds between the guns and the sensor are remembered, and a 17th is joined to them" {
  (flicks, last) = each((15, span(140.0, 146.0)), (16, whole([])))
  var run = Run(Job { rig: Rig { ..county_rig, sensor_lead: feet(30) } })
  for n in 0..flicks {
    run.hold(feet(132) + inches(3 * n), at(132.1) + inches(3 * n))
  }

  run.hold(feet(146), feet(155))
  run.expect_painted(to: feet(195), whole([100]) + last + whole([180]))
}

test "with the finest pattern that the rig allows, a new line loses none of the old one's dashes" {
  pattern = Pattern { dash: feet(2), gap: feet(1) }
  from = 150.1 + F64(each(0..12)) / 4.0

  // The half gap before the new line has a top speed of 1143.
  var run = Run(Job {
    pattern,
    first: :after(feet(90)),
    speed: 1050,
    rig: Rig { ..county_rig, sensor_lead: feet(45), bead_trail: 0 },
  })

  run.hold(at(from), at(from), :afresh)
  old_line =
    even_dashes(pattern, feet(90), 21).map(dash => Stretch { ..dash, end: min(dash.end, at(from)) })
  new_line = even_dashes(pattern, at(from + 0.5), 3)
  run.expect_painted(
    to: at(from + 9.0),
    old_line.filter(dash => dash.length() >= feet(1)) + new_line,
  )
}

// At this speed, the paint valve takes 270 mm to close.
test "the sensor has to be a closing delay ahead, or paint runs on into the stretch" {
  (lead, overrun) = each((270, 0), (100, 170))
  var run = Run(Job { rig: Rig { ..county_rig, sensor_lead: millimeters(lead) } })
  run.hold(feet(145), feet(160))
  run.drive_to(feet(170))
  expect_on(
    run.truck.paint.sprayed[1..],
    [Stretch { start: feet(140), end: feet(145) + millimeters(overrun) }],
    within_mm: 25,
  )
}

test "an old dash whose front is held counts as one whose front has worn off" {
  (to, last) = each((302.0, span(302.0, 312.0)), (304.0, span(304.0, 310.0)))
  var run = Run(bright: before_junction + whole([260, 300, 340]))
  run.hold(feet(240), at(to))
  run.expect_painted(to: feet(360), before_junction + last + whole([340]))
}

test "a long pale patch that sticks out of both ends of a stretch passes for two old dashes" {
  (from, to, is_misled) = each((245.0, 305.0, false), (258.0, 290.0, true))
  var run = Run(bright: span(250.0, 300.0))
  run.hold(at(from), at(to))
  run.drive_to(feet(320))
  expect run.driver.is_locked() == is_misled
}

test "a patch that a hold cuts in two can move the rhythm, though its parts aren't a cycle apart" {
  var run = Run(bright: whole([100, 140, 180, 340]) + span(179.5, 194.0))
  run.hold(feet(184), feet(188))
  late = span(221.5, 231.5) + span(261.7, 271.7) + span(301.9, 311.9)
  run.expect_painted(to: feet(360), whole([100, 140]) + late + whole([340]))
}

test "a release afresh after a short hold can leave out its first dash, under the top speed" {
  var run = Run(Job { pattern: close_dashes })
  run.hold(feet(203), at(203.5), :afresh)
  old_line = even_dashes(close_dashes, feet(100), 11) + span(199.0, 203.0)
  run.expect_painted(to: feet(222), old_line + span(213.5, 219.5), left_out: 1)
}
