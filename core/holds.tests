import ./pattern { Pattern }

fn span(start: Int, end: Int) -> Dash {
  Dash { start, end, pattern: Pattern { dash: 10, gap: 30 } }
}

fn Holds.flick(edit self, start: Int, end: Int, needed_from: Int = 0) {
  @begin(start)
  @end(end, needed_from)
}

test "a dash is trimmed to a part that's at least half of it" {
  (start, end, left) = each(
    (90, 100, span(100, 110)),
    (110, 120, span(100, 110)),
    (105, 120, span(100, 105)),
    (90, 105, span(105, 110)),
    (102, 104, span(104, 110)),
    (103, 103, span(103, 110)),
    (105, 105, span(100, 105)),
  )
  var holds = Holds()
  holds.flick(start, end)
  expect holds.trim(span(100, 110)) == left
}

test "a dash with no unbroken half outside the stretches is held back, however little is held" {
  var holds = Holds()
  holds.flick(104, 104)
  holds.flick(106, 106)
  expect holds.trim(span(100, 110)) is none
}

test "a stretch reaches on forever until it's released" {
  var holds = Holds()
  holds.begin(106)
  expect holds.trim(span(100, 110)) == span(100, 106) and holds.trim(span(9000, 9010)) is none
  holds.end(107, needed_from: 0)
  expect holds.trim(span(9000, 9010)) == span(9000, 9010)
}

test "a 17th stretch is joined to the 16th, unless the oldest is no longer needed" {
  needed_from = each(0, 1)
  var holds = Holds()
  for at in 1..=16 { holds.flick(at, at) }
  holds.flick(120, 130, needed_from)
  expect holds.trim(span(100, 110)) == if needed_from == 0 { none } else { span(100, 110) }
  expect holds.trim(span(130, 140)) == span(130, 140)
}

fn is_outside(held: [Stretch], start: Int, end: Int) -> Bool {
  held.all(stretch => stretch.end <= start or end <= stretch.start)
}

// Tries every part, from the longest down.
fn slow_trim(held: [Stretch], dash: Dash) -> Dash? {
  for length in reverse 5..=10 {
    for start in dash.start..=dash.end - length {
      if is_outside(held, start, start + length) { return span(start, start + length) }
    }
  }

  none
}

test "trimming a dash is exact for 16 stretches, and never reaches into any" (
  steps: List<(u8, u8)>,
) {
  var holds = Holds(), held = List<Stretch>(), at = 0
  for (off, on) in steps.first_items(40) {
    stretch = Stretch { start: at + off % 14, end: at + off % 14 + on % 4 }
    at = stretch.end
    held.push(stretch)
    needed_from = at - 150
    holds.flick(stretch.start, stretch.end, needed_from)
  }

  for start in 0..at + 2 {
    dash = span(start, start + 10)
    if held.size <= 16 { expect holds.trim(dash) == slow_trim(held, dash) }
    if holds.trim(dash) is some(left) { expect is_outside(held, left.start, left.end) }
  }
}

test "a margin stops at the nearest stretch, even an empty one" {
  (start, end, left) = each(
    (90, 97, Dash { ..span(100, 110), front_margin: 3, back_margin: 3 }),
    (90, 98, Dash { ..span(100, 110), front_margin: 2, back_margin: 3 }),
    (90, 103, Dash { ..span(103, 110), front_margin: 0, back_margin: 3 }),
    (99, 99, Dash { ..span(100, 110), front_margin: 1, back_margin: 3 }),
    (107, 108, Dash { ..span(100, 107), front_margin: 3, back_margin: 0 }),
    (111, 111, Dash { ..span(100, 110), front_margin: 3, back_margin: 1 }),
    (113, 120, Dash { ..span(100, 110), front_margin: 3, back_margin: 3 }),
  )
  var holds = Holds()
  holds.flick(start, end)
  expect holds.trim(span(100, 110), margin: 3) == left
}

test "a margin stops at a stretch that's forgotten, and at one that isn't released yet" {
  var holds = Holds()
  holds.flick(90, 99)
  for at in 120..136 { holds.flick(at, at, needed_from: 100) }
  holds.begin(152)
  expect holds.trim(span(100, 110), 3) == Dash { ..span(100, 110), front_margin: 1, back_margin: 3 }
  expect holds.trim(span(140, 150), 3) == Dash { ..span(140, 150), front_margin: 3, back_margin: 2 }
}
