// Making old lines, and comparing new ones with them.
import stripe { Pattern, feet, millimeters }
import ../../road { Road, Stretch, Wear }

// Five old dashes, which are just enough to measure a cycle that's 2 ft longer than the highway's.
pub const long_line: List<Stretch> =
  even_dashes(Pattern { dash: feet(10), gap: feet(32) }, feet(100), 5)

// These three take feet.
pub fn at(distance: F64) -> Int {
  (distance * 304_800.0).round().to_int() else panic("too far")
}

pub fn span(start: F64, end: F64) -> List<Stretch> { [Stretch { start: at(start), end: at(end) }] }

pub fn whole(starts: [Int], length: Int = 10) -> List<Stretch> {
  starts.map(start => Stretch { start: feet(start), end: feet(start + length) })
}

pub fn even_dashes(pattern: Pattern, first: Int, count: Size) -> List<Stretch> {
  List.filled_by(count, n => {
    start = first + n * (pattern.dash + pattern.gap)
    Stretch { start, end: start + pattern.dash }
  })
}

pub fn widened(dashes: [Stretch], margin: Int) -> List<Stretch> {
  dashes.map(dash => Stretch { start: dash.start - margin, end: dash.end + margin })
}

pub fn road_of(bright: [Stretch]) -> Road {
  var made = Road.bare()
  for stretch in bright { made.add_patch(stretch) }
  made
}

// Expects one sprayed dash for each wanted one, with both ends within `within_mm` of it.
pub fn expect_on(sprayed: [Stretch], wanted: [Stretch], within_mm: Int) {
  expect sprayed.size == wanted.size
  for n, dash in sprayed {
    expect (dash.start - wanted[n].start).abs() <= millimeters(within_mm)
    expect (dash.end - wanted[n].end).abs() <= millimeters(within_mm)
  }
}

// Lays an old line from 20 ft.
pub fn worn_line(pattern: Pattern, count: Size, wear: Wear, seed: Int) -> Road {
  var made = Road.bare()
  made.add_line(pattern, feet(20), count, wear, u64(seed))
  made
}

pub fn overlap(a: Stretch, b: Stretch) -> Int { max(min(a.end, b.end) - max(a.start, b.start), 0) }
