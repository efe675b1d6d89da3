import stripe { Pattern, feet, millimeters }
import ../road { Stretch }

pub const highway = Pattern { dash: feet(10), gap: feet(30) }

pub fn even_dashes(pattern: Pattern, first: Int, count: Size) -> List<Stretch> {
  List.filled_by(count, n => {
    start = first + n * (pattern.dash + pattern.gap)
    Stretch { start, end: start + pattern.dash }
  })
}

// Expects one sprayed dash for each wanted one, with both ends within `within_mm` of it.
pub fn expect_on(sprayed: [Stretch], wanted: [Stretch], within_mm: Int) {
  expect sprayed.size == wanted.size
  for n, dash in sprayed {
    expect (dash.start - wanted[n].start).abs() <= millimeters(within_mm)
    expect (dash.end - wanted[n].end).abs() <= millimeters(within_mm)
  }
}
