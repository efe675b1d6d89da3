const line = Pattern { dash: 3_000_000, gap: 9_000_000 }

// Takes front edges in millimeters, and returns those of the row that's found.
fn row_of(edges: [Int?]) -> List<Int> {
  var survey = Survey()
  for edge in edges {
    survey.add(edge.map(start => Mark { start: 1000 * start, end: 1000 * start + line.dash }))
  }

  row = survey.even_row(line) else return []
  [row.first, row.second, row.third, row.last][..].map(mark => mark.start / 1000)
}

test "a survey needs four marks to make a row" {
  expect row_of([0, 12_500, 25_000]) == []
  expect row_of([0, 12_500, 25_000, 37_500]) == [0, 12_500, 25_000, 37_500]
}

test "whichever of five marks is a little out, the row is the other four" {
  odd = each(0..5)
  edges = List.filled_by(5, n => some(11_500 * n + if n == odd { 10 } else { 0 }))
  expect row_of(edges) == List.filled_by(5, n => 11_500 * n).filter(edge => edge != 11_500 * odd)
}

test "a survey passes over a patch in a gap, or one scrap" {
  between: Int? = each(some(18_000), none)
  expect row_of([0, 12_000, between, 24_000, 36_000]) == [0, 12_000, 24_000, 36_000]
}

test "there's no row if a mark is over 25 mm out, or two dashes are missing" {
  expect row_of([0, 12_025, 24_000, 36_000]).size == 4
  expect row_of([0, 12_026, 24_000, 36_000]) == []
  expect row_of([0, 12_000, 48_000, 60_000]) == []
}
