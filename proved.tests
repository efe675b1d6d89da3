// A law says nothing if no road meets its conditions, so these give each one a road that does.

test "the laws about holes apply to a road that's read in even steps" {
  pattern = Pattern { dash: 1200, gap: 3600 }
  steps = List.filled_by(20, n => Step {
    from: 100 * n,
    to: 100 * n + 100,
    is_bright: 2 <= n < 6 or 9 <= n < 14,
  })

  (before, after) = (Mark { start: 200, end: 600 }, Mark { start: 900, end: 1400 })
  expect cross_hole(pattern, steps, before, after) == [Mark { start: 200, end: 1400 }]
  expect cross_two_runs(pattern, steps, before, after) == [Mark { start: 200, end: 1400 }]
}
