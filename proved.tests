// A law says nothing if no road meets its conditions, so these give each one a road that does.

test "the laws about holes apply to a road that's read in even steps" {
  pattern = Pattern { dash: 1200, gap: 3600 }
  steps = List.filled_by(20, n => Step {
    from: 100 * n,
    to: 100 * n + 100,
    is_bright: 2 <= n < 6 or 9 <= n < 14,
  })

  (before, after) = (Mark { start: 200, end: 600 }, Mark { start: 900, end: 1400 })
  expect cross_hole(pattern, steps, before, after) == [Mark { start: 200, end: 1400 }]
  expect cross_two_runs(pattern, steps, before, after) == [Mark { start: 200, end: 1400 }]
}

test "the law about an even line applies to a run that locks on, and whose patch moves a dash" {
  pattern = Pattern { dash: feet(10), gap: feet(30) }
  patch = Mark { start: feet(58), end: feet(64) }
  line = OldLine { pattern, first: feet(20), worn_away: [1, 2, 5], patch }
  driver = repaint_even_line(county_rig, line, List.filled(17_000, u16(5400)))
  expect driver.is_locked() and driver.rhythm.trust.is_sure and driver.plan.count == 8
  for n in 0..8 {
    wanted = if n == 1 { patch.start } else { feet(20 + 40 * n) }
    expect driver.plan.get(n) is some(dash) and (dash.start - wanted).abs() <= blur
  }
}
