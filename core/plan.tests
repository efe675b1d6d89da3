const line = Pattern { dash: 3, gap: 7 }

test "a plan keeps its latest 16 dashes" {
  var plan = Plan()
  for n in 0..40 {
    plan.add(Dash { start: 10 * n, end: 10 * n + 3, pattern: line })
  }

  for n in 24..40 {
    expect plan.get(n) == Dash { start: 10 * n, end: 10 * n + 3, pattern: line }
  }

  expect plan.get(40) is none
  expect plan.has_room(oldest_needed: 25) and not plan.has_room(oldest_needed: 24)
}

test "a cut shortens the margin past it, and takes both from a dash that it leaves nothing of" {
  dash = Dash { start: 10, end: 13, pattern: line, front_margin: 2, back_margin: 2 }
  (at, start, end) = each((16, 8, 15), (14, 8, 14), (12, 8, 12), (11, 10, 10), (9, 9, 9))
  var plan = Plan()
  plan.add(dash)
  plan.cut(at, shortest: 2)
  expect plan.get(0)?.with_margins() == Dash { start, end, pattern: line }
}
