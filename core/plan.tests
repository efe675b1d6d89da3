const line = Pattern { dash: 3, gap: 7 }

test "a plan keeps its latest 16 dashes" {
  var plan = Plan()
  for n in 0..40 {
    plan.add(Dash { start: 10 * n, end: 10 * n + 3, pattern: line })
  }

  for n in 24..40 {
    expect plan.get(n) == Dash { start: 10 * n, end: 10 * n + 3, pattern: line }
  }

  expect plan.get(40) is none
  expect plan.has_room(oldest_needed: 25) and not plan.has_room(oldest_needed: 24)
}
