const pattern = Pattern { dash: millimeters(3000), gap: millimeters(9000) }

test "a place is bright exactly when some patch covers it" (patches: List<(u8, u8)>) {
  var road = Road.bare()
  for (start, size) in patches {
    road.add_patch(Stretch { start, end: Int(start) + size + 1 })
  }

  for at in 0..520 {
    expect road.is_bright(at) == patches.any(((start, size)) => start <= at <= Int(start) + size)
  }
}

test "an unworn line is bright from end to end" {
  var road = Road.bare()
  road.add_line(pattern, first: 5, count: 3)
  expect road.bright == road.dashes
  expect road.dashes.map(dash => dash.start) == [5, 12_000_005, 24_000_005]
}

test "wear takes away about as much as it says, and makes the gaps uneven" {
  var road = Road.bare()
  road.add_line(pattern, 0, 1000, Wear { unevenness: millimeters(200), missing: 20, flaked: 25 })
  percent_left = 100 * road.bright.sum(part => part.length()) / (1000 * pattern.dash)
  expect 56 <= percent_left <= 64

  gaps = List.filled_by(999, n => road.dashes[n + 1].start - road.dashes[n].end)
  expect gaps.min() is some(least) and millimeters(8800) <= least < millimeters(8810)
  expect gaps.max() is some(most) and millimeters(9190) < most <= millimeters(9200)
}
