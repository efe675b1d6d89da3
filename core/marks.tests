const short_dash = Pattern { dash: 1200, gap: 3600 }

// Each character is 100 units of road.
fn marks_in(road: Str, pattern: Pattern = short_dash) -> List<(Int, Int)> {
  var finder = MarkFinder(), found = List<(Int, Int)>()
  for at, c in (road + ".".repeat(10)).bytes {
    if finder.scan(100 * at, 100 * at + 100, c == '#', pattern) is some(mark) {
      found.push((mark.start / 100, mark.end / 100))
    }
  }

  found
}

expect marks_in("........").is_empty()
expect marks_in("..############..") == [(2, 14)]

test "holes are bridged, up to a third of a dash" {
  expect marks_in("###...##.###") == [(0, 12)]
  expect marks_in("####....####") == [(0, 4), (8, 12)]
}

test "a speck doesn't move either end of a dash" {
  long_dash = Pattern { dash: 3000, gap: 9000 }
  expect marks_in("#....######", long_dash) == [(0, 1), (5, 11)]
  expect marks_in("######.....#", long_dash) == [(0, 6)]
}

test "standing still on a bright spot makes no mark" {
  var finder = MarkFinder()
  for _ in 0..1000 { expect finder.scan(5, 5, true, short_dash) is none }
  expect finder.current is none
}

test "where any bright cell is too big for a speck, the marks cover them all, in order" (
  cells: List<Bool>,
) {
  var reached = 0
  for (start, end) in marks_in(cells.map(is_bright => if is_bright { "#" } else { "." }).join("")) {
    expect reached <= start and cells[start] and cells[end - 1]
    expect not cells[reached..start].has(true)
    reached = end
  }

  expect not cells[reached..].has(true)
}
