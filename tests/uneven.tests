// Lines of whole dashes whose gaps vary. Distances are in feet.
import ./runs { Run, whole }

// Returns these starts, and then one every `cycle` as far as `last`.
fn and_every(starts: [Int], cycle: Int, last: Int) -> List<Int> {
  from = starts[starts.size - 1]
  starts + List.filled_by((last - from) / cycle, n => from + (n + 1) * cycle)
}

test "gaps of 32, 30, 31 and then 28 ft leave no dash missed" {
  old_line = whole(and_every([100, 142, 182, 223, 261], 38, last: 679))
  var run = Run(bright: old_line)
  run.expect_painted(to: 694.0, old_line)
}

test "nor does going from a 38 ft cycle to a 42 ft one" {
  old_line =
    whole(and_every(and_every(and_every([100], 40, last: 260), 38, last: 640), 42, last: 892))
  var run = Run(bright: old_line)
  run.expect_painted(to: 907.0, old_line)
}
