// Joins the sensor's bright readings into marks, across the holes that traffic wears in a dash.
//
// Bright road earns credit, dark road spends it, and a mark is over when its credit runs out. So a
// speck is soon forgotten, while a long run of paint carries its mark over a wide hole.
import ./pattern { Pattern }
import ./units { Position }

// A mark holds together where about one part in four is bright.
const credit_per_bright = 3

pub data Mark { start: Position, end: Position } where start < end

pub fn Mark.length(self) -> Int { @end - @start }

pub type MarkFinder {
  // The mark that's under the sensor, as far as it has been seen.
  pub readonly current: Mark? = none,
  pub readonly credit: Int = 0,
  // The mark ends where its credit was highest, so that a speck beyond it doesn't lengthen it.
  pub readonly peak_credit: Int = 0,
}
  claim @credit >= 0 and (@current is not none or @credit == 0)

pub fn MarkFinder.new() -> MarkFinder { MarkFinder {} }

// Takes the road that the sensor crossed in one tick, and returns a mark if that finished one.
pub fn MarkFinder.scan(
  edit self,
  from: Position,
  to: Position,
  is_bright: Bool,
  pattern: Pattern,
) -> Mark? {
  claim if not is_bright and old @current is none { result is none and @current is none }
  claim if to <= from { result is none and self == old self }

  // A mark starts with its first bright reading, only ever grows to the end of another, and is
  // handed over just once, on dark road.
  claim if from < to and is_bright {
    result is none
      and @current is some(mark)
      and mark.start == (old @current?.start else from)
      and (mark.end == to or mark == old @current)
  }

  claim if not is_bright {
    (result is none and @current == old @current) or (result == old @current and @current is none)
  }

  if to <= from { return none }
  if is_bright {
    @credit = min(@credit + credit_per_bright * (to - from), widest_hole(pattern))
    if @current is none or @credit >= min(@peak_credit, widest_hole(pattern)) {
      @current = Mark { start: @current?.start else from, end: to }
      @peak_credit = @credit
    }

    return none
  }

  @credit = max(@credit - (to - from), 0)
  if @credit == 0 { @current.take() } else { none }
}

// Lets a claim say what `scan` leaves.
pub fn MarkFinder.scanned(
  self,
  from: Position,
  to: Position,
  is_bright: Bool,
  pattern: Pattern,
) -> MarkFinder {
  var finder = self
  _ = finder.scan(from, to, is_bright, pattern)
  finder
}

// This is well under a gap, so that two dashes are never taken for one.
pub fn widest_hole(pattern: Pattern) -> Int { min(pattern.dash / 3, pattern.gap / 2) }
