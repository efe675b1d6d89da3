// Measures an even line's cycle by the front edges of its latest dashes.
//
// Of any five marks in a row, one may be a patch. So it takes the four that are spaced most evenly.
import ./marks { Mark }
import ./pattern { Pattern }

// Front edges that are farther than this from an even spacing aren't those of an even line.
const most_unevenness = 25_000

// The distance between two front edges, as whole cycles of the pattern and what's left over.
pub data Spacing { cycles: Int, excess: Int }

pub fn Spacing.new(from: Mark, to: Mark, pattern: Pattern) -> Spacing {
  cycle = pattern.cycle()
  rounded_up = to.start - from.start + cycle / 2
  Spacing { cycles: rounded_up.floor_div(cycle), excess: rounded_up.floor_mod(cycle) - cycle / 2 }
}

// Returns how much longer each of those cycles is than the pattern's.
pub fn Spacing.cycle_offset(self) -> Int { @excess / @cycles }

// Four marks, in the order of the road.
pub data Row { first: Mark, second: Mark, third: Mark, last: Mark }

// Returns how far the middle marks are from an even spacing, or none if these aren't four of five
// dashes in a row.
fn Row.unevenness(self, pattern: Pattern) -> Int? {
  to_second = Spacing(@first, @second, pattern)
  to_third = Spacing(@first, @third, pattern)
  to_last = Spacing(@first, @last, pattern)
  if not (0 < to_second.cycles < to_third.cycles < to_last.cycles <= 4) { return none }
  max(
    (to_second.excess - to_second.cycles * to_last.cycle_offset()).abs(),
    (to_third.excess - to_third.cycles * to_last.cycle_offset()).abs(),
  )
}

pub spec fn Row.is_even(self, pattern: Pattern) -> Bool {
  @unevenness(pattern) is some(unevenness) and unevenness <= 25_000
}

pub proof fn pairs_span_two_cycles(row: Row, pattern: Pattern) {
  require row.is_even(pattern)

  claim Spacing(row.first, row.third, pattern).cycles >= 2
  claim if pattern.dash >= 750_000 { Spacing(row.second, row.last, pattern).cycles >= 2 }
}

// The latest marks, oldest first. One that was too worn to measure by is none.
pub type Survey { pub readonly marks: [Mark?; 5] = [none; 5] }

pub fn Survey.new() -> Survey { Survey {} }

pub fn Survey.add(edit self, mark: Mark?) {
  @marks = [@marks[1], @marks[2], @marks[3], @marks[4], mark]
}

pub fn Survey.latest(self) -> Mark? { @marks[4] }

pub fn Survey.without(self, left_out: Int) -> Row? {
  Row {
    first: try @marks[Int(left_out <= 0)],
    second: try @marks[1 + Int(left_out <= 1)],
    third: try @marks[2 + Int(left_out <= 2)],
    last: try @marks[3 + Int(left_out <= 3)],
  }
}

pub spec fn Survey.has_row(self, row: Row) -> Bool {
  any left_out in 0..5 { @without(left_out) == row }
}

// Returns the four marks that are spaced most evenly, or none if no four are even.
pub fn Survey.even_row(self, pattern: Pattern) -> Row? {
  claim if result is some(row) { row.is_even(pattern) and @has_row(row) }
  claim result is not none or every left_out in 0..5 {
    not (@without(left_out) is some(row) and row.is_even(pattern))
  }

  var best: Row? = none, least = most_unevenness + 1
  for left_out in 0..5 {
    row = @without(left_out) else continue
    if row.unevenness(pattern) is some(unevenness) and unevenness < least {
      (best, least) = (row, unevenness)
    }
  }

  best
}
