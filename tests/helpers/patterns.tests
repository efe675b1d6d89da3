// The patterns that several files of tests use.
import stripe { Pattern, feet, inches }

pub const highway = Pattern { dash: feet(10), gap: feet(30) }
pub const long_dashes = Pattern { dash: feet(15), gap: feet(25) }
pub const close_dashes = Pattern { dash: feet(6), gap: feet(3) }
pub const dotted = Pattern { dash: feet(3), gap: feet(9) }
pub const fine_dotted = Pattern { dash: feet(2), gap: feet(6) }
pub const close_dotted = Pattern { dash: feet(2), gap: feet(2) }

// README's table of how far a line's gaps may be from each pattern's.
pub const plays: List<(Pattern, Int)> = [
  (highway, feet(2)),
  (dotted, inches(7)),
  (long_dashes, inches(30)),
]
