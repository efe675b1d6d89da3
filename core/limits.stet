// How near a mark has to be to a pattern's dash, in its place and in its length, to count as one.
import ./marks { Mark }
import ./pattern { Pattern }

// How far a mark can be from where a dash is expected, and still be taken for that dash.
pub fn gate(pattern: Pattern) -> Int { min(pattern.dash / 2, pattern.gap / 4) }

// The most that a dash is moved from where it's expected, to meet an old one's front edge.
pub fn max_snap(pattern: Pattern) -> Int { gate(pattern) / 2 }

// The most that an old line's gaps or its cycle may differ from the pattern's. It also limits the
// pull of any mark that doesn't pass for an uneven dash. It's less than the snap, so that after
// that pull from a patch, the next true dash is still painted on.
pub fn play(pattern: Pattern) -> Int { gate(pattern) * 2 / 5 }

// Edges that are this close are in the same place, as far as the sensor and the wheel can tell.
pub fn tolerance(pattern: Pattern) -> Int { min(50_000, play(pattern)) }

// The most that an uneven line's gap can differ from the pattern's, with room to mismeasure it.
pub fn max_unevenness(pattern: Pattern) -> Int {
  min(play(pattern) + 2 * tolerance(pattern), max_snap(pattern))
}

// Anything shorter is a speck, and anything longer is a solid line or pale pavement.
pub fn could_be_dash(mark: Mark, pattern: Pattern) -> Bool {
  pattern.dash / 5 <= mark.length() <= pattern.dash + gate(pattern)
}

pub fn is_most_of_dash(mark: Mark, pattern: Pattern) -> Bool {
  could_be_dash(mark, pattern) and 2 * mark.length() >= pattern.dash
}

pub fn is_whole(mark: Mark, pattern: Pattern) -> Bool {
  (mark.length() - pattern.dash).abs() <= tolerance(pattern)
}

// Wear only shortens a dash, so a longer mark is at least partly a patch.
pub fn is_overlong(mark: Mark, pattern: Pattern) -> Bool {
  mark.length() > pattern.dash + tolerance(pattern)
}

// A dash that has lost a tenth still shows where it was laid. A misreading can add a little too.
pub fn is_nearly_whole(mark: Mark, pattern: Pattern) -> Bool {
  -pattern.dash / 10 - tolerance(pattern) <= mark.length() - pattern.dash <= 2 * tolerance(pattern)
}
