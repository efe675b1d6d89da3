// The phase-locked loop's arithmetic, on an even line whose edges the sensor sees up to 12 mm
// early.
//
// `phase` is how far the loop is from the middle of that band, at the last old dash that it
// followed. `since` dashes have been placed from that one on, and `cycle_offset` adds to the phase
// with each.
part of proved

// The most that the sensor can be past where the wheel last put it.
pub const blur = 12_000

// Multiplies by a number from 0 to 4, which is as many dashes as matter, without a product.
pub spec fn times(count: Int, n: Int) -> Int {
  match count {
    1 => n
    2 => 2 * n
    3 => 3 * n
    4 => 4 * n
    else => 0
  }
}

// Where the sensor's own error can take the loop. A change of phase goes with about an eighth as
// much change of cycle offset, so `8 * cycle_offset - phase` is what stays small. These numbers and
// the next were found by running the steps below until the region stopped growing, and then
// rounding up.
pub spec fn is_calm(phase: Int, cycle_offset: Int) -> Bool {
  phase.abs() <= 6750 and (8 * cycle_offset - phase).abs() <= 8400
}

// Where a patch can take it too. Three dashes on, an old one is still within 50 mm of its place.
pub spec fn is_on_line(phase: Int, cycle_offset: Int) -> Bool {
  phase.abs() <= 30_000
    and cycle_offset.abs() <= 9000
    and (8 * cycle_offset - phase).abs() <= 63_000
    and (phase + 3 * cycle_offset).abs() <= 43_900
}

// A mark that's within the blur of a whole dash pulls by nearly all of its error.
pub proof fn weight_is_nearly_whole(error: Int, length: Int, dash: Int) {
  require dash >= 750_000, dash - blur <= length <= dash

  spec weighted = error * length / dash

  claim if error >= 0 { 49 * error - 50 <= 50 * weighted <= 50 * error }
  claim if error <= 0 { 50 * error <= 50 * weighted <= 49 * error + 50 }
}

// Says whether `pull` is what an old dash could give a loop that's `off` from the band's middle.
pub spec fn is_pull_to_line(off: Int, error: Int, pull: Int) -> Bool {
  size = error.abs()
  (off + error).abs() <= blur / 2 + 2
    and if error >= 0 { 0 <= pull <= error } else { error <= pull <= 0 }
    and 50 * pull.abs() >= min(49 * size - 50, 50 * 25_000)
}

// An old dash, `ahead` dashes after the last one, keeps the loop in whichever region it's in.
pub proof fn old_dash_keeps_loop(
  phase: Int,
  cycle_offset: Int,
  ahead: Int,
  since: Int,
  unconfirmed: Int,
  error: Int,
  pull: Int,
) {
  spec off = phase + times(ahead, cycle_offset)
  spec gain = pull / (8 + unconfirmed)
  spec new_phase = off + pull - times(since - ahead, gain)

  require 1 <= ahead <= 3, ahead <= since <= ahead + 1, 0 <= unconfirmed <= since
  require is_pull_to_line(off, error, pull)

  claim if is_calm(phase, cycle_offset) and (unconfirmed >= since - 1 or cycle_offset == 0) {
    is_calm(new_phase, cycle_offset + gain)
  }

  claim if is_on_line(phase, cycle_offset)
      or (cycle_offset == 0
        and error.abs() <= 50_000
        and 50 * pull.abs() >= 49 * error.abs() - 50) {
    is_on_line(new_phase, cycle_offset + gain)
  }
}

// The 25 mm that a patch can pull a calm loop leaves it on the line.
pub proof fn patch_keeps_loop(
  phase: Int,
  cycle_offset: Int,
  since: Int,
  unconfirmed: Int,
  pull: Int,
) {
  spec gain = pull / (8 + unconfirmed)

  require 1 <= since <= 4, 0 <= unconfirmed <= since, unconfirmed >= since - 1 or cycle_offset == 0
  require is_calm(phase, cycle_offset), pull.abs() <= 25_000

  claim is_on_line(phase + pull - times(since, gain), cycle_offset + gain)
}
