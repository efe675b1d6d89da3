// A simulated road, for trying a driver without a truck.

pub module

import random
import ./stripe { Length, Pattern, millimeters }

// A part of the road, in micrometers from where the paint gun started.
pub data Stretch { start: Int, end: Int }

pub fn Stretch.length(self) -> Int { @end - @start }

pub type Percent = Int where 0 <= it <= 100

// What's wrong with an old line.
pub data Wear {
  // Each gap is longer or shorter than its pattern's by up to this much.
  unevenness: Length = 0,
  // How many of the dashes are gone altogether.
  missing: Percent = 0,
  // How much of each other dash has flaked off, in pieces of 50 to 250 mm.
  flaked: Percent = 0,
}

pub type Road {
  // Where the old dashes were laid, including those that are gone.
  pub readonly dashes: List<Stretch> = [],
  // What's bright today. These are in order, and don't touch.
  pub readonly bright: List<Stretch> = [],
}

pub fn Road.bare() -> Road { Road {} }

// Adds an old line. The same seed gives the same line.
pub fn Road.add_line(
  edit self,
  pattern: Pattern,
  first: Int,
  count: Size,
  wear: Wear = Wear {},
  seed: u64 = 0,
) {
  var rng = random.new(seed), start = first
  for _ in 0..count {
    dash = Stretch { start, end: start + pattern.dash }
    @dashes.push(dash)
    if rng.below(100) >= wear.missing { @add_flaked(dash, wear.flaked, edit rng) }
    start = dash.end + pattern.gap + rng.between(-wear.unevenness, wear.unevenness)
  }
}

fn Road.add_flaked(edit self, dash: Stretch, flaked: Percent, edit rng: random.Rng) {
  var start = dash.start
  while start < dash.end {
    end = min(start + millimeters(rng.between(50, 250)), dash.end)
    if rng.below(100) >= flaked { @add_patch(Stretch { start, end }) }
    start = end
  }
}

// Makes a stretch bright, as a manhole cover, a concrete repair or spilled paint would.
pub fn Road.add_patch(edit self, patch: Stretch) {
  require patch.start < patch.end

  from = @bright.partition_point(other => other.end < patch.start)
  to = @bright.partition_point(other => other.start <= patch.end)
  var joined = patch
  for other in @bright[from..to] {
    joined = Stretch { start: min(joined.start, other.start), end: max(joined.end, other.end) }
  }

  @bright.remove_range(from, to)
  @bright.insert(from, joined)
}

pub fn Road.is_bright(self, position: Int) -> Bool { covers(@bright, position) }

// Says whether a position is in one of these stretches, which must be in order.
pub fn covers(stretches: [Stretch], position: Int) -> Bool {
  at = stretches.partition_point(stretch => stretch.end <= position)
  stretches.get(at) is some(stretch) and stretch.start <= position
}
