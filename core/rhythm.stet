// Decides where each dash goes.
import ./pattern { Pattern }
import ./plan { Dash }
import ./units { Position }

pub type Rhythm {
  pub readonly pattern: Pattern,
  // The pattern that the next dash is to have, if it's a different one.
  pub readonly requested: Pattern? = none,
  // Where the next dash is expected to start.
  pub readonly next: Position,
}

pub fn Rhythm.new(pattern: Pattern, first: Position) -> Rhythm { Rhythm { pattern, next: first } }

pub fn Rhythm.request(edit self, pattern: Pattern) {
  @requested = if pattern == @pattern { none } else { pattern }
}

// Places the next dash, if `reach`, the farthest point that a gun could start on now, has got to
// it.
pub fn Rhythm.place(edit self, reach: Position) -> Dash? {
  if reach < @next { return none }
  if @requested.take() is some(pattern) { @pattern = pattern }
  dash = Dash { start: @next, end: @next + @pattern.dash }
  @next += @pattern.cycle()
  dash
}
