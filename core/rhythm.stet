// Decides where each dash goes.
import ./pattern { Pattern }
import ./plan { Dash }
import ./units { Position }

pub type Rhythm {
  pub readonly pattern: Pattern,
  // Where the next dash is expected to start.
  pub readonly next: Position,
}

pub fn Rhythm.new(pattern: Pattern, first: Position) -> Rhythm { Rhythm { pattern, next: first } }

// Places the next dash, if `reach`, the farthest point that a gun could start on now, has got to
// it.
pub fn Rhythm.place(edit self, reach: Position) -> Dash? {
  if reach < @next { return none }
  dash = Dash { start: @next, end: @next + @pattern.dash }
  @next += @pattern.cycle()
  dash
}
