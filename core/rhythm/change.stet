// Changing the pattern, which waits for the start of a dash.
part of rhythm

pub fn Rhythm.request(edit self, pattern: Pattern) {
  // With no dash to finish, the search can turn to the new pattern at once.
  if @trust is :waiting {
    @pattern = pattern
    if @stray is some(mark) and not is_most_of_dash(mark, pattern) { @stray = none }
  }

  @requested = if pattern == @pattern { none } else { pattern }
}

// Takes up any pattern that was requested, for the dash that's about to be placed at `start`.
fn Rhythm.change_pattern(edit self, start: Position, under_sensor: Mark?) {
  proved require @trust is not :waiting

  pattern = @requested.take() else return

  // If the rhythm is sure, the mark that moved this dash only takes the new pattern along with it
  // if it turns out to be long enough to hold a whole dash.
  keeps_phase = @trust.is_sure and (@doubt?.is_on_next_dash() else true)

  // The rest of what was learned about the old line says nothing about one of another pattern.
  @run_free()
  (@stray, @survey) = (none, Survey())
  @pattern = pattern
  if not keeps_phase {
    @beat.next = start
  } else if under_sensor is some(mark) and mark.start == start {
    @doubt = Doubt { mark, beat: Beat { next: start } }
  }
}
