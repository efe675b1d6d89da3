// Bridging a hole in an old line. This counts the missing dashes, and lets the line go after too
// many.
part of rhythm

// After this many missing dashes in a row, the old line is taken to have ended.
pub const max_bridged = 8

// A measured beat stays within the tolerance for this many dashes past the last mark.
const max_exact_steps = 4

// Notes that the old line is still there.
fn Rhythm.confirm(edit self, mark: Mark) {
  @unconfirmed = 0
  @was_confirmed_early = mark.end > @beat.next - @pattern.gap / 2
}

// Takes a mark that has just been followed. On a measured line, an old dash that a patch has joined
// isn't missing, or one patch could cost a bridge its lock.
pub fn Rhythm.confirm_hidden_dash(edit self, mark: Mark) {
  // It only starts the count of missing dashes again.
  claim identical(self, old self) or identical(self, Rhythm {
    ..old self,
    unconfirmed: 0,
    was_confirmed_early: @was_confirmed_early,
  })

  if @trust.knows_cycle and @could_hide_dash(mark) { @confirm(mark) }
}

// Says whether a mark is longer than a dash, and covers nearly all of one of the rhythm's.
fn Rhythm.could_hide_dash(self, mark: Mark) -> Bool {
  to_dash = (@beat.next + @leeway() - mark.start).floor_mod(@beat.period(@pattern))
  is_overlong(mark, @pattern)
    and mark.length() - to_dash >= @pattern.dash - @pattern.dash / 10 - 2 * @leeway()
}

// Counts the dash that's about to be placed, and drops the lock if too many have been missing.
fn Rhythm.count_unconfirmed(edit self, sensor: Position, under_sensor: Mark?) {
  if @trust.lock is not :locked { return }
  @unconfirmed += 1
  if @trust is :measured and @unconfirmed > max_exact_steps { @trust = :adrift }

  // Until the sensor is past this dash, only the ones before it are known to be missing. On a
  // measured line, nor is one that may lie in a mark that hasn't ended.
  is_past = @has_seen_next(sensor) and (not @trust.knows_cycle or under_sensor is none)
  missing = @unconfirmed - Int(@was_confirmed_early) - Int(not is_past)
  if missing > max_bridged { @run_free() }
}
