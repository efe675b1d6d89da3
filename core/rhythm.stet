// A phase-locked loop over distance, which decides where each dash goes.
//
// Its phase is `next`, and its period is the pattern's cycle plus `trim`. While it's free it steps
// by exactly the cycle. Two marks a cycle apart lock it, and from then on each mark that fits pulls
// it a little. A mark that doesn't fit is only remembered, in case another follows.
import ./marks { Mark }
import ./pattern { Pattern }
import ./plan { Dash }
import ./units { Length, Position }

// After this many missing dashes in a row, the old line is taken to have ended.
pub const max_bridged = 8

// The period takes up about one part in this many of each pull, so one odd gap barely changes it.
const trim_smoothing = 8

// The first dash is either this far ahead of the paint gun, or on an old line once that's found.
pub type FirstDash = after(Length) | on_old_line

// A rhythm that's waiting places no dashes.
pub type Lock = waiting | free | locked

pub type Rhythm {
  pub readonly pattern: Pattern,
  // The pattern that the next dash is to have, if it's a different one.
  pub readonly requested: Pattern? = none,
  pub readonly lock: Lock,
  // Where the next dash is expected to start.
  pub readonly next: Position,
  // A dash that started before this would crowd the last one, or be too late for the guns.
  pub readonly earliest: Position = 0,
  // How much longer the old line's cycle is than the pattern's.
  pub readonly trim: Int = 0,
  // The number of dashes that have been placed since a mark last fitted.
  unconfirmed: Size = 0,
  // The start of the last mark that looked like a dash, but didn't fit.
  pub readonly stray: Position? = none,
}
  // The period is within an eighth of a dash and a sixteenth of a gap of the pattern's cycle, and
  // is exactly that cycle unless there's an old line to follow.
  claim 8 * @trim.abs() <= @pattern.dash and 16 * @trim.abs() <= @pattern.gap
  claim @lock is :locked or @trim == 0

pub fn Rhythm.new(pattern: Pattern, first: FirstDash) -> Rhythm {
  match first {
    :after(distance) => Rhythm { pattern, lock: :free, next: distance }
    :on_old_line => Rhythm { pattern, lock: :waiting, next: 0 }
  }
}

pub fn Rhythm.request(edit self, pattern: Pattern) {
  // With no dash to finish, the search can turn to the new pattern at once.
  if @lock is :waiting { @pattern = pattern }
  @requested = if pattern == @pattern { none } else { pattern }
}

// How far a mark can be from where a dash is expected, and still be taken for that dash.
fn gate(pattern: Pattern) -> Int { min(pattern.dash / 2, pattern.gap / 4) }

// The most that a dash is moved from where it's expected, to meet an old one's front edge.
fn max_snap(pattern: Pattern) -> Int { gate(pattern) / 2 }

// The most that one mark can move the phase. It's less than the snap, so that after the worst pull
// from a patch, the next true dash is still painted on.
fn max_pull(pattern: Pattern) -> Int { gate(pattern) * 2 / 5 }

fn limited_trim(trim: Int, pattern: Pattern) -> Int {
  trim.clamp(-gate(pattern) / 4, gate(pattern) / 4)
}

// Anything shorter is a speck, and anything longer is a solid line or pale pavement.
fn could_be_dash(mark: Mark, pattern: Pattern) -> Bool {
  pattern.dash / 5 <= mark.length() <= pattern.dash + gate(pattern)
}

fn is_most_of_dash(mark: Mark, pattern: Pattern) -> Bool {
  could_be_dash(mark, pattern) and 2 * mark.length() >= pattern.dash
}

fn Rhythm.period(self) -> Int { @pattern.cycle() + @trim }

// Returns the smallest shift that would put one of the rhythm's dashes over the whole mark, or
// inside it if the mark is longer. So a dash whose ends have worn off doesn't pull at all.
fn Rhythm.phase_error(self, mark: Mark) -> Int {
  excess = mark.length() - @pattern.dash
  half_period = @period() / 2
  off_center = (mark.start + excess / 2 - @next + half_period).floor_mod(@period()) - half_period
  off_center.sign() * max(off_center.abs() - excess.abs() / 2, 0)
}

fn Rhythm.fits(self, mark: Mark) -> Bool {
  @lock is :locked and @phase_error(mark).abs() <= gate(@pattern)
}

// Takes a mark that the sensor has finished crossing.
pub fn Rhythm.follow(edit self, mark: Mark) {
  // One mark can only nudge a locked rhythm, and can't move any other.
  claim @lock == old @lock
  claim 5 * (@next - old @next).abs() <= @pattern.dash
  claim 40 * (@trim - old @trim).abs() <= @pattern.dash
  claim @lock is :locked or @next == old @next
  claim @stray is none or @stray == old @stray or @stray == mark.start

  if not could_be_dash(mark, @pattern) { return }
  if not @fits(mark) {
    if is_most_of_dash(mark, @pattern) { @stray = mark.start }
    return
  }

  // A scrap of paint is weaker evidence than a whole dash.
  weighted = @phase_error(mark) * min(mark.length(), @pattern.dash) / @pattern.dash
  pull = weighted.clamp(-max_pull(@pattern), max_pull(@pattern))
  @next += pull

  // An error that built up over several cycles says less about each.
  @trim = limited_trim(@trim + pull / (trim_smoothing + @unconfirmed), @pattern)
  @unconfirmed = 0
  @stray = none
}

// Takes the mark that's still under the sensor, and locks onto it if it's a cycle after a stray
// one. Not waiting for its end lets the guns catch this very dash.
pub fn Rhythm.try_lock(edit self, mark: Mark) {
  // Nothing happens unless an earlier mark began a cycle before this one, give or take half a dash.
  claim identical(self, old self)
    or (old @stray is some(earlier)
      and 2 * (mark.start - earlier - @pattern.dash - @pattern.gap).abs() <= @pattern.dash)

  stray = @stray else return
  excess = mark.start - stray - @pattern.cycle()
  if excess.abs() > gate(@pattern) or not is_most_of_dash(mark, @pattern) or @fits(mark) { return }

  @lock = :locked
  @trim = limited_trim(excess / 2, @pattern)

  // If it's too late to cover half of this dash, the guns wait for a later one.
  @next = mark.start + max(@earliest - mark.start - @pattern.dash / 2, 0).round_up(@period())
  @unconfirmed = 0
  @stray = none
}

// Old dashes are unevenly spaced, so where the sensor is on the next one, its own front edge is
// better than the loop's guess. An edge that's far off is more likely to be wear, or a patch.
fn Rhythm.best_start(self, under_sensor: Mark?) -> Position {
  mark = under_sensor else return @next
  is_next_dash = @lock is :locked
    and could_be_dash(mark, @pattern)
    and (mark.start - @next).abs() <= max_snap(@pattern)
  if is_next_dash { mark.start } else { @next }
}

// Says whether the sensor has finished with any mark that could be the next dash. If it has,
// waiting would only let the marks of later dashes move this one.
fn Rhythm.has_seen_next(self, sensor: Position) -> Bool {
  sensor > @next + @pattern.dash + gate(@pattern) + marks.widest_hole(@pattern)
}

// Places the next dash, as late as is useful, or returns none if it can wait. `reach` is the
// farthest point that a gun would start on, if it were told to open now.
pub fn Rhythm.place(edit self, reach: Position, sensor: Position, under_sensor: Mark?) -> Dash? {
  claim if result is some(dash) {
    @pattern == (old @requested else old @pattern)
      and @requested is none
      and dash.end - dash.start == @pattern.dash
      and dash.start >= old @earliest
      and @earliest == dash.end + @pattern.gap / 2
  } else {
    identical(self, Rhythm { ..old self, earliest: max(old @earliest, reach) })
  }

  // A dash is never held back past the point where a gun needs it.
  claim if old @lock is not :waiting and reach >= old @next { result is not none }

  // Whatever is under the sensor, it moves a dash by no more than a quarter of its length.
  claim if result is some(dash) {
    4 * (dash.start - max(old @next, old @earliest)).abs() <= old @pattern.dash
  }

  claim @lock == old @lock or @lock is :free

  start = max(@best_start(under_sensor), @earliest)
  is_due = reach >= min(start, @next) or @has_seen_next(sensor)
  if @lock is :waiting or not is_due {
    @earliest = max(@earliest, reach)
    return none
  }

  if @requested.take() is some(pattern) {
    // What was learned about the old line says nothing about a line of another pattern.
    @run_free()
    @stray = none
    @pattern = pattern
    @next = start
  }

  dash = Dash { start, end: start + @pattern.dash }
  if @lock is :locked { @unconfirmed += 1 }

  // This dash may yet be confirmed, so only the ones before it are known to be missing.
  if @unconfirmed - 1 > max_bridged { @run_free() }
  @next += @period()
  @earliest = dash.end + @pattern.gap / 2
  dash
}

fn Rhythm.run_free(edit self) { (@lock, @trim, @unconfirmed) = (:free, 0, 0) }
