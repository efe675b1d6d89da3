// A phase-locked loop over distance, which decides where each dash goes.
//
// Its phase is `next`, and its period is the pattern's cycle plus `trim`. While it's free it steps
// by exactly the cycle. Two marks a cycle apart lock it, and from then on each mark that fits pulls
// it a little. A mark that doesn't fit is only remembered, in case another follows.
//
// One mark can't show whether it's an uneven old dash or a patch. So where it would move an even
// line, or set a new lock, that move is kept aside as a `doubt` until another mark bears it out.
//
// The loop learns a period far too slowly to bridge with it. So four marks that are evenly spaced
// set the beat outright, in `measure`.
part rhythm/beat, rhythm/terms
part proofs/phase, proofs/steps

import ./limits {
  could_be_dash, gate, is_most_of_dash, is_nearly_whole, is_overlong, is_whole, max_pull, max_snap,
  max_unevenness, tolerance,
}
import ./marks { Mark }
import ./pattern { Pattern }
import ./plan { Dash }
import ./survey { Row, Spacing, Survey }
import ./units { Length, Position }

// After this many missing dashes in a row, the old line is taken to have ended.
pub const max_bridged = 8

// A measured beat stays within the tolerance for this many dashes past the last mark.
const max_exact_steps = 4

// The period takes up about one part in this many of each pull, so one odd gap barely changes it.
const trim_smoothing = 8

// The sensor sees an edge up to this much early, and on a line of the pattern's exact cycle, that
// and one patch can take the loop's period this far from it. laws/loop.stet proves the second.
const edge_error = 12_000
const max_wander = 9000

// The first dash is either this far ahead of the paint gun, or on an old line once that's found.
pub type FirstDash = after(Length) | on_old_line

// A rhythm that's waiting places no dashes.
pub type Lock = waiting | free | locked

// What a survey has shown of a steady line's cycle. A measured one is adrift once a long hole has
// let the measurement's own error add up, and until it's measured again.
pub type Cycle = unmeasured | measured | adrift

// A mark that may be a patch, and the beat to take up if it proves to be an old dash.
pub data Doubt { mark: Mark, beat: Beat, age: ProofOnly<Age> = proof_only(Age { dashes: 0 }) }

// How many dashes have been placed or skipped since a doubt was raised. Only proofs keep it.
pub spec data Age { dashes: Int }

pub type Rhythm {
  pub readonly pattern: Pattern,
  // The pattern that the next dash is to have, if it's a different one.
  pub readonly requested: Pattern? = none,
  pub readonly lock: Lock,
  // Where the next dash is expected to start.
  pub readonly next: Position,
  // A dash that started before this would crowd the last one, or be too late for the guns.
  pub readonly earliest: Position = 0,
  // How much longer the old line's cycle is than the pattern's.
  pub readonly trim: Int = 0,
  // The number of dashes that have been placed since a mark last fitted.
  pub readonly unconfirmed: Size = 0,
  // Whether that mark came before its own dash was placed, so that the count includes that dash.
  was_confirmed_early: Bool = false,
  // The last mark that looked like a dash, but didn't fit.
  pub readonly stray: Mark? = none,
  // Whether a whole old dash lay just where it was expected, or the line was measured, and no two
  // marks have disagreed since.
  pub readonly is_steady: Bool = false,
  pub readonly doubt: Doubt? = none,
  pub readonly survey: Survey = Survey(),
  pub readonly cycle: Cycle = :unmeasured,
  // Where the sensor was at first. It never saw the road before that.
  sensor_start: Position,
}
  // The period is within two fifths of the gate of the pattern's cycle, and is exactly that cycle
  // unless there's an old line to follow.
  claim 5 * @trim.abs() <= 2 * gate_limit(@pattern)
  claim @lock is :locked or (@trim == 0 and @unconfirmed == 0)
  claim if @doubt is some(doubt) { 5 * doubt.beat.trim.abs() <= 2 * gate_limit(@pattern) }

  claim @lock is :locked or not @is_steady or (@lock is :free and @doubt is none)
  claim @lock is not :waiting or @doubt is none
  claim @cycle is :unmeasured or (@is_steady and @lock is :locked)

  // The first of a lock's two marks is always the size of a dash in the pattern that's in force.
  claim if @stray is some(mark) {
    has_dash_size(mark, @pattern) and 2 * (mark.end - mark.start) >= @pattern.dash
  }

  // A doubted beat starts close to the rhythm's own, and they part by at most an eighth of a dash
  // with each dash. Unless the line is steady, it starts on the doubted mark's front edge.
  claim if @doubt is some(doubt) {
    parting = doubt.beat.trim - @trim
    first_distance = doubt.beat.next - @next - doubt.age.dashes * parting
    period = @pattern.dash + @pattern.gap + doubt.beat.trim
    doubt.age.dashes >= 0
      and 8 * parting.abs() <= @pattern.dash
      and if @lock is :locked { first_distance.abs() <= gate_limit(@pattern) } else { parting == 0 }
      and if not @is_steady {
        @trim == 0 and doubt.beat.next == doubt.mark.start + doubt.age.dashes * period
      }
  }

pub fn Rhythm.new(pattern: Pattern, first: FirstDash, sensor_start: Position) -> Rhythm {
  match first {
    :after(distance) => Rhythm { pattern, lock: :free, next: distance, sensor_start }
    :on_old_line => Rhythm { pattern, lock: :waiting, next: 0, sensor_start }
  }
}

// Returns the rhythm of a new line past a held stretch, which waits for an old line.
pub fn Rhythm.on_old_line(self, stretch_end: Position) -> Rhythm {
  Rhythm {
    pattern: @requested else @pattern,
    lock: :waiting,
    next: 0,
    earliest: stretch_end,
    sensor_start: stretch_end,
  }
}

// Returns the rhythm of a new line that starts as soon as it can. The old one may have been painted
// right up to the stretch's start.
pub fn Rhythm.afresh(self, stretch_start: Position, stretch_end: Position) -> Rhythm {
  pattern = @requested else @pattern
  next = max(stretch_end, stretch_start + pattern.gap / 2)
  Rhythm { pattern, lock: :free, next, earliest: next, sensor_start: stretch_end }
}

pub fn Rhythm.request(edit self, pattern: Pattern) {
  // With no dash to finish, the search can turn to the new pattern at once.
  if @lock is :waiting {
    @pattern = pattern
    if @stray is some(mark) and not is_most_of_dash(mark, pattern) { @stray = none }
  }

  @requested = if pattern == @pattern { none } else { pattern }
}

fn Rhythm.beat(self) -> Beat { Beat { next: @next, trim: @trim } }

// How far an old dash in its place can seem to be from the rhythm's own beat.
fn Rhythm.leeway(self) -> Int {
  if @cycle is :adrift {
    min(3 * tolerance(@pattern), max_pull(@pattern))
  } else {
    tolerance(@pattern)
  }
}

fn Rhythm.agrees(self, mark: Mark) -> Bool {
  @beat().phase_error(mark, @pattern).abs() <= @leeway()
}

// Returns the beat that a mark bears out, which is either the rhythm's own or the doubted one.
fn Rhythm.beat_for(self, mark: Mark) -> Beat {
  own = @beat()
  doubted = @doubt?.beat else return own
  if @agrees(mark) { return own }

  // After two odd marks, the second is only believed over the first if it's a whole dash.
  if @is_steady and not is_whole(mark, @pattern) { return doubted }
  is_nearer = doubted.phase_error(mark, @pattern).abs() < own.phase_error(mark, @pattern).abs()
  if is_nearer { doubted } else { own }
}

fn Rhythm.fits(self, mark: Mark) -> Bool {
  is_misread = @cycle is not :unmeasured and is_nearly_whole(mark, @pattern)
  is_suspect = @is_steady and is_overlong(mark, @pattern) and not is_misread
  limit = if is_suspect { tolerance(@pattern) } else { gate(@pattern) }
  @lock is :locked and @beat_for(mark).phase_error(mark, @pattern).abs() <= limit
}

// Takes a mark that the sensor has finished crossing.
pub fn Rhythm.follow(edit self, mark: Mark) {
  spec nudge = (old self).nudge_limit()

  // One mark can only nudge a locked rhythm, and can't move any other. Any more takes a doubt,
  // which an earlier mark or a snapped first dash has raised.
  claim @lock == old @lock
  claim if old @doubt is none {
    is_nudged(old @beat(), @beat(), mark, @pattern)
      and (@lock is :locked or (@next == old @next and @doubt is none))
  }

  claim if old @doubt is some(doubt) and doubt.mark.start != mark.start {
    is_nudged(old @beat(), @beat(), mark, @pattern)
      or is_nudged(doubt.beat, @beat(), mark, @pattern)
  }

  // So the whole move is at most that much more than a doubted beat can be away.
  claim (@next - old @next).abs() - old @doubt_limit() <= pull_limit(mark, @pattern)
    or (@lock is :free and old @doubt?.mark.start == mark.start)

  // The end of the mark that raised a doubt moves a new lock by no more than the gate, and a new
  // pattern by no more than that mark moved its first dash. It leaves their periods alone.
  claim if old @doubt is some(doubt) and doubt.mark.start == mark.start and not old @is_steady {
    most = if @lock is :locked { gate_limit(@pattern) } else { (doubt.beat.next - old @next).abs() }
    (@next - old @next).abs() <= most and @trim == 0
  }

  claim @stray is none or @stray == old @stray or @stray == mark
  claim if @lock is not :locked and (mark.length() - @pattern.dash).abs() <= place_limit(@pattern) {
    @stray == mark
  }

  // A speck or a long pale stretch is ignored, unless its front edge has raised a doubt.
  claim if not has_dash_size(mark, @pattern) and old @doubt?.mark.start != mark.start {
    identical(self, old self)
  }

  // On a steady line, one mark of any size in any place leaves the beat as it was, to within 25 mm,
  // or 50 if it's adrift.
  claim if old @is_steady and (old @doubt?.mark.start else mark.start) == mark.start {
    @is_steady and (@next - old @next).abs() <= nudge and (@trim - old @trim).abs() <= nudge / 8
  }

  // And a whole dash that's where it was due doesn't move it at all, whatever is in doubt.
  claim if old @is_steady and (old @beat()).is_on(mark, @pattern) {
    @is_steady and @beat() == old @beat()
  }

  // A whole dash within 50 mm of its place makes a locked line steady, and clears any earlier
  // doubt.
  claim if @lock is :locked and (old @beat()).is_near(mark, @pattern) {
    if old @doubt?.mark.start != mark.start { @is_steady and @doubt is none }
  }

  // It makes a free one steady too, so that a run's first dash isn't forgotten.
  claim if @lock is :free and (old @beat()).is_near(mark, @pattern) {
    if old @doubt?.mark.start != mark.start { @is_steady }
  }

  // On a steady line it only nudges the phase, and by no more than one of its ends is out.
  claim if old @is_steady and (old @beat()).is_near(mark, @pattern) {
    at_start = centered(mark.start - old @next, @pattern.dash + @pattern.gap + old @trim)
    at_end = at_start + mark.length() - @pattern.dash
    @is_steady
      and max(min(min(at_start, at_end), 0), -nudge) <= @next - old @next
      and @next - old @next <= min(max(max(at_start, at_end), 0), nudge)
      and 8 * (@trim - old @trim).abs() <= (@next - old @next).abs()
  }

  // Wear never leaves a steady line in doubt. What's left of an old dash in its place ends any say
  // that a patch had, and has none of its own.
  claim if old @is_steady
      and @pattern.dash / 5 <= mark.length() <= @pattern.dash + place_limit(@pattern)
      and (old @beat()).covers(mark, @pattern) {
    @is_steady and @doubt is none and (@next - old @next).abs() <= nudge
  }

  // An uneven line leaves no lag. If a whole dash has been placed, and its gap was within two
  // fifths of the gate of the pattern's, the next is expected a period after it, or else in doubt
  // there.
  claim if old @lock is :locked
      and old @doubt is none
      and old @cycle is not :adrift
      and mark.end - mark.start == @pattern.dash {
    cycle = @pattern.dash + @pattern.gap
    last_start = old @next - 2 * (cycle + old @trim)
    beat = @doubt?.beat else @beat()
    if 5 * (mark.start - last_start - cycle).abs() <= 2 * gate_limit(@pattern) {
      (beat.next - cycle - beat.trim - mark.start).abs() <= place_limit(@pattern)
    }
  }

  proof doubt_is_within_limit(self)
  proof covered_mark_agrees(@beat(), mark, @pattern)
  proof error_of_nearest(mark, @pattern, @next, @pattern.dash + @pattern.gap + @trim)
  proof centered_is_nearest(mark.start - @next, @pattern.dash + @pattern.gap + @trim, 1)

  // A doubt can be raised by a mark's front edge, and only now is its length known.
  if @doubt is some(doubt) and doubt.mark.start == mark.start {
    // While the line is still being found, a mark that can hold a whole dash is taken to have one.
    if not @is_steady and mark.length() >= @pattern.dash - tolerance(@pattern) {
      proof moves_onto_mark(mark, @pattern, @next, doubt.age.dashes)
      @next += @beat().phase_error(mark, @pattern)
    }

    // The doubt stands, unless the edge was a patch's, or a steady line's own dash with a worn
    // front.
    is_worn_dash = @is_steady and @beat().agrees(mark, @pattern)
    if @lock is :locked and not is_overlong(mark, @pattern) and not is_worn_dash {
      @confirm(mark)
      return
    }

    @doubt = none
  }

  if not could_be_dash(mark, @pattern) { return }
  if not @fits(mark) {
    if not is_most_of_dash(mark, @pattern) { return }
    if @lock is :free and @is_under_dash(mark) { (@is_steady, @doubt) = (true, none) }
    @stray = mark
    return
  }

  @heed(mark)
  @confirm(mark)
  @stray = none
}

// Notes that the old line is still there.
fn Rhythm.confirm(edit self, mark: Mark) {
  @unconfirmed = 0
  @was_confirmed_early = mark.end > @next - @pattern.gap / 2
}

// A short dash has no phase error until the beat has drifted by all that it has lost. So a measured
// line goes by front edges, as the survey did.
fn Rhythm.error_for(self, beat: Beat, mark: Mark) -> Int {
  spec period = @pattern.dash + @pattern.gap + beat.trim

  claim if period > 0 {
    result == error_of(mark, @pattern, beat.next, period)
      or (@cycle is not :unmeasured
        and result == centered(mark.start - beat.next, period)
        and result.abs() <= @leeway())
  }

  at_front = beat.front_error(mark, @pattern)
  is_in_place = is_nearly_whole(mark, @pattern) and at_front.abs() <= @leeway()
  if @cycle is not :unmeasured and is_in_place {
    at_front
  } else {
    beat.phase_error(mark, @pattern)
  }
}

// Lets a mark that fits raise a doubt, settle one, or pull the loop.
fn Rhythm.heed(edit self, mark: Mark) {
  require @lock is :locked
  proved require @fits(mark)

  beat = @beat_for(mark)
  error = @error_for(beat, mark)
  agrees = beat.agrees(mark, @pattern) or @agrees(mark)
  if @doubt is some(doubt) {
    // A mark that agrees with both beats only settles it if it's a whole dash, or on a steady line
    // what's left of one.
    agrees_with_both = doubt.beat.agrees(mark, @pattern) and @beat().agrees(mark, @pattern)
    is_telling = if @is_steady { not is_overlong(mark, @pattern) } else { is_whole(mark, @pattern) }
    if agrees_with_both and not is_telling { return }
  } else if @is_steady and not agrees {
    @doubt = Doubt { mark, beat: Beat { ..beat, next: beat.next + error } }
    return
  }

  // A scrap of paint is weaker evidence than a whole dash. Even a mark that agrees may be a patch,
  // so on a steady line its pull is kept too small to show.
  weighted = error * min(mark.length(), @pattern.dash) / @pattern.dash
  prove min(error, 0) <= weighted <= max(error, 0)
  prove if mark.length() >= @pattern.dash { weighted == error }
  nudge = if @cycle is :adrift { tolerance(@pattern) } else { tolerance(@pattern) / 2 }
  most = if @is_steady and agrees { nudge } else { max_pull(@pattern) }

  // The next gap starts where an uneven dash really is, so the phase goes all the way to that.
  is_uneven = not agrees and is_nearly_whole(mark, @pattern) and beat.allows_gap(error, @pattern)
  pull = if is_uneven { error } else { weighted.clamp(-most, most) }
  @next = beat.next + pull

  // An error that built up over several cycles says less about each.
  @trim = limited_trim(beat.trim + pull / (trim_smoothing + @unconfirmed), @pattern)

  // If its own dash is already placed, the next is a new period after it, and not an old one.
  if is_uneven and mark.end <= @next { @next += @trim - beat.trim }
  @is_steady = agrees and (@is_steady or is_whole(mark, @pattern))
  if not @is_steady { @cycle = :unmeasured }
  @doubt = none
}

// Takes a mark that has just been followed. If it's the last of an even row, the row sets the beat.
pub fn Rhythm.measure(edit self, mark: Mark) {
  // Only the last of four evenly spaced marks can move the beat, and only a locked one.
  claim identical(self, Rhythm {
    ..old self,
    survey: @survey,
    unconfirmed: @unconfirmed,
    was_confirmed_early: @was_confirmed_early,
  }) or (@lock is :locked and @survey.even_row(@pattern)?.last == mark)

  claim @lock == old @lock and @pattern == old @pattern and @earliest == old @earliest

  // On a line of the pattern's own cycle, it leaves a steady loop alone, even with a patch in the
  // row.
  claim if old @is_steady and old @trim.abs() <= 9000 and has_only_exact_rows(@survey, @pattern) {
    @is_steady and @beat() == old @beat() and @doubt == old @doubt and @stray == old @stray
  }

  // It takes any other loop's period no more than 6 mm from that cycle, or than it was.
  claim if has_only_exact_rows(@survey, @pattern) and @pattern.dash >= 750_000 {
    @trim.abs() <= max(old @trim.abs(), 6000)
  }

  // A beat that moves goes onto the mark, by the shortest way that leaves time for the next dash.
  claim if @beat() != old @beat() or @is_steady != old @is_steady {
    period = @pattern.dash + @pattern.gap + @trim
    nearest = old @next + centered(mark.start - old @next, period)
    @is_steady
      and @doubt is none
      and @next >= nearest
      and if @earliest <= nearest + @pattern.dash / 2 { @next == nearest }
  }

  // A row's pairs are its first and third marks, and its second and last. If either is right about
  // the line's cycle to within 6 mm, the other can't leave the period any farther out than it was.
  // If both are, so is the period, unless it and the line's are both near the pattern's.
  claim if @lock is :locked
      and has_dash_size(mark, @pattern)
      and @survey.even_row(@pattern) is some(row)
      and row.last == mark {
    every line: Int {
      one = (Spacing(row.first, row.third, @pattern).trim() - line).abs()
      other = (Spacing(row.second, row.last, @pattern).trim() - line).abs()
      out = (@trim - line).abs()
      if 5 * line.abs() <= 2 * gate_limit(@pattern) {
        (min(one, other) > 6000 or out <= max((old @trim - line).abs(), 6000))
          and if max(one, other) <= 6000 {
            @is_steady and (out <= 6000 or (@trim.abs() <= 9000 and line.abs() <= 12_000))
          }
      }
    }
  }

  // An old dash that a patch has joined isn't missing, or one patch could cost a bridge its lock.
  if @cycle is not :unmeasured and @could_hide_dash(mark) { @confirm(mark) }
  if not could_be_dash(mark, @pattern) { return }

  // A scrap takes up a place, so that patches can't make a row between the dashes of a worn line.
  @survey.add(if is_nearly_whole(mark, @pattern) { mark } else { none })
  row = @survey.even_row(@pattern) else return
  if @lock is not :locked or row.last != mark { return }

  // On a line of the pattern's own cycle, a steady loop is more exact than four edges are.
  if @is_steady and @trim.abs() <= max_wander and has_exact_pair(row, @pattern) {
    @cycle = :measured
    return
  }

  // One of the four may yet be a patch, so the period only moves as far as two separate pairs ask.
  proof survey.pairs_span_two_cycles(row, @pattern)
  one = Spacing(row.first, row.third, @pattern).trim()
  other = Spacing(row.second, row.last, @pattern).trim()
  if min(one.abs(), other.abs()) > max_pull(@pattern) + edge_error { return }
  trim = limited_trim(@trim.clamp(min(one, other), max(one, other)), @pattern)
  var beat = Beat { next: @next, trim }
  beat.next += beat.front_error(mark, @pattern)
  beat.next += @count_too_late(beat) * (@pattern.cycle() + trim)

  (@next, @trim, @doubt, @stray) = (beat.next, trim, none, none)
  (@is_steady, @cycle) = (true, :measured)
  @confirm(mark)
}

// Says whether a mark is longer than a dash, and covers nearly all of one of the rhythm's.
fn Rhythm.could_hide_dash(self, mark: Mark) -> Bool {
  to_dash = (@next + @leeway() - mark.start).floor_mod(@pattern.cycle() + @trim)
  is_overlong(mark, @pattern)
    and mark.length() - to_dash >= @pattern.dash - @pattern.dash / 10 - 2 * @leeway()
}

fn has_exact_pair(row: Row, pattern: Pattern) -> Bool {
  are_exact(row.first, row.third, pattern) or are_exact(row.second, row.last, pattern)
}

// Says whether two marks are whole dashes on the pattern's own cycle, as far as the sensor can
// tell.
fn are_exact(from: Mark, to: Mark, pattern: Pattern) -> Bool {
  is_whole(from, pattern)
    and is_whole(to, pattern)
    and Spacing(from, to, pattern).excess.abs() <= edge_error
}

// Takes the mark that's still under the sensor, and locks on if it's a cycle after a stray one. Not
// waiting for its end lets the guns catch this very dash.
pub fn Rhythm.try_lock(edit self, mark: Mark) {
  // Nothing happens unless an earlier mark began a cycle before this one, give or take half a dash.
  claim identical(self, old self)
    or (old @stray is some(earlier)
      and 2 * (mark.start - earlier.start - @pattern.dash - @pattern.gap).abs() <= @pattern.dash)

  // After a dash of the driver's own has gone on a whole old one, it takes two marks that are both
  // out of place to lock it to another beat.
  claim if old @lock is :free
      and old @is_steady
      and old @stray is some(earlier)
      and ((old @beat()).covers(earlier, @pattern) or (old @beat()).covers(mark, @pattern)) {
    identical(self, old self)
      or (@is_steady and @trim == 0 and (@next - old @next) % @pattern.cycle() == 0)
  }

  // Any two marks that are near enough to a cycle apart do take a lock, if there was none. Only a
  // steady rhythm may pass them over, if one is in place and the second is outside its gate.
  claim if old @stray is some(earlier)
      and (mark.start - earlier.start - @pattern.dash - @pattern.gap).abs() <= gate_limit(@pattern)
      and @pattern.dash <= 2 * mark.length() <= 2 * @pattern.dash {
    cycle = @pattern.dash + @pattern.gap
    first_error = error_of(earlier, @pattern, @next, cycle).abs()
    second_error = error_of(mark, @pattern, @next, cycle).abs()
    @lock is :locked
      or (old @is_steady
        and min(first_error, second_error) <= place_limit(@pattern)
        and centered(mark.start - @next, cycle).abs() > gate_limit(@pattern))
  }

  stray = @stray else return
  cycle = @pattern.cycle()
  excess = mark.start - stray.start - cycle
  if excess.abs() > gate(@pattern) or not is_most_of_dash(mark, @pattern) or @fits(mark) { return }

  proof covered_mark_agrees(@beat(), stray, @pattern)
  proof covered_mark_agrees(@beat(), mark, @pattern)

  // A dash that went on a whole old one fixes the phase, unless both marks are against it.
  // Otherwise this dash is expected a cycle after the stray mark's, which wear or a patch may leave
  // some room to move.
  is_borne_out = @beat().agrees(stray, @pattern) or @beat().agrees(mark, @pattern)
  keeps_phase = @lock is :free and @is_steady and is_borne_out
  by_end = stray.end - @pattern.dash
  expected = if keeps_phase {
    @next + (mark.start - @next + cycle / 2).floor_div(cycle) * cycle
  } else {
    cycle + (mark.start - cycle).clamp(min(stray.start, by_end), max(stray.start, by_end))
  }

  // This mark is too far from that phase to be one of its dashes.
  if keeps_phase and (mark.start - expected).abs() > gate(@pattern) { return }

  trim = (excess / 2).clamp(-gate(@pattern) / 4, gate(@pattern) / 4)
  skipped = @count_too_late(Beat { next: mark.start, trim })
  beat = Beat { next: mark.start + skipped * (cycle + trim), trim }

  // If the phase is kept against the stray mark, that one is doubted, as it would be had the lock
  // come before it. This mark can then bear it out.
  error = @beat().phase_error(stray, @pattern)
  is_odd = tolerance(@pattern) < error.abs() <= gate(@pattern) and not is_overlong(stray, @pattern)
  (@lock, @next, @trim) = (:locked, expected + skipped * cycle, 0)
  (@is_steady, @cycle) = (keeps_phase, :unmeasured)
  @doubt = if keeps_phase and is_odd {
    Doubt { mark: stray, beat: Beat { next: @next + error, trim: 0 } }
  } else if (mark.start - expected).abs() > tolerance(@pattern) {
    Doubt { mark, beat, age: proof_only(Age { dashes: skipped }) }
  } else {
    none
  }

  @confirm(mark)
  @stray = none
}

// Counts the dashes of a new beat that it's too late to cover half of. The guns wait for a later
// one.
fn Rhythm.count_too_late(self, beat: Beat) -> Int {
  max(@earliest - beat.next - @pattern.dash / 2, 0).ceil_div(@pattern.cycle() + beat.trim)
}

// Says whether a mark is a whole old dash that lies just where one of the rhythm's own does. If the
// sensor started partway along it, only its end can be judged.
fn Rhythm.is_under_dash(self, mark: Mark) -> Bool {
  is_cut_off = mark.start <= @sensor_start + tolerance(@pattern)
  (is_cut_off or is_whole(mark, @pattern))
    and @beat().agrees(Mark { start: mark.end - @pattern.dash, end: mark.end }, @pattern)
}

// Old dashes are unevenly spaced, so where the sensor is on the next one, its own front edge is
// better than the loop's guess. An edge that's far off is more likely to be wear, or a patch.
fn Rhythm.best_start(self, under_sensor: Mark?) -> Position {
  if @lock is not :locked { return @next }
  snap = min(max_snap(@pattern), max_snap(@requested else @pattern))
  if @doubt is some(doubt) and doubt.is_on_next_dash() {
    // An edge that's too late may still be a late dash with a worn front, so it's met partway.
    edge = doubt.beat.next
    if not @is_steady or @beat().snaps_to(edge, snap, @pattern) { return edge }
    return edge.clamp(@next, @next + snap * 4 / 5)
  }

  if @drifted_edge(under_sensor, snap) is some(edge) { return edge }
  mark = under_sensor else return @next

  // After a doubted mark, the dash only leaves the rhythm's own beat if this one bears that out.
  expected = @doubt?.beat else @beat()
  is_expected = expected.snaps_to(mark.start, snap, @pattern)
  if not could_be_dash(mark, @pattern) {
    return if is_expected and @trusts_glimpse(mark) { mark.start } else { @next }
  }

  if is_expected { return mark.start }
  if (mark.start - expected.next).abs() < (mark.start - @next).abs() {
    expected.next
  } else {
    @next
  }
}

// A mark only nudges a beat that's adrift, so the next dash goes on its edge, even if the sensor
// has finished with it or a patch is in doubt.
fn Rhythm.drifted_edge(self, under_sensor: Mark?, snap: Int) -> Position? {
  if @cycle is not :adrift { return none }
  most = min(@leeway(), snap)
  if @doubt is none and @survey.latest() is some(mark) and (mark.start - @next).abs() <= most {
    return mark.start
  }

  mark = try under_sensor
  if could_be_dash(mark, @pattern) and (mark.start - @next).abs() <= most {
    mark.start
  } else {
    none
  }
}

// After two long gaps, the sensor has barely reached an old dash when the rhythm's own is due. So
// after a doubted mark that looked like a dash, any more than a misreading will do.
fn Rhythm.trusts_glimpse(self, mark: Mark) -> Bool {
  @doubt is some(doubt)
    and is_nearly_whole(doubt.mark, @pattern)
    and tolerance(@pattern) <= mark.length() <= @pattern.dash
}

// Says whether the dash that the doubted mark belongs to has yet to be placed.
fn Doubt.is_on_next_dash(self) -> Bool { @beat.next < @mark.end }

// Says whether the sensor has finished with any mark that could be the next dash. If it has,
// waiting would only let the marks of later dashes move this one.
fn Rhythm.has_seen_next(self, sensor: Position) -> Bool {
  sensor > @next + min(seeing_distance(@pattern), seeing_distance(@requested else @pattern))
}

// How far past a dash's start the sensor has to go, to finish with the longest mark that counts.
fn seeing_distance(pattern: Pattern) -> Int {
  pattern.dash + gate(pattern) + marks.widest_hole(pattern)
}

// Places the next dash, as late as is useful, or returns none if it can wait. `reach` is the
// farthest point that a gun would start on, if it were told to open now.
pub fn Rhythm.place(edit self, reach: Position, sensor: Position, under_sensor: Mark?) -> Dash? {
  claim if result is some(dash) {
    @pattern == (old @requested else old @pattern)
      and @requested is none
      and dash.end - dash.start == @pattern.dash
      and dash.pattern == @pattern
      and dash.start >= old @earliest
      and @earliest == dash.end + @pattern.gap / 2
  } else {
    identical(self, Rhythm { ..old self, earliest: max(old @earliest, reach) })
  }

  // A dash is never held back past the point where a gun needs it.
  claim if old @lock is not :waiting and reach >= old @next { result is not none }

  // Nor until the sensor could be on the old dash after it, in the pattern that it's to have.
  claim if old @lock is not :waiting {
    coming = old @requested else old @pattern
    if sensor > old @next + coming.dash + coming.gap - gate_limit(coming) { result is not none }
  }

  // Whatever is under the sensor, it moves a dash by no more than a quarter of its length, from the
  // rhythm's own beat or from one that's in doubt. Add how far that beat's period is from the
  // cycle.
  claim if result is some(dash) {
    shorter = min(old @pattern.dash, @pattern.dash)
    4 * (old @beat()).move_past_trim(dash, old @earliest) <= shorter
      or (old @doubt is some(doubt)
        and 4 * doubt.beat.move_past_trim(dash, old @earliest) <= shorter)
  }

  // So the whole move is at most that much more than a doubted beat can be away.
  claim if result is some(dash) {
    trim = max(old @trim.abs(), (old @doubt?.beat.trim else 0).abs())
    moved = (dash.start - max(old @next, old @earliest)).abs()
    4 * (moved - old @doubt_limit() - trim) <= @pattern.dash
  }

  // Placing only raises a doubt at a change of pattern, and it's as far out as that dash is.
  claim if result is some(dash) and @doubt is some(doubt) {
    if old @requested is not none {
      @lock is :free and doubt.beat.next - @next == dash.start - old @next
    } else {
      old @doubt is some(before)
        and doubt.mark == before.mark
        and doubt.age.dashes == before.age.dashes + 1
    }
  }

  // On a steady line, the first odd mark moves its dash by no more than that, and not the phase.
  // That holds at a change of pattern too, though the mark's end may then move it in `follow`.
  claim if old @is_steady and result is some(dash) {
    if old @doubt?.is_on_next_dash() else true {
      4 * (old @beat()).move_past_trim(dash, old @earliest) <= dash.end - dash.start
        and @next == old @next + @pattern.dash + @pattern.gap + @trim
    } else {
      // A later one goes where it was due, or on an old dash that starts within 50 mm of there.
      edge = under_sensor?.start else old @next
      if (edge - old @next).abs() <= min(place_limit(old @pattern), place_limit(@pattern)) {
        dash.start == max(old @next, old @earliest) or dash.start == max(edge, old @earliest)
      }
    }
  }

  // With nothing in doubt, a locked rhythm's dash goes on the front edge of a mark that could be an
  // old dash, if that's within half the gate or follows an uneven gap. Otherwise it goes where it
  // was due. One that's adrift may go up to 150 mm from there instead.
  claim if result is some(dash) and old @doubt is none and old @requested is none {
    edge = if old @lock is :locked
        and under_sensor is some(mark)
        and has_dash_size(mark, @pattern)
        and ((mark.start - old @next).abs() <= gate_limit(@pattern) / 2
          or (mark.start - old @next + old @trim).abs() <= uneven_limit(@pattern)) {
      mark.start
    } else {
      old @next
    }

    dash.start == max(edge, old @earliest)
      or (old @cycle is :adrift and (dash.start - max(old @next, old @earliest)).abs() <= 150_000)
  }

  claim @lock == old @lock or @lock is :free

  // Only a new pattern or the loss of a lock ends a steady line here.
  claim if old @requested is none and @lock == old @lock { @is_steady == old @is_steady }

  start = max(@best_start(under_sensor), @earliest)
  is_seen = @has_seen_next(sensor)
  is_due = reach >= min(start, @next) or is_seen
  if @lock is :waiting or not is_due {
    @earliest = max(@earliest, reach)
    return none
  }

  if @requested.take() is some(pattern) {
    // On a steady line, the mark that moved this dash only takes the new pattern along with it if
    // it turns out to be long enough to hold a whole dash.
    keeps_phase = @is_steady and (@doubt?.is_on_next_dash() else true)

    // The rest of what was learned about the old line says nothing about one of another pattern.
    @run_free()
    (@stray, @survey) = (none, Survey())
    @pattern = pattern
    if not keeps_phase {
      @next = start
    } else if under_sensor is some(mark) and mark.start == start {
      @doubt = Doubt { mark, beat: Beat { next: start, trim: 0 } }
    }
  }

  dash = Dash { start, end: start + @pattern.dash, pattern: @pattern }
  if @lock is :locked { @unconfirmed += 1 }
  if @cycle is :measured and @unconfirmed > max_exact_steps { @cycle = :adrift }

  // Until the sensor is past this dash, only the ones before it are known to be missing. On a
  // measured line, nor is one that may lie in a mark that hasn't ended.
  is_past = is_seen and (@cycle is :unmeasured or under_sensor is none)
  missing = @unconfirmed - Int(@was_confirmed_early) - Int(not is_past)
  if missing > max_bridged { @run_free() }
  @next += @pattern.cycle() + @trim
  if edit @doubt is some(doubt) {
    doubt.beat.next += @pattern.cycle() + doubt.beat.trim
    doubt.age = proof_only(Age { dashes: doubt.age.dashes + 1 })
  }

  @earliest = dash.end + @pattern.gap / 2
  dash
}

fn Rhythm.run_free(edit self) {
  proved require @lock is not :waiting

  (@lock, @trim, @unconfirmed) = (:free, 0, 0)
  (@is_steady, @cycle, @doubt) = (false, :unmeasured, none)
}
