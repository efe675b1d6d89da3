// A phase-locked loop over distance, which decides where each dash goes.
//
// This file has its state, and each of its jobs has a file in rhythm/. While it's free, it steps by
// exactly the pattern's cycle. Two marks a cycle apart lock it onto an old line (find). From then
// on, a mark that fits moves the beat toward it, and all the way if it's an uneven dash (follow),
// unless it could be a patch (doubt). Four evenly spaced marks set the beat outright (measure),
// which carries it across worn-away dashes (bridge). When a dash is due (place), it goes on the
// beat or on an old dash's front edge (start), and a new pattern can begin with it (change).
part rhythm/find, rhythm/follow, rhythm/doubt, rhythm/measure, rhythm/bridge, rhythm/place
part rhythm/start, rhythm/change, rhythm/beat, rhythm/terms
part proofs/phase, proofs/steps

import ./limits {
  could_be_dash, gate, is_most_of_dash, is_nearly_whole, is_overlong, is_whole, play, max_snap,
  max_unevenness, tolerance,
}
import ./marks { Mark }
import ./pattern { Pattern }
import ./plan { Dash }
import ./survey { Row, Spacing, Survey }
import ./trust { Trust }
import ./units { Length, Position }

// The first dash is either this far ahead of the paint gun, or on an old line once that's found.
pub type FirstDash = after(Length) | on_old_line

pub type Rhythm {
  pub readonly pattern: Pattern,
  // The pattern that the next dash is to have, if it's a different one.
  pub readonly requested: Pattern? = none,
  pub readonly trust: Trust,
  // Where dashes are expected. A rhythm that's waiting has no use for it.
  pub readonly beat: Beat,
  // A dash that started before this would crowd the last one, or be too late for the guns.
  pub readonly earliest: Position = 0,
  // The number of dashes that have been placed since a mark last fitted.
  pub readonly unconfirmed: Size = 0,
  // Whether that mark came before its own dash was placed, so that the count includes that dash.
  was_confirmed_early: Bool = false,
  // The last mark that looked like a dash, but didn't fit.
  pub readonly stray: Mark? = none,
  pub readonly doubt: Doubt? = none,
  pub readonly survey: Survey = Survey(),
  // Where the sensor was at first. It never saw the road before that.
  sensor_start: Position,
}
  // The period is within two fifths of the gate of the pattern's cycle, and is exactly that cycle
  // unless there's an old line to follow.
  claim 5 * @beat.cycle_offset.abs() <= 2 * gate_limit(@pattern)
  claim @trust.lock is :locked or (@beat.cycle_offset == 0 and @unconfirmed == 0)
  claim if @doubt is some(doubt) {
    5 * doubt.beat.cycle_offset.abs() <= 2 * gate_limit(@pattern)
  }

  // Without a lock, the only doubt is about a new pattern's first dash, and being sure ends that.
  claim if @trust is :waiting | :free_sure { @doubt is none }

  // The first of a lock's two marks is always the size of a dash in the pattern that's in force.
  claim if @stray is some(mark) {
    has_dash_size(mark, @pattern) and 2 * (mark.end - mark.start) >= @pattern.dash
  }

  // A doubted beat starts close to the rhythm's own, and they part by at most an eighth of a dash
  // with each dash. Unless the rhythm is sure, it starts on the doubted mark's front edge.
  claim if @doubt is some(doubt) {
    parting = doubt.beat.cycle_offset - @beat.cycle_offset
    first_distance = doubt.beat.next - @beat.next - doubt.age.dashes * parting
    period = @pattern.dash + @pattern.gap + doubt.beat.cycle_offset
    doubt.age.dashes >= 0
      and 8 * parting.abs() <= @pattern.dash
      and if @trust.lock is :locked {
        first_distance.abs() <= gate_limit(@pattern)
      } else {
        parting == 0
      }
      and if not @trust.is_sure {
        @beat.cycle_offset == 0 and doubt.beat.next == doubt.mark.start + doubt.age.dashes * period
      }
  }

pub fn Rhythm.new(pattern: Pattern, first: FirstDash, sensor_start: Position) -> Rhythm {
  match first {
    :after(distance) => Rhythm {
      pattern,
      trust: :free_unsure,
      beat: Beat { next: distance },
      sensor_start,
    }
    :on_old_line => Rhythm { pattern, trust: :waiting, beat: Beat { next: 0 }, sensor_start }
  }
}

// Returns the rhythm of a new line past a held stretch, which waits for an old line.
pub fn Rhythm.on_old_line(self, stretch_end: Position) -> Rhythm {
  Rhythm {
    pattern: @requested else @pattern,
    trust: :waiting,
    beat: Beat { next: 0 },
    earliest: stretch_end,
    sensor_start: stretch_end,
  }
}

// Returns the rhythm of a new line that starts as soon as it can. The old one may have been painted
// right up to the stretch's start.
pub fn Rhythm.afresh(self, stretch_start: Position, stretch_end: Position) -> Rhythm {
  pattern = @requested else @pattern
  next = max(stretch_end, stretch_start + pattern.gap / 2)
  Rhythm {
    pattern,
    trust: :free_unsure,
    beat: Beat { next },
    earliest: next,
    sensor_start: stretch_end,
  }
}

// How far an old dash in its place can seem to be from the rhythm's own beat. That's more than the
// tolerance once the beat is adrift.
fn Rhythm.leeway(self) -> Int {
  if @trust is :adrift { min(3 * tolerance(@pattern), play(@pattern)) } else { tolerance(@pattern) }
}

fn Rhythm.is_within_leeway(self, mark: Mark) -> Bool {
  @beat.phase_error(mark, @pattern).abs() <= @leeway()
}

// Counts the dashes of a new beat that it's too late to cover half of. The guns wait for a later
// one.
fn Rhythm.count_too_late(self, beat: Beat) -> Int {
  max(@earliest - beat.next - @pattern.dash / 2, 0).ceil_div(beat.period(@pattern))
}

fn Rhythm.run_free(edit self) {
  proved require @trust is not :waiting

  (@trust, @beat.cycle_offset, @unconfirmed, @doubt) = (:free_unsure, 0, 0, none)
}
