// Measuring an even line. Following learns a cycle far too slowly to bridge with it, so four marks
// that are evenly spaced set the beat outright.
part of rhythm

// The sensor sees an edge up to this much early, and on a line of the pattern's exact cycle, that
// and one patch can take the loop's period this far from it. laws/even_line/loop.stet proves the
// second.
const edge_error = 12_000
const max_wander = 9000

// Takes a mark that has just been followed. If it's the last of an even row, the row sets the beat.
pub fn Rhythm.measure(edit self, mark: Mark) {
  // Only the last of four evenly spaced marks can move the beat, and only a locked one.
  claim identical(self, Rhythm { ..old self, survey: @survey })
    or (@trust.lock is :locked and @survey.even_row(@pattern)?.last == mark)

  claim @trust.lock == old @trust.lock and @pattern == old @pattern and @earliest == old @earliest

  // On a line of the pattern's own cycle, it leaves a sure loop alone, even with a patch in the
  // row.
  claim if old @trust.is_sure
      and old @beat.cycle_offset.abs() <= 9000
      and has_only_exact_rows(@survey, @pattern) {
    @trust.is_sure and @beat == old @beat and @doubt == old @doubt and @stray == old @stray
  }

  // It takes any other loop's period no more than 6 mm from that cycle, or than it was.
  claim if has_only_exact_rows(@survey, @pattern) and @pattern.dash >= 750_000 {
    @beat.cycle_offset.abs() <= max(old @beat.cycle_offset.abs(), 6000)
  }

  // A beat that moves goes onto the mark, by the shortest way that leaves time for the next dash.
  claim if @beat != old @beat or @trust.is_sure != old @trust.is_sure {
    period = @pattern.dash + @pattern.gap + @beat.cycle_offset
    nearest = old @beat.next + centered(mark.start - old @beat.next, period)
    @trust.is_sure
      and @doubt is none
      and @beat.next >= nearest
      and if @earliest <= nearest + @pattern.dash / 2 { @beat.next == nearest }
  }

  // A row's pairs are its first and third marks, and its second and last. If either is right about
  // the line's cycle to within 6 mm, the other can't leave the period any farther out than it was.
  // If both are, so is the period, unless it and the line's are both near the pattern's.
  claim if @trust.lock is :locked
      and has_dash_size(mark, @pattern)
      and @survey.even_row(@pattern) is some(row)
      and row.last == mark {
    every line: Int {
      one = (Spacing(row.first, row.third, @pattern).cycle_offset() - line).abs()
      other = (Spacing(row.second, row.last, @pattern).cycle_offset() - line).abs()
      out = (@beat.cycle_offset - line).abs()
      if 5 * line.abs() <= 2 * gate_limit(@pattern) {
        (min(one, other) > 6000 or out <= max((old @beat.cycle_offset - line).abs(), 6000))
          and if max(one, other) <= 6000 {
            @trust.is_sure
              and (out <= 6000 or (@beat.cycle_offset.abs() <= 9000 and line.abs() <= 12_000))
          }
      }
    }
  }

  if not could_be_dash(mark, @pattern) { return }

  // A scrap takes up a place, so that patches can't make a row between the dashes of a worn line.
  @survey.add(if is_nearly_whole(mark, @pattern) { mark } else { none })
  row = @survey.even_row(@pattern) else return
  if @trust.lock is not :locked or row.last != mark { return }

  // On a line of the pattern's own cycle, a sure loop is more exact than four edges are.
  if @trust.is_sure and @beat.cycle_offset.abs() <= max_wander and has_exact_pair(row, @pattern) {
    @trust = :measured
    return
  }

  // One of the four may yet be a patch, so the period only moves as far as two separate pairs ask.
  proof survey.pairs_span_two_cycles(row, @pattern)
  one = Spacing(row.first, row.third, @pattern).cycle_offset()
  other = Spacing(row.second, row.last, @pattern).cycle_offset()
  if min(one.abs(), other.abs()) > play(@pattern) + edge_error { return }
  cycle_offset = within_play(@beat.cycle_offset.clamp(min(one, other), max(one, other)), @pattern)
  var beat = Beat { next: @beat.next, cycle_offset }
  beat.next += beat.front_error(mark, @pattern)
  beat.next += @count_too_late(beat) * beat.period(@pattern)

  (@trust, @beat, @doubt, @stray) = (:measured, beat, none, none)
  @confirm(mark)
}

fn has_exact_pair(row: Row, pattern: Pattern) -> Bool {
  are_exact(row.first, row.third, pattern) or are_exact(row.second, row.last, pattern)
}

// Says whether two marks are whole dashes on the pattern's own cycle, as far as the sensor can
// tell.
fn are_exact(from: Mark, to: Mark, pattern: Pattern) -> Bool {
  is_whole(from, pattern)
    and is_whole(to, pattern)
    and Spacing(from, to, pattern).excess.abs() <= edge_error
}
