// Choosing where the next dash starts. Old dashes are unevenly spaced, so an old one's own front
// edge is better than the beat's guess. An edge that's far off is more likely to be wear, or a
// patch.
part of rhythm

// A locked rhythm has either no doubt, or one about this very dash, or one from an earlier dash.
fn Rhythm.best_start(self, under_sensor: Mark?) -> Position {
  if @trust.lock is not :locked { return @beat.next }
  match @doubt {
    none => @start_without_doubt(under_sensor)
    some(doubt) if doubt.is_on_next_dash() => @start_at_doubt(doubt)
    some(doubt) => @start_after_doubt(doubt, under_sensor)
  }
}

// The dash goes on the front edge of an old one that's near the beat. That's normally the mark
// under the sensor, since an earlier one has moved the beat itself, unless the beat is adrift.
fn Rhythm.start_without_doubt(self, under_sensor: Mark?) -> Position {
  if @survey.latest() is some(mark) and @has_drifted_from(mark) { return mark.start }
  mark = under_sensor else return @beat.next
  is_old_dash = could_be_dash(mark, @pattern) and @beat.snaps_to(mark.start, @snap(), @pattern)
  if is_old_dash { mark.start } else { @beat.next }
}

// The dash goes on the doubted mark, unless that's too far from a beat that the rhythm is sure of.
fn Rhythm.start_at_doubt(self, doubt: Doubt) -> Position {
  edge = doubt.beat.next
  if not @trust.is_sure or @beat.snaps_to(edge, @snap(), @pattern) { return edge }

  // An edge that's too late may still be a late dash with a worn front, so it's met partway. Four
  // fifths of the snap is the play, give or take rounding, which is as late as an uneven dash
  // comes.
  edge.clamp(@beat.next, @beat.next + @snap() * 4 / 5)
}

// The dash only leaves the rhythm's own beat if the mark under the sensor bears out the doubted
// one.
fn Rhythm.start_after_doubt(self, doubt: Doubt, under_sensor: Mark?) -> Position {
  mark = under_sensor else return @beat.next
  if doubt.is_borne_out_by(mark, @snap(), @pattern) { return mark.start }
  if not could_be_dash(mark, @pattern) { return @beat.next }
  if @has_drifted_from(mark) { return mark.start }
  is_nearer = (mark.start - doubt.beat.next).abs() < (mark.start - @beat.next).abs()
  if is_nearer { doubt.beat.next } else { @beat.next }
}

// How far the next dash may be moved. It may be the first of a new pattern, so that has a say too.
fn Rhythm.snap(self) -> Int { min(max_snap(@pattern), max_snap(@requested else @pattern)) }

// Says whether the beat is adrift, and this mark starts near enough to be its next dash.
fn Rhythm.has_drifted_from(self, mark: Mark) -> Bool {
  @trust is :adrift and (mark.start - @beat.next).abs() <= min(@leeway(), @snap())
}
