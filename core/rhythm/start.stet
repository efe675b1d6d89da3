// Choosing where the next dash starts.
part of rhythm

// Old dashes are unevenly spaced, so where the sensor is on the next one, its own front edge is
// better than the loop's guess. An edge that's far off is more likely to be wear, or a patch.
fn Rhythm.best_start(self, under_sensor: Mark?) -> Position {
  if @trust.lock is not :locked { return @beat.next }
  snap = min(max_snap(@pattern), max_snap(@requested else @pattern))
  if @doubt is some(doubt) and doubt.is_on_next_dash() {
    // An edge that's too late may still be a late dash with a worn front, so it's met partway.
    edge = doubt.beat.next
    if not @trust.is_sure or @beat.snaps_to(edge, snap, @pattern) { return edge }
    return edge.clamp(@beat.next, @beat.next + snap * 4 / 5)
  }

  if @drifted_edge(under_sensor, snap) is some(edge) { return edge }
  mark = under_sensor else return @beat.next

  // After a doubted mark, the dash only leaves the rhythm's own beat if this one bears that out.
  expected = @doubt?.beat else @beat
  is_expected = expected.snaps_to(mark.start, snap, @pattern)
  if not could_be_dash(mark, @pattern) {
    return if is_expected and @trusts_glimpse(mark) { mark.start } else { @beat.next }
  }

  if is_expected { return mark.start }
  if (mark.start - expected.next).abs() < (mark.start - @beat.next).abs() {
    expected.next
  } else {
    @beat.next
  }
}

// A mark only nudges a beat that's adrift, so the next dash goes on its edge, even if the sensor
// has finished with it or a patch is in doubt.
fn Rhythm.drifted_edge(self, under_sensor: Mark?, snap: Int) -> Position? {
  if @trust is not :adrift { return none }
  most = min(@leeway(), snap)
  if @doubt is none and @survey.latest() is some(mark) and (mark.start - @beat.next).abs() <= most {
    return mark.start
  }

  mark = try under_sensor
  if could_be_dash(mark, @pattern) and (mark.start - @beat.next).abs() <= most {
    mark.start
  } else {
    none
  }
}

// After two long gaps, the sensor has barely reached an old dash when the rhythm's own is due. So
// after a doubted mark that looked like a dash, any more than a misreading will do.
fn Rhythm.trusts_glimpse(self, mark: Mark) -> Bool {
  @doubt is some(doubt)
    and is_nearly_whole(doubt.mark, @pattern)
    and tolerance(@pattern) <= mark.length() <= @pattern.dash
}
