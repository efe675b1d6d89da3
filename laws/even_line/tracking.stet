// What the rhythm knows at each point of an even old line with one patch, and a lemma for each
// thing that a tick can do to it. A mark grows, or else it ends and is followed, may confirm a
// hidden dash, and is measured. Then a lock may be taken, and a dash planned. In all of these, the
// next dash to be planned belongs in slot `since`.
part of proved

// The farthest that the beat's next dash can be from its slot, rounded up. `is_on_line` keeps it
// within 43.9 mm for three dashes, a fourth adds 9, and the phase is counted from half a blur
// early.
const beat_slack = 60_000

// The loop's phase at slot 0, from the middle of the band in which the sensor sees an edge.
pub spec fn Scene.phase(self, rhythm: Rhythm, since: Int) -> Int {
  rhythm.beat.next - @start(since) - times(since, rhythm.beat.cycle_offset) + blur / 2
}

// Where the rhythm's own beat has a slot's dash.
pub spec fn Scene.expected(self, rhythm: Rhythm, since: Int, slot: Int) -> Int {
  @start(slot) + @phase(rhythm, since) + times(slot, rhythm.beat.cycle_offset) - blur / 2
}

pub spec fn Scene.is_tracked(
  self,
  rhythm: Rhythm,
  since: Int,
  current: Mark?,
  sensor: Int,
) -> Bool {
  due = @start(since)
  sight = @pattern.dash / 5
  rhythm.pattern == @pattern
    and rhythm.requested is none
    and 0 <= since <= 4
    and rhythm.unconfirmed <= since
    and rhythm.trust is not :adrift
    and (since <= 1 or sensor >= due - @cycle() - @gate() - beat_slack + sight)
    and rhythm.earliest
      <= max(due - @pattern.gap / 2 + @gate() / 2 + beat_slack, min(sensor - sight, due + 50_000))
    and match rhythm.trust.lock {
      :waiting => false
      :free => @is_free(rhythm, since)
      :locked => if @has_passed_patch {
        @is_locked_after_patch(rhythm, since, current, sensor)
      } else {
        @is_locked_before_patch(rhythm, since, current)
      }
    }
}

pub spec fn Scene.is_free(self, rhythm: Rhythm, since: Int) -> Bool {
  rhythm.beat.next == @start(since)
    and rhythm.doubt is none
    and rhythm.unconfirmed == 0
    and (since <= 1 or rhythm.earliest >= rhythm.beat.next - @pattern.gap / 2 - 1)
    and if not @has_passed_patch and rhythm.stray is some(mark) {
      @has_passed_dash
        and rhythm.trust.is_sure
        and is_seen_edge(mark.start, @start(0))
        and is_seen_edge(mark.end, @end(0))
    }
}

// The driver is sure. If the patch's own mark took the lock, it's still under the sensor, in doubt.
pub spec fn Scene.is_locked_before_patch(self, rhythm: Rhythm, since: Int, current: Mark?) -> Bool {
  @has_passed_dash
    and rhythm.trust.is_sure
    and rhythm.stray is none
    and is_calm(@phase(rhythm, since), rhythm.beat.cycle_offset)
    and (rhythm.unconfirmed >= since - 1 or rhythm.beat.cycle_offset == 0)
    and if rhythm.doubt is some(doubt) {
      rhythm.beat.cycle_offset == 0
        and rhythm.beat.next == @start(since)
        and since >= 1
        and 50_000 < (doubt.mark.start - @start(1)).abs() <= @gate() + blur
        and @is_raised_by(doubt, current, since - 1)
    }
}

// If the patch was the first of the two marks that took the lock, the driver isn't sure. The second
// is an old dash, which puts the phase right when it ends.
pub spec fn Scene.is_locked_after_patch(
  self,
  rhythm: Rhythm,
  since: Int,
  current: Mark?,
  sensor: Int,
) -> Bool {
  if is_on_line(@phase(rhythm, since), rhythm.beat.cycle_offset)
      and @has_only_old_doubt(rhythm, since, current, sensor) {
    if rhythm.trust.is_sure or (rhythm.beat.cycle_offset == 0 and rhythm.doubt is not none) {
      return true
    }
  }

  mark = current else return false
  slot = @slot_of(mark)
  off = (mark.start - @expected(rhythm, since, slot)).abs()
  not rhythm.trust.is_sure
    and rhythm.beat.cycle_offset == 0
    and rhythm.stray is none
    and slot > 0
    and slot <= since
    and 2 * (mark.end - mark.start) >= @pattern.dash
    and if rhythm.doubt is some(doubt) {
      off <= @gate() and @is_raised_by(doubt, current, since - slot)
    } else {
      off <= 50_000
    }
}

// Says whether the mark under the sensor raised this doubt by taking a lock, `age` dashes ago.
pub spec fn Scene.is_raised_by(self, doubt: Doubt, current: Mark?, age: Int) -> Bool {
  current is some(mark)
    and doubt.mark.start == mark.start
    and doubt.mark.end <= mark.end
    and doubt.mark.end <= mark.start + @pattern.dash + @gate()
    and doubt.beat.cycle_offset.abs() <= @gate() / 4
    and doubt.beat.next == mark.start + times(age, @cycle() + doubt.beat.cycle_offset)
}

// A doubt whose mark has ended can only move the dash beside the patch.
pub spec fn Scene.has_only_old_doubt(
  self,
  rhythm: Rhythm,
  since: Int,
  current: Mark?,
  sensor: Int,
) -> Bool {
  doubt = rhythm.doubt else return true
  doubt.mark.start < (current?.start else sensor)
    and (doubt.beat.next - rhythm.beat.next).abs() <= @gate() + blur + times(since, @gate() / 4)
    and (doubt.beat.cycle_offset - rhythm.beat.cycle_offset).abs() <= @gate() / 4
    and doubt.mark.end <= doubt.beat.next + @pattern.dash + @gate()
    and if doubt.beat.next < doubt.mark.end {
      if rhythm.trust.is_sure {
        is_beside(@patch, @start(since), @pattern)
      } else {
        is_seen_edge(doubt.beat.next, @start(since))
      }
    }
}

// A dash is placed before the sensor has gone far past it, so the next old one can't move it.
pub spec fn Scene.is_timely(self, since: Int, sensor: Int) -> Bool {
  sensor <= @end(since) + @gate() + @hole() + beat_slack
}

pub spec fn Scene.would_lock(self, rhythm: Rhythm, current: Mark?) -> Bool {
  rhythm.trust.lock is :free
    and not @has_passed_patch
    and rhythm.stray is some(stray)
    and current is some(mark)
    and (mark.start - stray.start - @cycle()).abs() <= @gate()
    and (mark.start - @start(1)).abs() <= @gate()
    and @pattern.dash <= 2 * (mark.end - mark.start)
    and mark.end - mark.start <= @pattern.dash + @gate()
}

pub proof fn growth_keeps_track(
  scene: Scene,
  rhythm: Rhythm,
  since: Int,
  before: Mark?,
  after: Mark?,
  from: Int,
  to: Int,
) {
  require is_ordinary(scene.pattern), from < to <= from + blur, before is none or after is not none
  require scene.allows(before, from),
    scene.allows(after, to),
    scene.allows_growth(before, from, after, to)
  require scene.is_tracked(rhythm, since, before, from), not scene.would_lock(rhythm, before)

  claim scene.is_tracked(rhythm, since, after, to)
  claim scene.is_in_time_to_lock(rhythm, since, after, to)
}

// A mark takes a lock as soon as it can, which is before the guns are halfway along it.
pub spec fn Scene.is_in_time_to_lock(
  self,
  rhythm: Rhythm,
  since: Int,
  current: Mark?,
  sensor: Int,
) -> Bool {
  if @would_lock(rhythm, current) and current is some(mark) {
    mark.end == sensor and (since != 1 or rhythm.earliest <= mark.start + @pattern.dash / 2)
  } else {
    true
  }
}

// A mark that ends is either an old dash or the one with the patch in it.
pub proof fn mark_keeps_track(
  scene: Scene,
  before: Rhythm,
  after: Rhythm,
  since: Int,
  mark: Mark,
  from: Int,
  to: Int,
) {
  require is_ordinary(scene.pattern), from < to <= from + blur, scene.allows(mark, from)
  require scene.is_old_dash(mark, to) or not scene.has_passed_patch
  require scene.is_tracked(before, since, mark, from), scene.is_timely(since, from)
  require before.after_follow(mark) returns _, after == before.after_follow(mark)

  spec slot = scene.slot_of(mark)

  claim if scene.is_old_dash(mark, to) {
    slot <= since <= slot + 1 and scene.past_dash(slot).is_tracked(after, since - slot, none, to)
  } else {
    scene.past_patch().is_tracked(after, since, none, to)
      and (after.trust.is_sure or after.trust.lock is :free)
  }

  if scene.is_old_dash(mark, to) {
    old_dash_keeps_track(scene, before, after, since, mark, from, to)
  } else {
    patch_keeps_track(scene, before, after, since, mark, from, to)
  }
}

pub proof fn old_dash_keeps_track(
  scene: Scene,
  before: Rhythm,
  after: Rhythm,
  since: Int,
  mark: Mark,
  from: Int,
  to: Int,
) {
  spec slot = scene.slot_of(mark)

  require is_ordinary(scene.pattern), from < to <= from + blur, scene.is_old_dash(mark, to)
  require scene.allows(mark, from),
    scene.is_tracked(before, since, mark, from),
    scene.is_timely(since, from)
  require before.after_follow(mark) returns _, after == before.after_follow(mark)

  claim slot <= since <= slot + 1
  claim scene.past_dash(slot).is_tracked(after, since - slot, none, to)

  spec period = scene.cycle() + before.beat.cycle_offset
  spec error = if before.trust is :measured and before.doubt?.mark.start != mark.start {
    centered(mark.start - before.beat.next, period)
  } else {
    error_of(mark, scene.pattern, before.beat.next, period)
  }

  spec pull = after.beat.next - before.beat.next
  prove slot <= since <= slot + 1
  if since == slot {
    error_from(mark, scene.pattern, before.beat.next, period, 0)
    centered_is_nearest(mark.start - before.beat.next, period, 0)
  } else {
    error_from(mark, scene.pattern, before.beat.next, period, 1)
    centered_is_nearest(mark.start - before.beat.next, period, 1)
  }

  spec phase = scene.phase(before, since)
  spec off = phase + times(slot, before.beat.cycle_offset)
  if before.trust.lock is :locked {
    prove (off + error).abs() <= blur / 2 + 2
    if before.doubt?.mark.start == mark.start {
      prove pull == error and after.beat.cycle_offset == 0 and after.doubt == before.doubt
    } else {
      prove error.abs() <= 50_000
      spec length = min(mark.end - mark.start, scene.pattern.dash)
      spec weighted = error * length / scene.pattern.dash
      weight_is_nearly_whole(error, length, scene.pattern.dash)
      prove pull == if before.trust.is_sure { weighted.clamp(-25_000, 25_000) } else { weighted }
      prove after.trust.is_sure
        and after.doubt is none
        and after.stray is none
        and after.unconfirmed == 0
      prove after.beat.cycle_offset == before.beat.cycle_offset + pull / (8 + before.unconfirmed)
      old_dash_keeps_loop(
        phase, before.beat.cycle_offset, slot, since, before.unconfirmed, error, pull,
      )
    }
  }
}

pub proof fn patch_keeps_track(
  scene: Scene,
  before: Rhythm,
  after: Rhythm,
  since: Int,
  mark: Mark,
  from: Int,
  to: Int,
) {
  require is_ordinary(scene.pattern), from < to <= from + blur, not scene.has_passed_patch
  require scene.allows(mark, from),
    scene.is_tracked(before, since, mark, from),
    scene.is_timely(since, from)
  require before.after_follow(mark) returns _, after == before.after_follow(mark)

  claim scene.past_patch().is_tracked(after, since, none, to)
  claim after.trust.is_sure or after.trust.lock is :free

  if before.trust.lock is :locked {
    spec period = scene.cycle() + before.beat.cycle_offset
    spec error = error_of(mark, scene.pattern, before.beat.next, period)
    spec center = mark.start + (mark.end - mark.start - scene.pattern.dash) / 2 + period / 2
    spec slot = Int(center >= scene.expected(before, since, 1))
      + Int(center >= scene.expected(before, since, 2))
      + Int(center >= scene.expected(before, since, 3))
    spec at_start = mark.start - scene.expected(before, since, slot)
    spec pull = after.beat.next - before.beat.next
    error_from(mark, scene.pattern, before.beat.next, period, since - slot)
    centered_is_nearest(mark.start - before.beat.next, period, since - slot)
    prove at_start == mark.start - before.beat.next + (since - slot) * period
    prove error == shift_for(at_start, at_start + mark.end - mark.start - scene.pattern.dash)
    prove pull.abs() <= 25_000
    prove after.beat.cycle_offset == before.beat.cycle_offset + pull / (8 + before.unconfirmed)
    if pull != 0 {
      patch_keeps_loop(
        scene.phase(before, since),
        before.beat.cycle_offset,
        since,
        before.unconfirmed,
        pull,
      )
    }

    prove is_on_line(scene.phase(after, since), after.beat.cycle_offset)
    prove after.trust.is_sure
    prove if after.doubt is some(doubt) {
      doubt.mark.start == mark.start
        and (before.doubt == doubt
          or (doubt.mark == mark
            and after.beat.next == before.beat.next
            and doubt.beat.cycle_offset == after.beat.cycle_offset
            and doubt.beat.next == before.beat.next + error
            and error.abs() <= scene.gate()))
    }

    if after.doubt is some(doubt) and before.doubt != doubt {
      prove error.abs() > 50_000 and slot <= since
      prove scene.slot_of(mark) == 0
      prove (doubt.beat.next - mark.start - (since - slot) * period).abs() <= scene.pattern.dash
      prove mark.end <= doubt.beat.next + scene.pattern.dash + scene.gate()
      prove slot == since or mark.end <= doubt.beat.next
    }

    prove scene.has_only_old_doubt(after, since, none, to)
  }
}

// Only the count of missing dashes can change, and just after an old dash or the patch, it may
// be 0.
pub proof fn confirming_keeps_track(
  scene: Scene,
  before: Rhythm,
  after: Rhythm,
  since: Int,
  mark: Mark,
  sensor: Int,
) {
  require scene.is_tracked(before, since, none, sensor), since <= 1 or scene.has_passed_patch
  require before.after_confirm_hidden_dash(mark) returns _,
    after == before.after_confirm_hidden_dash(mark)

  claim scene.is_tracked(after, since, none, sensor)
}

// A survey finds the pattern's own cycle, so it leaves a sure loop alone. Any other, it puts on
// the old dash that has just ended.
pub proof fn measuring_keeps_track(
  scene: Scene,
  before: Rhythm,
  after: Rhythm,
  since: Int,
  mark: Mark,
  sensor: Int,
) {
  require is_ordinary(scene.pattern), scene.is_tracked(before, since, none, sensor)
  require before.after_measure(mark) returns _, after == before.after_measure(mark)
  require has_only_exact_rows(after.survey, scene.pattern)
  require (since <= 1 and is_seen_edge(mark.start, scene.start(0)))
    or (scene.has_passed_patch and (before.trust.is_sure or before.trust.lock is :free))

  claim scene.is_tracked(after, since, none, sensor)

  if before.trust is :locked_unsure and after.trust.is_sure {
    spec period = scene.cycle() + after.beat.cycle_offset
    prove after.beat.cycle_offset.abs() <= 6000
    if since == 0 {
      centered_is_nearest(mark.start - before.beat.next, period, 0)
    } else {
      centered_is_nearest(mark.start - before.beat.next, period, 1)
    }

    prove before.beat.next + centered(mark.start - before.beat.next, period)
      == mark.start + times(since, period)
    prove after.beat.next == mark.start + times(since, period)
  }
}

pub proof fn locking_keeps_track(
  scene: Scene,
  before: Rhythm,
  after: Rhythm,
  since: Int,
  current: Mark?,
  sensor: Int,
) {
  require is_ordinary(scene.pattern), scene.allows(current, sensor)
  require scene.is_tracked(before, since, current, sensor), scene.is_timely(since, sensor - blur)
  require scene.is_in_time_to_lock(before, since, current, sensor)
  require before.after_try_lock(current) returns _, after == before.after_try_lock(current)

  claim scene.is_tracked(after, since, current, sensor) and not scene.would_lock(after, current)

  if current is some(mark) {
    spec slot = if scene.has_passed_patch { scene.slot_of(mark) } else { 1 }
    spec period = scene.cycle() + before.beat.cycle_offset
    if scene.has_passed_patch or scene.would_lock(before, current) {
      prove 1 <= slot <= since <= slot + 1
      if since == slot {
        error_from(mark, scene.pattern, before.beat.next, period, 0)
        centered_is_nearest(mark.start - before.beat.next, scene.cycle(), 0)
      } else {
        error_from(mark, scene.pattern, before.beat.next, period, 1)
        centered_is_nearest(mark.start - before.beat.next, scene.cycle(), 1)
      }
    }

    if before.trust.lock is :locked {
      prove after == before
    } else if before.stray is some(stray) and scene.would_lock(before, current) {
      if since == 1 {
        centered_is_nearest(stray.end - scene.pattern.dash - before.beat.next, scene.cycle(), 1)
        error_from(stray, scene.pattern, before.beat.next, period, 1)
      } else {
        centered_is_nearest(stray.end - scene.pattern.dash - before.beat.next, scene.cycle(), 2)
        error_from(stray, scene.pattern, before.beat.next, period, 2)
      }

      prove after.trust.is_sure
    }

    if before.trust.lock is :free and after.trust.lock is :locked {
      prove scene.has_passed_patch or scene.would_lock(before, current)
      lock_lands_on_slot(before, after, mark, scene.start(slot), since - slot)
    }
  }
}

// A lock's next dash is the one at its mark, which belongs at `start`, or the one after if that has
// been placed.
proof fn lock_lands_on_slot(before: Rhythm, after: Rhythm, mark: Mark, start: Int, placed: Int) {
  spec cycle = before.pattern.dash + before.pattern.gap
  spec gate = min(before.pattern.dash / 2, before.pattern.gap / 4)
  spec too_late_by = before.earliest - mark.start - before.pattern.dash / 2

  require is_ordinary(before.pattern), before.trust.lock is :free, after.trust.lock is :locked
  require before.after_try_lock(mark) returns _, after == before.after_try_lock(mark)
  require (mark.start - start).abs() <= gate + blur,
    before.beat.next == start + times(placed, cycle)
  require (placed == 0 and too_late_by <= 0)
    or (placed == 1 and 0 < too_late_by <= cycle - gate / 4)

  spec off = (mark.start - after.beat.next + times(placed, cycle)).abs()

  claim if after.trust.is_sure { after.beat.next == before.beat.next } else { off <= gate }
  claim if after.doubt is some(doubt) {
    if doubt.mark == mark {
      off > 50_000
        and doubt.beat.cycle_offset.abs() <= gate / 4
        and doubt.beat.next == mark.start + times(placed, cycle + doubt.beat.cycle_offset)
    } else {
      // The doubt is the earlier mark's, and that was out of place.
      after.trust.is_sure
        and before.stray == doubt.mark
        and error_of(doubt.mark, before.pattern, before.beat.next, cycle).abs() > 50_000
        and doubt.beat.cycle_offset == 0
        and (doubt.beat.next - after.beat.next).abs() <= gate
        and doubt.mark.end <= mark.start - before.pattern.gap + gate + 50_000
    }
  } else {
    off <= 50_000
  }

  stray = before.stray else return
  spec cycle_offset = ((mark.start - stray.start - cycle) / 2).clamp(-gate / 4, gate / 4)
  spec skipped = max(too_late_by, 0).ceil_div(cycle + cycle_offset)
  spec cycles = (mark.start - before.beat.next + cycle / 2).floor_div(cycle)
  if placed == 0 { prove skipped == 0 and cycles == 0 } else { prove skipped == 1 and cycles == -1 }
}

pub proof fn planning_keeps_track(
  scene: Scene,
  before: Rhythm,
  after: Placing,
  since: Int,
  current: Mark?,
  sensor: Position,
  reach: Position,
) {
  require is_ordinary(scene.pattern),
    scene.allows(current, sensor),
    reach <= sensor - scene.pattern.dash / 5
  require scene.is_tracked(before, since, current, sensor), scene.is_timely(since, sensor - blur)
  require not scene.would_lock(before, current)
  require before.after_plan_dash(reach, sensor, current) returns _,
    after == before.after_plan_dash(reach, sensor, current)

  spec placed = since + Int(after.dash is not none)

  claim if after.dash is some(dash) {
    is_in_place(dash, scene.start(since), scene.pattern, scene.patch)
  }

  claim scene.is_tracked(after.rhythm, placed, current, sensor)
  claim scene.is_timely(placed, sensor) and not scene.would_lock(after.rhythm, current)
}
