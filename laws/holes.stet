// How readings are joined into marks, across a hole of any width.
part of proved

// The road that the sensor crossed in one tick.
pub data Step { from: Int, to: Int, is_bright: Bool } where from <= to

// Finds the marks on a road that has two bright runs with a hole between them, and anything at all
// before and after. The steps may be of any size, and the last mark may be unfinished.
pub fn cross_hole(pattern: Pattern, steps: [Step], before: Mark, after: Mark) -> List<Mark> {
  proved require before.end < after.start and crosses(steps, before.start, after.end)
  proved require every step in steps {
    if step.to <= before.start or step.from >= after.end {
      true
    } else {
      sees_only(step, before, after)
    }
  }

  spec widest = min(pattern.dash / 3, pattern.gap / 2)
  spec hole = after.start - before.end

  // A wide hole always parts two marks, so no gap is ever taken for part of a dash.
  claim if hole >= widest {
    not result.any(mark => mark.start <= before.end and mark.end >= after.start)
  }

  // A narrower one never does, unless a run beside it is a mere speck.
  claim if hole < widest and 3 * min(before.end - before.start, after.end - after.start) >= widest {
    result.any(mark => mark.start <= before.start and mark.end >= after.end)
  }

  var finder = MarkFinder(), found = List<Mark>()
  spec var at = steps[0].from
  for i, step in steps {
    invariant at == if i == 0 { steps[0].from } else { steps[i - 1].to }
    invariant finder.credit <= widest and (finder.current?.end else at) <= at
    invariant if hole >= widest {
      (every mark in found { mark.start > before.end or mark.end < after.start })
        and if finder.current is some(mark) and mark.start <= before.end and at > before.end {
          at < after.start and finder.credit <= widest - (at - before.end)
        }
    }

    invariant if hole < widest
        and 3 * min(before.end - before.start, after.end - after.start) >= widest
        and at > before.start {
      (at >= after.end and found.any(mark => mark.start <= before.start and mark.end >= after.end))
        or (finder.current is some(mark)
          and mark.start <= before.start
          and if at <= before.end {
            finder.credit >= min(3 * (at - before.start), widest)
          } else if at <= after.start {
            finder.credit >= widest - (at - before.end)
          } else if at < after.end {
            finder.credit >= min(3 * (at - after.start), widest)
          } else {
            mark.end >= after.end
          })
    }

    if finder.scan(step.from, step.to, step.is_bright, pattern) is some(mark) { found.push(mark) }
    spec at = step.to
  }

  if finder.current is some(mark) { found.push(mark) }
  found
}

// Finds the marks on a road that has nothing but those two runs.
pub fn cross_two_runs(pattern: Pattern, steps: [Step], before: Mark, after: Mark) -> List<Mark> {
  spec widest = min(pattern.dash / 3, pattern.gap / 2)
  spec hole = after.start - before.end

  proved require hole > 0 and crosses(steps, before.start, after.end + widest + 1)
  proved require every step in steps { sees_only(step, before, after) }

  // Every edge is exact. A speck in front of a run is a mark of its own, and one behind is dropped.
  claim result
    == if hole >= min(widest, 3 * (before.end - before.start)) {
      [before, after]
    } else if hole <= 3 * (after.end - after.start) {
      [Mark { start: before.start, end: after.end }]
    } else {
      [before]
    }

  var finder = MarkFinder(), found = List<Mark>()
  spec earned = min(widest, 3 * (before.end - before.start))
  spec var at = steps[0].from
  for i, step in steps {
    invariant at == if i == 0 { steps[0].from } else { steps[i - 1].to }
    invariant if at <= before.start {
      found.size == 0 and finder.current is none
    } else if at <= before.end {
      found.size == 0
        and finder.current is some(mark)
        and mark.start == before.start
        and mark.end == at
        and finder.credit == finder.peak_credit == min(widest, 3 * (at - before.start))
    } else if at <= after.start {
      if at - before.end < earned {
        found.size == 0
          and finder.current == before
          and finder.peak_credit == earned
          and finder.credit == earned - (at - before.end)
      } else {
        found == [before] and finder.current is none
      }
    } else if finder.current is some(mark) {
      found == (if hole >= earned { [before] } else { [] })
        and mark.start == (if hole >= earned { after.start } else { before.start })
        and mark.end
          == (if hole >= earned or hole <= 3 * (min(at, after.end) - after.start) {
            min(at, after.end)
          } else {
            before.end
          })
        and if at <= after.end {
          finder.credit == min(widest, max(earned - hole, 0) + 3 * (at - after.start))
            and finder.peak_credit == if mark.end == at { finder.credit } else { earned }
        } else {
          0 < finder.credit <= widest - (at - after.end)
        }
    } else {
      at > after.end
        and found
          == if hole >= earned {
            [before, after]
          } else if hole <= 3 * (after.end - after.start) {
            [Mark { start: before.start, end: after.end }]
          } else {
            [before]
          }
    }

    if finder.scan(step.from, step.to, step.is_bright, pattern) is some(mark) { found.push(mark) }
    spec at = step.to
  }

  found
}

// Says whether the steps follow on from each other, and cover at least this much of the road.
spec fn crosses(steps: [Step], from: Int, to: Int) -> Bool {
  steps.size > 0
    and steps[0].from <= from
    and steps[steps.size - 1].to >= to
    and every i in 1..steps.size { steps[i].from == steps[i - 1].to }
}

// Says whether a step is bright and within one of these runs, or dark and outside both.
spec fn sees_only(step: Step, a: Mark, b: Mark) -> Bool {
  if step.is_bright {
    (a.start <= step.from and step.to <= a.end) or (b.start <= step.from and step.to <= b.end)
  } else {
    step.to <= a.start or (a.end <= step.from and step.to <= b.start) or b.end <= step.from
  }
}
