// Why a survey of an even old line with one patch can only find the pattern's own cycle.
part of proved

// Says whether a mark is one of the line's dashes, as the sensor sees them.
spec fn OldLine.is_dash(self, mark: Mark) -> Bool {
  (mark.start - @first + blur).floor_mod(@pattern.dash + @pattern.gap) < blur
    and (mark.end - mark.start - @pattern.dash).abs() <= blur
}

spec fn OldLine.count_patches(self, survey: Survey) -> Int {
  @patches_in(survey.marks[0])
    + @patches_in(survey.marks[1])
    + @patches_in(survey.marks[2])
    + @patches_in(survey.marks[3])
    + @patches_in(survey.marks[4])
}

spec fn OldLine.patches_in(self, entry: Mark?) -> Int {
  Int(entry is some(mark) and not @is_dash(mark))
}

// At most one of the survey's marks has the patch in it, so one of a row's two pairs is exact.
proof fn survey_keeps_line(
  line: OldLine,
  progress: Progress,
  before: Rhythm,
  after: Rhythm,
  mark: Mark,
  sensor: Int,
) {
  spec is_old_dash = line.scene(progress).is_old_dash(mark, sensor)

  require is_ordinary(line.pattern), before.pattern == line.pattern
  require line.count_patches(before.survey) <= Int(progress.has_passed_patch)
  require is_old_dash or not progress.has_passed_patch
  require before.after_measure(mark) returns _, after == before.after_measure(mark)

  claim line.count_patches(after.survey) <= Int(progress.has_passed_patch or not is_old_dash)
  claim has_only_exact_rows(after.survey, line.pattern)

  spec cycle = line.pattern.dash + line.pattern.gap
  if is_old_dash {
    spec number = progress.last_dash + line.scene(progress).slot_of(mark)
    prove is_seen_edge(mark.start, line.first + number * cycle)
    prove line.is_dash(mark)
  }

  prove every left_out in 0..5 {
    if after.survey.without(left_out) is some(row) {
      are_on_cycle(row.first, row.third, line.pattern)
        or are_on_cycle(row.second, row.last, line.pattern)
    }
  } by {
    if after.survey.without(left_out) is some(row) {
      dashes_are_exact(line, row.first, row.third)

      // Whichever pair has the patch in it, the other doesn't.
      dashes_are_exact(line, row.second, row.last)
    }
  }
}

proof fn dashes_are_exact(line: OldLine, one: Mark, other: Mark) {
  require is_ordinary(line.pattern)

  claim if line.is_dash(one) and line.is_dash(other) { are_on_cycle(one, other, line.pattern) }

  spec cycle = line.pattern.dash + line.pattern.gap
  spec cycles_to_one = (one.start - line.first + blur).floor_div(cycle)
  spec cycles_to_other = (other.start - line.first + blur).floor_div(cycle)
  centered_is_nearest(other.start - one.start, cycle, cycles_to_one - cycles_to_other)
}
