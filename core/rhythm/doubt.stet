// One mark can't show whether it's an uneven old dash or a patch. So where it would move an even
// line, or set a new lock, that move is kept aside as a doubt until another mark bears it out.
part of rhythm

// A mark that may be a patch, and the beat to take up if it proves to be an old dash.
pub data Doubt { mark: Mark, beat: Beat, age: ProofOnly<Age> = proof_only(Age { dashes: 0 }) }

// How many dashes have been placed or skipped since a doubt was raised. Only proofs keep it.
pub spec data Age { dashes: Int }

// Says whether the dash that the doubted mark belongs to has yet to be placed.
fn Doubt.is_on_next_dash(self) -> Bool { @beat.next < @mark.end }

// Says whether the mark under the sensor is the doubted beat's next dash. After two long gaps, the
// sensor has barely reached that when the rhythm's own is due. So if the doubted mark looked like a
// dash, any more than a misreading will do.
fn Doubt.is_borne_out_by(self, mark: Mark, snap: Int, pattern: Pattern) -> Bool {
  shortest = if is_nearly_whole(@mark, pattern) { tolerance(pattern) } else { pattern.dash / 5 }
  shortest <= mark.length() <= pattern.dash + gate(pattern)
    and @beat.snaps_to(mark.start, snap, pattern)
}

fn Doubt.step(edit self, pattern: Pattern) {
  @beat.step(pattern)
  @age = proof_only(Age { dashes: @age.dashes + 1 })
}

// Returns the beat that a mark bears out, which is either the rhythm's own or the doubted one.
fn Rhythm.beat_for(self, mark: Mark) -> Beat {
  doubted = @doubt?.beat else return @beat
  if @is_within_leeway(mark) { return @beat }

  // After two odd marks, the second is only believed over the first if it's a whole dash.
  if @trust.is_sure and not is_whole(mark, @pattern) { return doubted }
  is_nearer = doubted.phase_error(mark, @pattern).abs() < @beat.phase_error(mark, @pattern).abs()
  if is_nearer { doubted } else { @beat }
}
