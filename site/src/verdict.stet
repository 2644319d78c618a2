// How a guess is marked.
import ./pitch { Pitch, octave }

// A guess counts if it's within a third of an octave, which is four semitones.
pub const hit_margin = 4

// An octave mix-up gets less room, or most near misses would be taken for one.
pub const octave_margin = 2

pub type Verdict = hit | octave_high | octave_low | too_high | too_low | not_heard

// The guess is none if the listener said that they couldn't hear the fault.
pub fn judge(truth: Pitch, guess: Pitch?) -> Verdict {
  claim (result == :not_heard) == (guess is none)
  claim if guess is some(at) {
    (result == :hit) == (truth - 4 <= at <= truth + 4)
      and (result == :octave_high) == (truth + 10 <= at <= truth + 14)
      and (result == :octave_low) == (truth - 14 <= at <= truth - 10)
  }

  // Nobody is told that they were high when they were low, or the other way round.
  claim if guess is some(at) {
    (if result is :too_high | :octave_high { at > truth })
      and (if result is :too_low | :octave_low { at < truth })
  }

  error = (guess else return :not_heard) - truth
  if error.abs() <= hit_margin { return :hit }
  if (error - octave).abs() <= octave_margin { return :octave_high }
  if (error + octave).abs() <= octave_margin { return :octave_low }
  if error > 0 { :too_high } else { :too_low }
}

pub fn Verdict.is_mix_up(self) -> Bool { self is :octave_high | :octave_low }
