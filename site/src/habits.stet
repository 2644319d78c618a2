// How a listener goes wrong. Octave mix-ups are counted by themselves and left out of the lean,
// where a few of them would swamp all the rest.
import ./ladder { Answer }

pub data MixUps { high: Size, low: Size, guesses: Size }

pub fn mix_ups(answers: [Answer]) -> MixUps {
  claim result.high == answers.count(it => it.verdict() == :octave_high)
  claim result.low == answers.count(it => it.verdict() == :octave_low)

  MixUps {
    high: answers.count(it => it.verdict() == :octave_high),
    low: answers.count(it => it.verdict() == :octave_low),
    guesses: answers.count(it => it.guess is not none),
  }
}

pub const guesses_to_tell = 10

pub type Leaning = too_soon | even | high | low

// `typical` is the median error, in semitones.
pub data Lean { high: Size, low: Size, exact: Size, typical: F64 }

pub fn lean(answers: [Answer]) -> Lean {
  errors = answers.filter_map(error_for_lean).sorted()
  middle = if errors.is_empty() {
    0
  } else {
    errors[(errors.size - 1) / 2] + errors[errors.size / 2]
  }

  Lean {
    high: errors.count(error => error > 0),
    low: errors.count(error => error < 0),
    exact: errors.count(error => error == 0),
    typical: F64(middle) / 2.0,
  }
}

fn error_for_lean(answer: Answer) -> Int? {
  claim if answer.guess is some(at) and not (10 <= (at - answer.truth).abs() <= 14) {
    result == at - answer.truth
  } else {
    result is none
  }

  if answer.verdict().is_mix_up() { none } else { answer.error() }
}

pub fn Lean.guesses(self) -> Int { @high + @low + @exact }

// This is a sign test. A lean is only reported once the gap between high and low guesses is twice
// the spread that tossing a coin would give.
pub fn Lean.leaning(self) -> Leaning {
  claim if result == :high { @high > @low }
  claim if result == :low { @low > @high }

  // A plain habit isn't kept from the listener.
  claim (result == :too_soon) == (@high + @low + @exact < 10)
  claim if @high >= 20 and @high >= 3 * @low { result == :high }
  claim if @low >= 20 and @low >= 3 * @high { result == :low }

  if @guesses() < guesses_to_tell { return :too_soon }
  gap: Int = Int(@high) - @low
  if gap * gap <= 4 * (@high + @low) { return :even }
  if gap > 0 { :high } else { :low }
}

// The histogram reaches this far to each side, and its end bars hold all that's beyond.
pub const widest_error = 18

// How many of the guesses that count toward the lean had each error, from the lowest up.
pub fn histogram(answers: [Answer]) -> List<Int> {
  var counts = List.filled(2 * widest_error + 1, 0)
  for error in answers.filter_map(error_for_lean) {
    counts[error.clamp(-widest_error, widest_error) + widest_error] += 1
  }

  counts
}

pub fn error_label(semitones: F64) -> Text {
  "{if semitones > 0.0 { "+" } else { "" }}{semitones.to_fixed(1)}"
}
