// A ladder follows one kind of fault in one band. It holds the strength that's due next, and the
// answers that led there.
import json { Json }
import ./fault { Strength, faintest, strongest }
import ./pitch { Pitch }
import ./verdict { Verdict, judge }

// This is one rung from the top, so that even a first miss brings some help.
pub const first_strength = 14

// Older answers are dropped, so that the chart shows how someone hears now.
pub const answers_kept = 50

pub data Answer is Json { truth: Pitch, strength: Strength, guess: Pitch? }

pub fn Answer.verdict(self) -> Verdict { judge(@truth, @guess) }

pub fn Answer.is_hit(self) -> Bool {
  claim result == (@guess is some(at) and @truth - 4 <= at <= @truth + 4)

  @verdict() == :hit
}

// How many semitones too high the guess was.
pub fn Answer.error(self) -> Int? { (try @guess) - @truth }

// How an answer moved its ladder.
pub data Shift is Json { from: Strength, to: Strength }

pub type Ladder {
  pub readonly strength: Strength = first_strength,
  pub readonly answers: List<Answer> = [],
}
  claim @answers.size <= answers_kept

pub Ladder is Json

pub fn Ladder.new() -> Ladder { Ladder {} }

// The rule for the ladder, in README.md's own figures.
pub spec fn strength_after(ladder: Ladder, answer: Answer) -> Int {
  if not answer.is_hit() { return min(ladder.strength + 2, 15) }
  has_missed = any earlier in ladder.answers { not earlier.is_hit() }
  max(ladder.strength - (if has_missed { 1 } else { 2 }), 0)
}

// One rung down for a hit and two up for a miss settles where two answers in three are right.
// Until the first miss a hit goes down two, to get through the easy rungs quickly.
pub fn Ladder.record(edit self, answer: Answer) -> ignorable Shift {
  claim @strength == strength_after(old self, answer)
  claim result == Shift { from: old @strength, to: @strength }

  // Whatever the rule's figures are, a hit makes it harder and a miss easier, short of the ends.
  claim if answer.is_hit() {
    @strength < old @strength or @strength == old @strength == faintest
  } else {
    @strength > old @strength or @strength == old @strength == strongest
  }

  // No answer makes the next fault jump out at the listener.
  claim (@strength - old @strength).abs() <= 2
  claim @answers.last() == answer

  // Only the oldest answer is ever dropped, and only to stay at 50.
  spec earlier = old @answers
  claim @answers == earlier[(if earlier.size < 50 { 0 } else { 1 })..] + [answer]

  from = @strength
  step = if not answer.is_hit() { 2 } else if @answers.all(it => it.is_hit()) { -2 } else { -1 }
  @strength = (@strength + step).clamp(faintest, strongest)
  if @answers.size >= answers_kept { _ = @answers.remove(0) }
  @answers.push(answer)
  Shift { from, to: @strength }
}
