// One round. It's dealt with a hidden fault, opens when its B has sounded, and takes one answer.
import ./dice { Dice }
import ./fault { Fault, Strength, strongest }
import ./ladder { Answer }
import ./pitch { Pitch }
import ./profile { Profile, Strengths }
import ./scene { Scene, Volume }

// The listener switches between these. The last is the same fault, moved to where they pointed.
pub table Side | letter: Str | label: Str {
  healthy      | "A"         | "Healthy"
  faulty       | "B"         | "Faulty"
  guessed      | "C"         | "Your guess"
}

pub type Round {
  pub readonly dice: Dice,
  pub readonly fault: Fault,

  // Every band's strength when the round was dealt.
  pub readonly strengths: Strengths,

  // Whether B has come out of the speaker, which takes more than choosing it.
  pub readonly has_sounded: Bool = false,
  pub readonly answer: Answer? = none,
}
  // The fault is in the band that the answer will be put down to.
  claim @dice.band.covers(@fault.pitch) and @fault.kind == @dice.kind
  claim @fault.strength == @strengths.at(@dice.kind, @dice.band)
  claim @has_sounded or @answer is none

  // Nothing changes a round's dice or its fault, or takes back its answer.
  claim every method {
    @dice == old @dice and @fault == old @fault and (old @answer is none or @answer == old @answer)
  }

pub fn Round.new(profile: Profile, dice: Dice) -> Round {
  claim result.dice == dice and result.answer is none and not result.has_sounded
  claim result.fault.pitch == dice.band.center - 6 + dice.offset
  claim result.fault.strength == profile.ladder(dice.kind, dice.band).strength
  claim result.strengths == profile.strengths()

  strength = profile.ladder(dice.kind, dice.band).strength
  fault = Fault { kind: dice.kind, pitch: dice.band.pitch_at(dice.offset), strength }
  Round { dice, fault, strengths: profile.strengths() }
}

pub fn Round.note_sounded(edit self) { @has_sounded = true }

pub fn Round.can_answer(self) -> Bool { @has_sounded and @answer is none }

// Returns the answer to record. That's none if there's been one already, or if B hasn't
// sounded, since such an answer would say nothing about the listener's hearing.
pub fn Round.settle(edit self, guess: Pitch?) -> Answer? {
  claim (result is not none) == (old @has_sounded and old @answer is none)
  claim if result is some(given) {
    @answer == given and given == Answer { truth: @fault.pitch, strength: @fault.strength, guess }
  } else {
    identical(self, old self)
  }

  if not @can_answer() { return none }
  @answer = Answer { truth: @fault.pitch, strength: @fault.strength, guess }
  @answer
}

// Once the round is answered, a fault can be exaggerated, to learn what it was that was missed.
pub fn Round.strength(self, is_exaggerated: Bool) -> Strength {
  if is_exaggerated and @answer is not none { strongest } else { @fault.strength }
}

pub fn Round.scene(self, side: Side, is_exaggerated: Bool, volume: Volume) -> Scene {
  // The level is set by the dice and the listener, and owes nothing to the fault.
  claim result.volume == volume and result.machine == @dice.machine
  claim result.wobble == if side == :healthy { @dice.healthy_wobble } else { @dice.faulty_wobble }
  claim if side == :healthy { result.fault is none }
  claim if side == :faulty and @answer is none { result.fault == @fault }

  strength = @strength(is_exaggerated)
  fault = match side {
    :healthy => none
    :faulty => some(Fault { ..@fault, strength })
    :guessed => @guess().map(pitch => Fault { kind: @fault.kind, pitch, strength })
  }

  wobble = if side == :healthy { @dice.healthy_wobble } else { @dice.faulty_wobble }
  Scene { machine: @dice.machine, fault, wobble, volume }
}

pub fn Round.guess(self) -> Pitch? { (try @answer).guess }

// The fault that may be drawn, which is the real one unless the guess is playing.
pub fn Round.revealed(self, side: Side?, is_exaggerated: Bool) -> Fault? {
  claim if @answer is none { result is none }

  if @answer is none { return none }
  @scene(if side == :guessed { :guessed } else { :faulty }, is_exaggerated, 0).fault
}
