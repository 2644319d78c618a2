// Works out how faint a fault can be named in a band, from where its difficulty turned around.
import json { Json }
import math
import ./fault { Strength, faintest, lift_db, strongest }
import ./ladder { Answer }

const turns_to_estimate = 2
const turns_to_settle = 6

// Three misses move the ladder this many rungs, and a steady listener seldom moves it further.
const widest_swing = 6

// Each figure is a lift in decibels. While it's `searching`, that's the faintest recent hit.
pub type Sensitivity =
  | untested
  | no_hits
  | no_recent_hits
  | searching(F64)
  | rough(F64)
  | settled(F64)
  | out_of_reach

pub Sensitivity is Json

pub fn estimate(answers: [Answer]) -> Sensitivity {
  claim (result is :untested) == answers.is_empty()

  // Nobody is credited with hearing a fault that they've never named.
  claim if result.lift() is not none { answers.any(answer => answer.is_hit()) }

  if answers.is_empty() { return :untested }
  if is_stuck_at_top(answers) { return :out_of_reach }
  if not answers.any(it => it.is_hit()) { return :no_hits }
  current = since_moving(since_stuck_at_top(answers))
  faintest_hit =
    current.filter(it => it.is_hit()).min_by(it => it.strength) else return :no_recent_hits
  turns = turning_points(current)
  if turns.size < turns_to_estimate { return :searching(lift_db(faintest_hit.strength)) }
  if turns.size < turns_to_settle { return :rough(typical_lift(turns)) }
  :settled(typical_lift(turns[turns.size - turns_to_settle..]))
}

// Whether the strongest fault has been missed three times in the last twelve answers, with no hit
// below the top two rungs since. Hits on those two don't count against it: a guesser gets some by
// luck, and each turns the ladder around without showing a threshold.
fn is_stuck_at_top(answers: [Answer]) -> Bool {
  var misses = 0
  for answer in reverse answers[max(answers.size - 12, 0)..] {
    if answer.is_hit() and answer.strength < strongest - 1 { break }
    if not answer.is_hit() and answer.strength == strongest { misses += 1 }
  }

  misses >= 3
}

// The turns that were made while a band was out of reach were luck, so its figure begins afresh.
fn since_stuck_at_top(answers: [Answer]) -> [Answer] {
  for i, answer in reverse answers {
    if not answer.is_hit() and is_stuck_at_top(answers[..i + 1]) { return answers[i + 1..] }
  }

  answers
}

// Once the ladder has moved far from an answer, that says nothing about how the listener hears now.
fn since_moving(answers: [Answer]) -> [Answer] {
  latest = answers.last() else return answers
  left_behind = answers.find_last_where(it => (it.strength - latest.strength).abs() > widest_swing)
  if left_behind is some(i) { answers[i + 1..] } else { answers }
}

// The strengths at which hits gave way to misses, or misses to hits. A hit on the faintest rung
// counts too, since the difficulty can go no further.
fn turning_points(answers: [Answer]) -> List<Strength> {
  var turns = List<Strength>()
  for i, answer in answers {
    has_turned = i > 0 and answer.is_hit() != answers[i - 1].is_hit()
    if has_turned or (answer.is_hit() and answer.strength == faintest) {
      turns.push(answer.strength)
    }
  }

  turns
}

// The rungs are in a steady ratio, so this is the geometric mean.
fn typical_lift(turns: [Strength]) -> F64 {
  (math.sum_of(turns, strength => lift_db(strength).ln()) / F64(turns.size)).exp()
}

pub fn Sensitivity.lift(self) -> F64? {
  match self {
    :searching(lift) | :rough(lift) | :settled(lift) => lift
    else => none
  }
}

// The lift, if it's firm enough to measure progress by.
pub fn Sensitivity.firm_lift(self) -> F64? {
  claim (result is not none) == (self is :settled(_) | :out_of_reach)

  match self {
    :settled(lift) => lift
    :out_of_reach => lift_db(strongest)
    else => none
  }
}

pub fn Sensitivity.label(self) -> Text {
  match self {
    :untested => "not tried"
    :no_hits => "no hits yet"
    :no_recent_hits => "no recent hits"
    :searching(lift) => "{lift.to_fixed(1)} dB so far"
    :rough(lift) => "about {lift.to_fixed(1)} dB"
    :settled(lift) => "{lift.to_fixed(1)} dB"
    :out_of_reach => "over {lift_db(strongest).to_fixed(0)} dB"
  }
}
