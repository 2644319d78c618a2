const rolled = Dice {
  kind: :whine,
  band: :hz2000,
  offset: 9,
  machine: :rinse,
  healthy_wobble: 7,
  faulty_wobble: -12,
}

test "a round takes no answer until its B has sounded, and then takes one" {
  var round = Round(Profile(), rolled)
  expect round.settle(15) is none
  round.note_sounded()
  expect round.settle(3) == Answer { truth: 15, strength: 14, guess: 3 }
  expect round.settle(15) is none
  expect round.guess() == 3
}

test "after the answer, the guess can be heard, and both can be exaggerated" {
  var round = Round(Profile(), rolled)
  expect round.scene(:faulty, true, 0).fault == Fault { kind: :whine, pitch: 15, strength: 14 }
  round.note_sounded()
  _ = round.settle(3)
  expect round.scene(:guessed, false, 0).fault == Fault { kind: :whine, pitch: 3, strength: 14 }
  expect round.scene(:guessed, true, 0).fault == Fault { kind: :whine, pitch: 3, strength: 15 }
  expect round.scene(:faulty, true, 0).fault == Fault { kind: :whine, pitch: 15, strength: 15 }
}
