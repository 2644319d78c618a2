import ./pitch

fn off_by(errors: [Int]) -> List<Answer> {
  errors.map(error => Answer { truth: 3, strength: 9, guess: pitch.nearest(3 + error) })
}

const unheard = Answer { truth: 3, strength: 9, guess: none }

test "mix-ups are counted each way, out of the answers that had a guess" {
  answers = off_by([12, 10, -13, 0, 9, 24]) + [unheard]
  expect mix_ups(answers) == MixUps { high: 2, low: 1, guesses: 6 }
}

test "mix-ups and unheard faults have no part in the lean" {
  answers = off_by([12, 12, 12, 12, -1, 6, 0, -2, -30, -3]) + [unheard]
  expect lean(answers) == Lean { high: 1, low: 4, exact: 1, typical: -1.5 }
  expect histogram(answers).sum() == 6
  expect histogram(answers)[0] == 1 and histogram(answers)[24] == 1
}

expect lean([]) == Lean { high: 0, low: 0, exact: 0, typical: 0.0 }

test "a lean takes ten guesses, and more than luck" {
  (high, low, exact, expected) = each(
    (9, 0, 0, Leaning.too_soon),
    (10, 0, 0, Leaning.high),
    (8, 2, 0, Leaning.even),
    (1, 9, 0, Leaning.low),
    (0, 0, 10, Leaning.even),
    (60, 40, 0, Leaning.even),
    (61, 39, 0, Leaning.high),
  )
  expect Lean { high, low, exact, typical: 0.0 }.leaning() == expected
}
