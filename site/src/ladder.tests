// Plays a run such as "hhm", of hits and misses, and gives the strength after each.
fn strengths_after(run: Str) -> List<Int> {
  var ladder = Ladder(), strengths = List<Int>()
  for mark in run.bytes {
    guess: Pitch = if mark == 'h' { 0 } else { 20 }
    ladder.record(Answer { truth: 0, strength: ladder.strength, guess })
    strengths.push(ladder.strength)
  }

  strengths
}

expect strengths_after("hhhmhhm") == [12, 10, 8, 10, 9, 8, 10]
expect strengths_after("mmmh") == [15, 15, 15, 14]
expect strengths_after("hhhhhhhhm") == [12, 10, 8, 6, 4, 2, 0, 0, 2]

type RunLength = Int where 1 <= it <= 60

// A ladder only remembers its latest 50 answers, but the rule speaks of its first miss ever.
test "a ladder agrees with a plain model, long after a miss has been dropped" (
  runs: List<(Bool, RunLength)>,
) {
  var ladder = Ladder(), rung = 14, has_missed = false
  for (is_hit, length) in runs {
    for _ in 0..length {
      ladder.record(Answer {
        truth: 0,
        strength: ladder.strength,
        guess: if is_hit { 4 } else { 5 },
      })

      if not is_hit { has_missed = true }
      rung = if not is_hit {
        min(rung + 2, 15)
      } else {
        max(rung - (if has_missed { 1 } else { 2 }), 0)
      }

      expect ladder.strength == rung
    }
  }
}

expect strengths_after("m{"h".repeat(60)}mh")[59..] == [0, 0, 2, 1]

test "an octave mix-up and an unheard fault are both misses" {
  var ladder = Ladder()
  ladder.record(Answer {
    truth: 0,
    strength: ladder.strength,
    guess: each(some(12), some(-12), none),
  })

  expect ladder.strength == strongest
}

test "only the latest answers are kept" {
  var ladder = Ladder()
  for truth in -30..30 { ladder.record(Answer { truth, strength: 5, guess: none }) }
  expect ladder.answers.size == 50
  expect ladder.answers[0].truth == -20 and ladder.answers[49].truth == 29
}
