import random
import ./ladder { Ladder }

fn answer(edit ladder: Ladder, is_hit: Bool) {
  ladder.record(Answer {
    truth: 0,
    strength: ladder.strength,
    guess: if is_hit { 0 } else { none },
  })
}

// The label after a run such as "hhm", of hits and misses.
fn after_run(run: Str) -> Text {
  var ladder = Ladder()
  for mark in run.bytes { answer(edit ladder, mark == 'h') }
  estimate(ladder.answers).label()
}

expect after_run("") == "not tried"
expect after_run("hhhm") == "5.0 dB so far"
expect after_run("mmm") == "no hits yet"
expect after_run("mmmm") == "over 15 dB"

// Three hits in 29 is what pointing blindly gets.
expect after_run("{"mmmmmmmmh".repeat(3)}mm") == "over 15 dB"

// Two hits may be luck too, but a third is on a fainter fault.
expect after_run("mmmmhh") == "over 15 dB"
expect after_run("mmmmhhh") == "10.0 dB so far"
expect after_run("{"mmmmmmmmh".repeat(3)}mmhhh") == "10.0 dB so far"

// This turns at 3.2 dB and 5 dB.
expect after_run("hhhmh") == "about 4.0 dB"

// This turns at 3.2, 5, 4, 6.5, 5 and 8 dB. Then 4 and 6.5 take the places of the first two.
expect after_run("hhhmhmhmh") == "5.1 dB"
expect after_run("hhhmhmhmhhhmh") == "5.5 dB"

// Eleven hits running go from 12 dB to 1.3 dB, and nine misses running go from 0.5 dB to the top.
expect after_run("hhmhmhmh{"h".repeat(10)}") == "1.3 dB so far"
expect after_run("{"h".repeat(13)}{"m".repeat(9)}") == "no recent hits"

expect after_run("hhhhhhhhh") == "about 0.5 dB"
expect after_run("hhhhhhhhhhhhh") == "0.5 dB"

test "it finds the threshold of a listener who guesses blindly below it" {
  threshold = each(1.1, 2.8, 7.0)
  var rng = random.new(1), found = List<F64>()
  for _ in 0..101 {
    var ladder = Ladder()
    for _ in 0..25 {
      answer(edit ladder, lift_db(ladder.strength) > threshold or rng.chance(0.11))
    }

    found.push(estimate(ladder.answers).lift() else panic("there's no estimate"))
  }

  // A rung is a ratio of 1.25.
  expect found.count(lift => threshold / 1.3 < lift < threshold * 1.3) > 90
}

// What the chart says to each of 500 listeners after this many rounds in one band. `hit_rate` is
// their chance of a hit at a lift.
fn charts_after(rounds: Int, hit_rate: fn(F64) -> F64) -> List<Sensitivity> {
  var rng = random.new(1), charts = List<Sensitivity>()
  for _ in 0..500 {
    var ladder = Ladder()
    for _ in 0..rounds {
      answer(edit ladder, rng.chance(hit_rate(lift_db(ladder.strength))))
    }

    charts.push(estimate(ladder.answers))
  }

  charts
}

// A blind guess covers nine semitones, of the 84, 60 or 48 in the chosen bands. With 48, one
// guesser in 25 has just had three lucky hits, as someone would who was beginning to hear it.
test "a listener who only guesses is told that the band is beyond them" {
  (semitones, told) = each((84.0, 475), (60.0, 475), (48.0, 460))
  charts = charts_after(each(12, 25, 50, 80), _ => 9.0 / semitones)
  expect charts.count(chart => chart is :out_of_reach) >= told
  expect charts.count(chart => chart is :settled(_)) <= 10
}

test "a listener who can name only the strongest faults is given a figure, 19 times in 20" {
  threshold = each(9.0, 11.0, 14.0)
  charts = charts_after(each(12, 25, 80), lift => if lift > threshold { 0.95 } else { 0.11 })
  expect charts.count(chart => chart.lift() is not none) >= 475
}

type RunLength = Int where 1 <= it <= 16

// Six rungs are a ratio of about four.
test "after any runs of hits and misses, a figure is within six rungs of the latest fault" (
  runs: List<(Bool, RunLength)>,
) {
  var ladder = Ladder()
  for (is_hit, length) in runs {
    for _ in 0..length {
      rung = Int(ladder.strength)
      answer(edit ladder, is_hit)
      found = estimate(ladder.answers)
      if found is :no_hits { expect not ladder.answers.any(it => it.is_hit()) }
      lift = found.lift() else continue
      expect lift_db(max(rung - 6, 0)) - 1e-9 <= lift <= lift_db(min(rung + 6, 15)) + 1e-9
    }
  }
}

// This listener hits half of the faults at their threshold, and slips on one easy one in 30.
test "a listener whose hearing is steady keeps a settled figure, 19 times in 20" {
  threshold = each(0.7, 2.0, 5.0)
  charts = charts_after(each(30, 80), lift => 0.11 + 0.86 / (1.0 + (threshold / lift).powi(4)))
  expect charts.count(chart => chart is :settled(_)) >= 475
}
