fn db(power: F64) -> F64 { 10.0 * power.log10() }

test "the A-weighting agrees with the standard's table" {
  (frequency, expected) =
    each((63.1, -26.2), (251.2, -8.6), (1000.0, 0.0), (2512.0, 1.3), (10_000.0, -2.5))
  expect db(a_weight(frequency)).is_near(expected, 0.06)
}

test "a whine adds to its own semitone and to no other" (machine: Machine, at: pitch.Pitch) {
  plain = Recipe(machine, none)
  faulty = Recipe(machine, Fault { kind: :whine, pitch: at, strength: 0 })
  for semitone in pitch.lowest..=pitch.highest {
    expect (faulty.power_at(semitone) > plain.power_at(semitone)) == (semitone == at)
  }
}

test "no whine comes within 2 Hz of the hum" {
  for tone in Recipe(each(Machine.all), none).tones {
    for semitone in -42..=41 { expect (tone.hertz - hertz(semitone)).abs() > 2.0 }
  }
}
