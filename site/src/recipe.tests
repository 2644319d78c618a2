fn db(power: F64) -> F64 { 10.0 * power.log10() }

test "the A-weighting agrees with the standard's table" {
  (frequency, expected) =
    each((63.1, -26.2), (251.2, -8.6), (1000.0, 0.0), (2512.0, 1.3), (10_000.0, -2.5))
  expect db(a_weight(frequency)).is_near(expected, 0.06)
}

test "a whine adds to its own semitone and to no other" (machine: Machine, at: pitch.Pitch) {
  healthy = Recipe(machine, none)
  faulty = Recipe(machine, Fault { kind: :whine, pitch: at, strength: 0 })
  for semitone in pitch.lowest..=pitch.highest {
    expect (faulty.power_at(semitone) > healthy.power_at(semitone)) == (semitone == at)
  }
}

test "no whine comes within 2 Hz of the hum" {
  for tone in Recipe(each(Machine.all), none).tones {
    for semitone in -42..=41 { expect (tone.hertz - hertz(semitone)).abs() > 2.0 }
  }
}

test "every sound and every level is in the range that the gain is proved for" {
  machine = each(Machine.all)
  expect 1e-3 <= Recipe(machine, none).apparent_power() <= 1e3
  for kind in fault.Kind.all {
    for at in pitch.lowest..=pitch.highest {
      for strength in 0..=15 {
        expect 1e-3 <= Recipe(machine, Fault { kind, pitch: at, strength }).apparent_power() <= 1e3
      }
    }
  }

  expect 1e-8 <= power_of_db(-68.0) and power_of_db(-34.0) <= 1e-2
}
