// There are few enough sounds to try every one. These tests work on their recipes, and synth.tests
// measures the samples of some.
import math
import ./fault { Kind }
import ./meter { db }

fn at_full_level(machine: Machine, fault: Fault?) -> Recipe {
  Scene { machine, fault, wobble: 0, volume: 0 }.recipe()
}

// This covers the whole scale, since side C plays a fault wherever the listener pointed.
fn faults_at(strength: fault.Strength) -> List<Fault> {
  Kind.all.flat_map(kind => List.filled_by(97, i => Fault { kind, pitch: i - 48, strength }))
}

// Adds up the spectrum from 10 Hz to 24 kHz, three times as finely as a recipe does, and with the
// meter's own weighting.
fn a_weighted_db(recipe: Recipe) -> F64 {
  var power =
    math.sum_of(recipe.tones, tone => tone.amplitude.powi(2) / 2.0 * meter.a_weight(tone.hertz))
  for step in 0..404 {
    (top, bottom) =
      (24_000.0 * (F64(-step) / 36.0).exp2(), 24_000.0 * (F64(-step - 1) / 36.0).exp2())
    middle = (top + bottom) / 2.0
    var slice = recipe.noise.powi(2) * (top - bottom) / 24_000.0
    for stage in recipe.filters { slice *= stage.power_gain(middle) }
    power += slice * meter.a_weight(middle)
  }

  db(power)
}

test "every fault, on every machine and rung, leaves the A-weighted level as it was" {
  set_time_limit(120s)
  machine = each(Machine.all)
  healthy = a_weighted_db(at_full_level(machine, none))

  // A recipe weights each harmonic of the hum at its nearest semitone, which is 0.02 dB out in all.
  expect healthy.is_near(-36.0, 0.03)
  for strength in 0..=15 {
    for hidden in faults_at(strength) {
      expect a_weighted_db(at_full_level(machine, hidden)).is_near(healthy, 0.02)
    }
  }
}

test "every volume and wobble moves a sound by just that much" {
  machine = each(Machine.all)
  fault = each(
    none,
    some(Fault { kind: :peak, pitch: 5, strength: 15 }),
    some(Fault { kind: :whine, pitch: -20, strength: 6 }),
  )
  full = a_weighted_db(at_full_level(machine, fault))
  for volume in -30..=0 {
    for wobble in -20..=20 {
      level = a_weighted_db(Scene { machine, fault, wobble, volume }.recipe())
      expect level.is_near(full + F64(volume) + F64(wobble) / 10.0, 1e-6)
    }
  }
}
