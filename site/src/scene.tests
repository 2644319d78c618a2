// There are few enough sounds to try every one. These tests work on their recipes, and synth.tests
// measures the samples of some.
import math
import ./fault { Kind }
import ./loudness_meter
import ./meter { db }
import ./recipe_meter { a_weighted_db, noise_between, parts_of }

fn at_full_level(machine: Machine, fault: Fault?) -> Recipe {
  Scene { machine, fault, wobble: 0, volume: 0 }.recipe()
}

// This covers the whole scale, since side C plays a fault wherever the listener pointed.
fn faults_at(strength: fault.Strength) -> List<Fault> {
  Kind.all.flat_map(kind => List.filled_by(97, i => Fault { kind, pitch: i - 48, strength }))
}

// `listening_level` is the healthy machine's A-weighted level at the ear.
fn phons(machine: Machine, fault: Fault?, listening_level: F64) -> F64 {
  loudness_meter.phons(parts_of(at_full_level(machine, fault)), listening_level + 36.0)
}

test "every fault, on every machine and rung, seems as loud as none" {
  set_time_limit(120s)
  machine = each(Machine.all)
  healthy = phons(machine, none, 55.0)
  for strength in 0..=15 {
    for hidden in faults_at(strength) {
      expect phons(machine, hidden, 55.0).is_near(healthy, if strength <= 9 { 0.15 } else { 0.8 })
    }
  }
}

test "the strongest faults seem as loud as none, at a lower or a higher volume too" {
  set_time_limit(120s)
  (machine, level) = (each(Machine.all), each(45.0, 65.0))
  healthy = phons(machine, none, level)
  for hidden in faults_at(15) { expect phons(machine, hidden, level).is_near(healthy, 1.0) }
}

// How much more than A a meter can read on each rung. README.md quotes these.
const highest_readings = [
  0.1, 0.1, 0.1, 0.1, 0.15, 0.15, 0.2, 0.25, 0.3, 0.4, 0.6, 0.9, 1.3, 1.8, 2.5, 3.9,
]

test "every fault, on every machine and rung, keeps the A-weighted level within its bound" {
  set_time_limit(120s)
  machine = each(Machine.all)
  healthy = a_weighted_db(at_full_level(machine, none))

  // A recipe weights each harmonic of the hum at its nearest semitone, which is 0.02 dB out in all.
  expect healthy.is_near(-36.0, 0.03)
  for strength, highest in highest_readings {
    for hidden in faults_at(strength) {
      expect max(-highest, -0.5)
        <= a_weighted_db(at_full_level(machine, hidden)) - healthy
        <= highest
    }
  }
}

test "the faults that test/real_sound.mjs plays add what it expects" {
  (machine, hidden, excess) = each(
    (Machine.rinse, Fault { kind: :whine, pitch: 3, strength: 14 }, 2.3),
    (Machine.draining, Fault { kind: :peak, pitch: 31, strength: 14 }, 0.5),
    (Machine.main_wash, Fault { kind: :whine, pitch: 0, strength: 14 }, 2.2),
  )
  expect a_weighted_db(at_full_level(machine, hidden)).is_near(-36.0 + excess, 0.05)
}

// Noise passes five times its usual size in one sample of two million. Here that would have to come
// at the top of its swell, and of every tone at once.
test "no fault comes near enough to the ceiling for clipping to give it away" {
  machine = each(Machine.all)
  for hidden in faults_at(15) {
    loudest = Scene { machine, fault: hidden, wobble: widest_wobble, volume: 0 }.recipe()
    noise = math.sum_of(parts_of(Recipe { ..loudest, tones: [] }), part => part.power)
    tones = math.sum_of(loudest.tones, tone => tone.amplitude)
    expect 5.0 * (noise * (1.0 + 2.0 * machine.depth)).sqrt() + tones < 0.5
  }
}

test "every volume and wobble moves a sound by just that much" {
  machine = each(Machine.all)
  fault = each(
    none,
    some(Fault { kind: :peak, pitch: 5, strength: 15 }),
    some(Fault { kind: :whine, pitch: -20, strength: 6 }),
  )
  full = a_weighted_db(at_full_level(machine, fault))
  for volume in -30..=0 {
    for wobble in -20..=20 {
      level = a_weighted_db(Scene { machine, fault, wobble, volume }.recipe())
      expect level.is_near(full + F64(volume) + F64(wobble) / 10.0, 1e-6)
    }
  }
}

// The noise's power in the third of an octave around a pitch, in sixteen slices.
fn noise_around(recipe: Recipe, at: Int) -> F64 {
  var power = 0.0
  for step in -8..8 {
    (bottom, top) = (quarter_semitone(4 * at + step), quarter_semitone(4 * at + step + 1))
    power += noise_between(recipe, bottom, top)
  }

  power
}

fn quarter_semitone(count: Int) -> F64 { 1000.0 * (F64(count) / 48.0).exp2() }

test "every fault, on every machine and rung, has the lift that the page says" {
  set_time_limit(120s)
  machine = each(Machine.all)
  healthy = at_full_level(machine, none)
  for strength in 0..=15 {
    for hidden in faults_at(strength) {
      faulty = at_full_level(machine, hidden)
      whine = math.sum_of(faulty.tones[healthy.tones.size..], tone => tone.amplitude.powi(2) / 2.0)

      // The lift is over B's own noise, which is quieter than A's.
      around = noise_around(Recipe { ..healthy, noise: faulty.noise }, hidden.pitch)
      lift = db((noise_around(faulty, hidden.pitch) + whine) / around)
      expect lift.is_near(fault.lift_db(strength), 0.05)
    }
  }
}
