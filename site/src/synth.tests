// These tests measure the samples themselves, as someone with a meter at the speaker would.
import ./fault { Fault, Kind }
import ./loudness_meter
import ./machine { Machine }
import ./meter { db, spectrum_of }
import ./pitch { hertz }
import ./recipe { Tone }
import ./recipe_meter
import ./scene { Scene }

fn render(edit synth: Synth, seconds: F64) -> List<F32> {
  var samples = List.filled((seconds * sample_rate).to_int_clamped(0, 10_000_000), F32(0.0))
  synth.fill(edit samples)
  samples
}

fn recording(recipe: Recipe, seconds: F64) -> List<F32> {
  var synth = Synth()
  synth.play(recipe)
  render(edit synth, seconds)
}

fn largest(samples: [F32]) -> F32 { samples.map(sample => sample.abs()).max() else 0.0 }

fn loudest(machine: Machine, fault: Fault?) -> Recipe {
  Scene { machine, fault, wobble: 20, volume: 0 }.recipe()
}

// These recipes aren't brought to one level, so the fault is all that differs between them.
fn unleveled(fault: Fault?) -> meter.Spectrum {
  recipe = Recipe(:drying, fault)
  hum = Recipe(:drying, none).tones.size
  whine = recipe.tones[hum..].map(tone => Tone { ..tone, amplitude: tone.amplitude / 100.0 })
  spectrum_of(recording(Recipe { ..recipe, noise: 0.01, tones: whine }, 7.0))
}

test "a fault lifts the noise in its third of an octave by what the page says" {
  set_time_limit(120s)
  (at, strength, lift) = each((-24, 15, 15.0), (0, 10, 5.0), (18, 3, 1.0), (41, 14, 12.0))
  (low, high) = (hertz(at - 2), hertz(at + 2))
  faulty = unleveled(Fault { kind: each(Kind.all), pitch: at, strength })
  measured = db(faulty.power_between(low, high) / unleveled(none).power_between(low, high))
  expect measured.is_near(lift, 0.4)
}

test "the strongest fault seems as loud as none, in any band" {
  set_time_limit(120s)
  hidden = Fault { kind: each(Kind.all), pitch: each(pitch.Band.all).pitch_at(6), strength: 15 }
  machine = each(Machine.draining, Machine.drying)
  expect measured_phons(machine, hidden).is_near(measured_phons(machine, none), 1.0)
}

// The offset and the rung take turns, so that every one comes up, with each kind of fault.
test "B seems as loud as A on every machine, across the bands and down the ladder" {
  set_time_limit(120s)
  machine = each(Machine.all)
  healthy = measured_phons(machine, none)
  for i, band in pitch.Band.all {
    serial = 7 * Int(machine) + i
    for kind in Kind.all {
      hidden = Fault { kind, pitch: band.pitch_at(5 * serial % 12), strength: 15 - 3 * serial % 16 }
      expect measured_phons(machine, hidden)
        .is_near(healthy, if hidden.strength <= 9 { 0.3 } else { 1.0 })
    }
  }
}

// The healthy machine is at 55 dB, A-weighted, which is about a dishwasher across the kitchen. This
// also checks that the samples have the level that scene.tests finds in their recipe.
fn measured_phons(machine: Machine, fault: Fault?) -> F64 {
  recipe = Scene { machine, fault, wobble: 0, volume: 0 }.recipe()
  spectrum = spectrum_of(recording(recipe, 4.0))
  expect spectrum.a_weighted_db().is_near(recipe_meter.a_weighted_db(recipe), 0.3)
  loudness_meter.phons(spectrum.parts(), 55.0 + 36.0)
}

// loudness.tests bounds this for every fault.
test "far from a +15 dB peak, the noise is turned down by what README.md says" {
  set_time_limit(120s)
  (at, dip) = each((-42, 0.8), (0, 4.3))
  far_noise = [none, some(Fault { kind: :peak, pitch: at, strength: 15 })].map(fault => {
    spectrum_of(recording(loudest(:drying, fault), 2.0)).power_between(12_000.0, 20_000.0)
  })

  expect db(far_noise[0] / far_noise[1]).is_near(dip, 0.1)
}

test "the level follows the volume and the wobble, on every machine" {
  set_time_limit(120s)
  (wobble, volume, expected) = each((0, 0, -36.0), (-15, -10, -47.5))
  recipe = Scene { machine: each(Machine.all), fault: none, wobble, volume }.recipe()
  expect spectrum_of(recording(recipe, 6.0)).a_weighted_db().is_near(expected, 0.3)
}

test "the spectrum that's drawn is the one that's played" {
  set_time_limit(120s)
  recipe = loudest(:main_wash, Fault { kind: each(Kind.all), pitch: 17, strength: 12 })
  spectrum = spectrum_of(recording(recipe, 20.0))
  for at in -15..=pitch.highest { expect mismatch(spectrum, recipe, at, 1).is_near(0.0, 0.6) }

  // The hum's harmonics lie on the edges between semitones, where a meter splits them in two.
  for at in -47..-15 by 4 { expect mismatch(spectrum, recipe, at, 4).is_near(0.0, 0.6) }
}

// How many decibels more were measured than drawn, over `count` semitones.
fn mismatch(spectrum: meter.Spectrum, recipe: Recipe, from: Int, count: Int) -> F64 {
  var drawn = 0.0
  for at in from..from + count { drawn += recipe.power_at(at) }
  db(spectrum.power_between(hertz(from) / 1.0293, hertz(from + count) / 1.0293) / drawn)
}

test "the strongest faults stay clear of the ceiling, so clipping doesn't give them away" {
  set_time_limit(120s)
  fault = Fault { kind: each(Kind.all), pitch: each(-48, -42, -36, -24, 12, 41, 48), strength: 15 }
  expect 0.03 < largest(recording(loudest(each(Machine.all), fault), 5.0)) < 0.45
}

test "a recipe that's far too loud, or is nonsense, is held to the ceiling" {
  (noise, expected) = each((1000.0, F32(0.5)), (F64.nan(), F32(0.0)))
  expect largest(recording(Recipe { ..loudest(:rinse, none), noise }, 0.2)) == expected
}

test "it starts silent, fades in, and fades out to nothing" {
  var synth = Synth()
  expect largest(render(edit synth, 0.1)) == 0.0
  synth.play(loudest(:rinse, none))
  expect largest(render(edit synth, 0.001)) < 0.003
  expect largest(render(edit synth, 0.2)) > 0.03
  synth.play(none)
  expect largest(render(edit synth, 0.05)) > 0.01
  expect largest(render(edit synth, 0.1)) == 0.0
}

test "a sound that's waiting for a fade to end hasn't begun" {
  var synth = Synth()
  synth.play(loudest(:rinse, none))
  expect not synth.has_sounded()
  _ = render(edit synth, 0.01)
  expect synth.has_sounded()
  synth.play(loudest(:drying, none))
  _ = render(edit synth, 0.03)
  expect not synth.has_sounded()
  _ = render(edit synth, 0.02)
  expect synth.has_sounded()
}

test "of several changes during a fade, the last is played" {
  var synth = Synth()
  for recipe in [some(loudest(:rinse, none)), some(loudest(:drying, none)), none] {
    synth.play(recipe)
    _ = render(edit synth, 0.01)
  }

  _ = render(edit synth, 0.07)
  expect largest(render(edit synth, 0.1)) == 0.0
}
