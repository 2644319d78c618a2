// A recipe says what a sound is made of. The synthesizer plays it and the analyzer draws it, so
// what's shown is what's heard, apart from its level.
import math
import ./fault { Fault, lift_db }
import ./filter { Filter, sample_rate }
import ./machine { Machine, hum }
import ./pitch { hertz }

// Hearing runs from about 20 Hz to 20 kHz, which is this many semitones from 1 kHz.
const lowest_heard = -68
const highest_heard = 52

pub data Tone { hertz: F64, amplitude: F64 }

// White noise of strength `noise` goes through the filters, and then the tones are added.
pub data Recipe { machine: Machine, noise: F64, filters: List<Filter>, tones: List<Tone> }

pub fn power_of_db(db: F64) -> F64 { F64(10.0).pow(db / 10.0) }

pub fn Recipe.new(machine: Machine, fault: Fault?) -> Recipe {
  var recipe = Recipe { machine, noise: 1.0, filters: noise_filters(machine), tones: [] }
  for harmonic in hum {
    recipe.add_tone(machine.motor * harmonic.number, power_of_db(harmonic.db))
  }

  if fault is some(hidden) { recipe.add_fault(hidden) }
  recipe
}

// The first four shelves make the noise pink.
fn noise_filters(machine: Machine) -> List<Filter> {
  [
    filter.shelf(40.0, 100.0),
    filter.shelf(250.0, 630.0),
    filter.shelf(1600.0, 4000.0),
    filter.shelf(10_000.0, 25_000.0),
    filter.shelf(machine.muffle, 2.5 * machine.muffle),
    filter.high_pass(60.0),
  ]
}

// `share` is the tone's power, over that of the third of an octave of noise around it.
fn Recipe.add_tone(edit self, frequency: F64, share: F64) {
  power = share * @noise_around(frequency)
  @tones.push(Tone { hertz: frequency, amplitude: (2.0 * power).sqrt() })
}

fn Recipe.add_fault(edit self, hidden: Fault) {
  frequency = hertz(hidden.pitch)
  share = power_of_db(lift_db(hidden.strength)) - 1.0
  match hidden.kind {
    :whine => @add_tone(frequency, share)
    :peak => {
      // Some of a bell's boost falls outside the third of an octave, so try one and scale it.
      trial = Recipe { ..self, filters: @filters + [filter.bell(frequency, 1.0)] }
      trial_share = trial.noise_around(frequency) / @noise_around(frequency) - 1.0
      @filters.push(filter.bell(frequency, share / trial_share))
    }
  }
}

// The noise's power in the semitone that's centered on this frequency.
fn Recipe.noise_near(self, frequency: F64) -> F64 {
  width = frequency * (semitones(0.5) - semitones(-0.5))
  var power = @noise * @noise * width / (sample_rate / 2.0)
  for stage in @filters { power *= stage.power_gain(frequency) }
  power
}

// The same for a third of an octave, which is four semitones.
fn Recipe.noise_around(self, frequency: F64) -> F64 {
  math.sum_of([-1.5, -0.5, 0.5, 1.5], step => @noise_near(frequency * semitones(step)))
}

fn semitones(count: F64) -> F64 { (count / 12.0).exp2() }

// The power of noise and tones together, in one semitone of the scale.
pub fn Recipe.power_at(self, semitone: Int) -> F64 {
  center = hertz(semitone)
  inside = @tones.filter(tone => semitones(-0.5) <= tone.hertz / center < semitones(0.5))
  @noise_near(center) + math.sum_of(inside, tone => tone.amplitude * tone.amplitude / 2.0)
}

// Scales the whole sound to seem as loud as its machine would with no fault, at this A-weighted
// level from full scale. A fault takes a share of that, so the rest is quieter (loudness.tests).
pub fn Recipe.at_level(self, db: F64) -> Recipe {
  spec gain = gain_between(@apparent_power(), power_of_db(db))

  // One gain moves the noise and every tone together, so a fault keeps its lift and its frequency.
  claim identical(result, Recipe { ..self, noise: @noise * gain, tones: result.tones })
  claim result.tones.size == @tones.size
  claim every i, tone in @tones {
    identical(result.tones[i], Tone { hertz: tone.hertz, amplitude: tone.amplitude * gain })
  }

  factor = gain_between(@apparent_power(), power_of_db(db))
  tones = @tones.map(tone => Tone { ..tone, amplitude: tone.amplitude * factor })
  Recipe { ..self, noise: @noise * factor, tones }
}

// What to multiply a sound by, to take it from one power to another.
fn gain_between(from: F64, to: F64) -> F64 {
  // A test finds that every sound and level of the page is inside these ranges.
  claim if 1e-3 <= from <= 1e3 and 1e-8 <= to <= 1e-2 {
    (result * result * from - to).abs() <= 1e-12 * to
  }

  (to / from).sqrt()
}

// The A-weighted power of the healthy machine, when it seems as loud as this sound.
fn Recipe.apparent_power(self) -> F64 {
  healthy = Recipe(@machine, none)
  healthy.a_weighted_power() * (@loudness() / healthy.loudness()).powi(4)
}

// How loud the sound seems, in units of its own. A-weighting won't do, since the ear adds up the
// fourth root of the power at each place along it, and so makes less of power that's in one place.
// The weighting and the slope are fitted to the standard's method, which scene.tests checks.
fn Recipe.loudness(self) -> F64 {
  var total = 0.0, excitation = 0.0
  for semitone in lowest_heard..=highest_heard {
    center = hertz(semitone)
    width = barks(center * semitones(0.5)) - barks(center * semitones(-0.5))

    // A sound also stirs the places above its own, less by 5 dB for each Bark.
    excitation *= power_of_db(-5.0 * width)
    excitation += @power_at(semitone) * a_weight(center).sqrt()
    total += width * excitation.pow(0.25)
  }

  total
}

// How far along the ear a frequency is heard, by Traunmüller's formula.
fn barks(frequency: F64) -> F64 { 26.81 * frequency / (1960.0 + frequency) - 0.53 }

fn Recipe.a_weighted_power(self) -> F64 {
  var power = 0.0
  for semitone in lowest_heard..=highest_heard {
    power += @power_at(semitone) * a_weight(hertz(semitone))
  }

  power
}

// How much the ear makes of the power at a frequency, by the formula in IEC 61672.
fn a_weight(frequency: F64) -> F64 {
  low_side = above(frequency, 20.6).powi(2) * above(frequency, 107.7) * above(frequency, 737.9)
  1.585 * low_side * (1.0 - above(frequency, 12_194.0)).powi(2)
}

fn above(frequency: F64, corner: F64) -> F64 { 1.0 / (1.0 + (corner / frequency).powi(2)) }
