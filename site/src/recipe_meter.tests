// Measures a recipe without playing it, which is quick enough to do for every sound.
import math
import ./meter { Part, db }
import ./recipe { Recipe }

// The noise's power in a narrow slice of the spectrum.
pub fn noise_between(recipe: Recipe, bottom: F64, top: F64) -> F64 {
  var power = recipe.noise.powi(2) * (top - bottom) / 24_000.0
  for stage in recipe.filters { power *= stage.power_gain((bottom + top) / 2.0) }
  power
}

// The spectrum from 10 Hz to 24 kHz, three times as finely as a recipe works it out.
pub fn parts_of(recipe: Recipe) -> List<Part> {
  var parts =
    recipe.tones.map(tone => Part { hertz: tone.hertz, power: tone.amplitude.powi(2) / 2.0 })
  for step in 0..404 {
    (top, bottom) =
      (24_000.0 * (F64(-step) / 36.0).exp2(), 24_000.0 * (F64(-step - 1) / 36.0).exp2())
    parts.push(Part { hertz: (bottom + top) / 2.0, power: noise_between(recipe, bottom, top) })
  }

  parts
}

pub fn a_weighted_db(recipe: Recipe) -> F64 {
  db(math.sum_of(parts_of(recipe), part => part.power * meter.a_weight(part.hertz)))
}
