// A sound level meter for tests. It shares no code with the recipes, whose sums it checks.
import math { tau }

const rate = 48_000.0
const window_size = 65_536

// The power at each frequency, in steps of rate / window_size.
pub data Spectrum { powers: List<F64> }

// Averages over overlapping windows.
pub fn spectrum_of(samples: [F32]) -> Spectrum {
  starts = (samples.size - window_size) / (window_size / 4) + 1
  var powers = List.filled(window_size / 2, 0.0)
  for start in 0..starts {
    from = start * window_size / 4
    transformed =
      transform(List.filled_by(window_size, i => (F64(samples[from + i]) * hann(i), 0.0)))
    for bin in 0..powers.size {
      (real, imaginary) = transformed[bin]

      // The Hann window keeps 3/8 of the power, and half of that is in the mirrored bins.
      powers[bin] += (real * real + imaginary * imaginary) * 16.0 / 3.0 / F64(window_size).powi(2)
        / F64(starts)
    }
  }

  Spectrum { powers }
}

fn hann(i: Int) -> F64 { 0.5 - 0.5 * (tau * F64(i) / F64(window_size)).cos() }

// The fast Fourier transform of complex numbers, whose count is a power of two.
fn transform(values: [(F64, F64)]) -> List<(F64, F64)> {
  half = values.size / 2
  if half == 0 { return [values[0]] }
  evens = transform(List.filled_by(half, i => values[2 * i]))
  odds = transform(List.filled_by(half, i => values[2 * i + 1]))
  List.filled_by(values.size, i => {
    turn = -tau * F64(i) / F64(values.size)
    (even, odd, cos, sin) = (evens[i % half], odds[i % half], turn.cos(), turn.sin())
    (even.0 + odd.0 * cos - odd.1 * sin, even.1 + odd.0 * sin + odd.1 * cos)
  })
}

pub fn Spectrum.power_between(self, low: F64, high: F64) -> F64 {
  @weighted(hertz => if low <= hertz < high { 1.0 } else { 0.0 })
}

// A tone, or a narrow slice of noise.
pub data Part { hertz: F64, power: F64 }

pub fn Spectrum.parts(self) -> List<Part> {
  List.filled_by(@powers.size - 1, i => Part {
    hertz: F64(i + 1) * rate / F64(window_size),
    power: @powers[i + 1],
  })
}

pub fn Spectrum.a_weighted_db(self) -> F64 { db(@weighted(a_weight)) }

// What A-weighting multiplies the power at this frequency by.
pub fn a_weight(hertz: F64) -> F64 {
  f2 = hertz * hertz
  below = (f2 + 424.36) * ((f2 + 11_599.29) * (f2 + 544_496.41)).sqrt() * (f2 + 148_693_636.0)
  (148_693_636.0 * f2 * f2 / below).powi(2) * F64(10.0).pow(0.2)
}

fn Spectrum.weighted(self, weight: fn(F64) -> F64) -> F64 {
  var total = 0.0
  for bin, power in @powers { total += power * weight(F64(bin) * rate / F64(window_size)) }
  total
}

pub fn db(power: F64) -> F64 { 10.0 * power.log10() }

test "a full-scale 1 kHz sine measures 3 dB under full scale" {
  spectrum = spectrum_of(List.filled_by(window_size, i => F32((tau * F64(i) / 48.0).sin())))
  expect spectrum.power_between(990.0, 1010.0).is_near(0.5, 0.001)
  expect spectrum.a_weighted_db().is_near(-3.01, 0.02)
}
