// Second-order digital filters, which can both be run and say what they do to each frequency.
import math { tau }

pub const sample_rate = 48_000.0

// The names are the textbook's: b0 to b2 weigh the input, and a1 and a2 the earlier output.
pub type Filter {
  b0: F64,
  b1: F64,
  b2: F64 = 0.0,
  a1: F64,
  a2: F64 = 0.0,
  memory1: F64 = 0.0,
  memory2: F64 = 0.0,
}

fn angle(hertz: F64) -> F64 { tau * hertz / sample_rate }

// Falls by 6 dB an octave between two frequencies, and is level on either side.
pub fn shelf(from: F64, to: F64) -> Filter {
  Filter { b0: 1.0, b1: -(-angle(to)).exp(), a1: -(-angle(from)).exp() }
}

pub fn high_pass(hertz: F64) -> Filter {
  (a1, a2) = resonance(hertz, 0.707)
  gain = (1.0 - a1 + a2) / 4.0
  Filter { b0: gain, b1: -2.0 * gain, b2: gain, a1, a2 }
}

// Multiplies the power at one frequency by 1 + boost, and fades out over about a third of an
// octave. At every frequency, the power that it adds is in proportion to boost.
pub fn bell(hertz: F64, boost: F64) -> Filter {
  (a1, a2) = resonance(hertz, 4.3)
  extra = ((1.0 + boost).sqrt() - 1.0) * (1.0 - a2) / 2.0
  Filter { b0: 1.0 + extra, b1: a1, b2: a2 - extra, a1, a2 }
}

fn resonance(hertz: F64, sharpness: F64) -> (F64, F64) {
  // The textbook has the angle's sine here, which makes a filter narrower at the top of the scale.
  damping = angle(hertz) / (2.0 * sharpness)
  (-2.0 * angle(hertz).cos() / (1.0 + damping), (1.0 - damping) / (1.0 + damping))
}

pub fn Filter.next(edit self, input: F64) -> F64 {
  output = @b0 * input + @memory1
  @memory1 = @b1 * input - @a1 * output + @memory2
  @memory2 = @b2 * input - @a2 * output
  output
}

// What the filter multiplies the power at this frequency by.
pub fn Filter.power_gain(self, hertz: F64) -> F64 {
  squared_size(@b0, @b1, @b2, angle(hertz)) / squared_size(1.0, @a1, @a2, angle(hertz))
}

fn squared_size(c0: F64, c1: F64, c2: F64, turn: F64) -> F64 {
  ((c0 + c2) * turn.cos() + c1).powi(2) + ((c0 - c2) * turn.sin()).powi(2)
}
