// A loudness meter for tests, by Zwicker's method for steady sounds (ISO 532-1). It says how loud a
// sound seems, which A-weighting doesn't: at one A-weighted level, a tone seems quieter than noise.
// It shares no code with the recipes.
import math
import ./meter { Part, db }

// How loud a sound seems, in phons, when 0 dB from full scale reaches the ear as `full_scale` dB.
// A change of one phon is about as large as one of a decibel.
pub fn phons(parts: [Part], full_scale: F64) -> F64 {
  thirds = List.filled_by(28, i => {
    center = 1000.0 * (F64(i - 16) / 3.0).exp2()
    full_scale + db(math.sum_of(parts, part => part.power * third_octave(part.hertz / center)))
  })

  40.0 + 10.0 * sones(thirds).log2()
}

// A third-order filter's gain, at this multiple of its center.
fn third_octave(ratio: F64) -> F64 { 1.0 / (1.0 + (4.52 * (ratio - 1.0 / ratio)).powi(6)) }

// A critical band's top in Barks, and in decibels, its threshold, what's lost on the way into the
// ear, and how much a third of an octave overstates it.
data Critical { top: F64, threshold: F64, loss: F64, excess: F64 }

const critical_bands = [
  (0.9, 30.0, 0.0, -0.25), (1.8, 18.0, 0.0, -0.6), (2.8, 12.0, 0.0, -0.8), (3.5, 8.0, 0.0, -0.8),
  (4.4, 7.0, 0.0, -0.5), (5.4, 6.0, 0.0, 0.0), (6.6, 5.0, 0.0, 0.5), (7.9, 4.0, 0.0, 1.1),
  (9.2, 3.0, 0.0, 1.5), (10.6, 3.0, 0.0, 1.7), (12.3, 3.0, -0.5, 1.8), (13.8, 3.0, -1.6, 1.8),
  (15.2, 3.0, -3.2, 1.7), (16.7, 3.0, -5.4, 1.6), (18.1, 3.0, -5.6, 1.4), (19.3, 3.0, -4.0, 1.2),
  (20.6, 3.0, -1.5, 0.8), (21.8, 3.0, 2.0, 0.5), (22.7, 3.0, 5.0, 0.0), (23.6, 3.0, 12.0, -0.5),
].map(((top, threshold, loss, excess)) => Critical { top, threshold, loss, excess })

// The loudness of the thirds of an octave from 25 Hz to 12.5 kHz, which are at these levels.
fn sones(thirds: [F64]) -> F64 {
  levels = [bass(thirds, 0, 6), bass(thirds, 6, 9), bass(thirds, 9, 11)] + thirds[11..]
  var own = List.filled_by(20, i => sones_per_bark(levels[i], critical_bands[i])) + [0.0]
  own[0] *= min(1.0, 0.4 + 0.32 * own[0].pow(0.2))

  // Each band's loudness slopes off into those above it, and masks any that's lower.
  var total = 0.0, height = 0.0, band = 0
  for step in 0..480 {
    if band < 20 and F64(step) + 0.5 > 20.0 * critical_bands[band].top { band += 1 }
    if height > own[band] { height -= slope(height, band) / 20.0 }
    height = max(height, own[band])
    total += height / 20.0
  }

  total
}

fn sones_per_bark(level: F64, band: Critical) -> F64 {
  above = level - band.loss - band.threshold
  if above <= 0.0 { return 0.0 }
  growth = (0.75 + 0.25 * F64(10.0).pow((above - band.excess) / 10.0)).pow(0.25) - 1.0
  max(0.0635 * F64(10.0).pow(0.025 * band.threshold) * growth, 0.0)
}

// The ear makes less of the eleven lowest thirds. Each row holds up to the level that begins it.
const bass_losses = [
  (45, [32, 24, 16, 10, 5, 0, 7, 3, 0, 2, 0]),
  (55, [29, 22, 15, 10, 4, 0, 7, 2, 0, 2, 0]),
  (65, [27, 19, 14, 9, 4, 0, 6, 2, 0, 2, 0]),
  (71, [25, 17, 12, 9, 3, 0, 5, 2, 0, 2, 0]),
  (80, [23, 16, 11, 7, 3, 0, 4, 1, 0, 1, 0]),
  (90, [20, 14, 10, 6, 3, 0, 4, 1, 0, 1, 0]),
  (100, [18, 12, 9, 6, 2, 0, 3, 1, 0, 1, 0]),
]

fn bass(thirds: [F64], from: Int, to: Int) -> F64 {
  var power = 0.0
  for i in from..to {
    row = bass_losses.first_where(row => thirds[i] <= F64(row.0 + row.1[i])) else panic("too loud")
    power += F64(10.0).pow((thirds[i] - F64(row.1[i])) / 10.0)
  }

  db(power)
}

// How fast loudness falls in each Bark, above the height that begins a row. The columns are the
// bands that it falls from, and the last serves for the rest.
const slopes = [
  (21.5, [13.0, 8.2, 6.3, 5.5, 5.5, 5.5, 5.5, 5.5]),
  (18.0, [9.0, 7.5, 6.0, 5.1, 4.5, 4.5, 4.5, 4.5]),
  (15.1, [7.8, 6.7, 5.6, 4.9, 4.4, 3.9, 3.9, 3.9]),
  (11.5, [6.2, 5.4, 4.6, 4.0, 3.5, 3.2, 3.2, 3.2]),
  (9.0, [4.5, 3.8, 3.6, 3.2, 2.9, 2.7, 2.7, 2.7]),
  (6.1, [3.7, 3.0, 2.8, 2.35, 2.2, 2.2, 2.2, 2.2]),
  (4.4, [2.9, 2.3, 2.1, 1.9, 1.8, 1.7, 1.7, 1.7]),
  (3.1, [2.4, 1.7, 1.5, 1.35, 1.3, 1.3, 1.3, 1.3]),
  (2.13, [1.95, 1.45, 1.3, 1.15, 1.1, 1.1, 1.1, 1.1]),
  (1.36, [1.5, 1.2, 0.94, 0.86, 0.82, 0.82, 0.82, 0.82]),
  (0.82, [0.72, 0.67, 0.64, 0.63, 0.62, 0.62, 0.62, 0.62]),
  (0.42, [0.59, 0.53, 0.51, 0.5, 0.42, 0.42, 0.42, 0.42]),
  (0.3, [0.4, 0.33, 0.26, 0.24, 0.24, 0.22, 0.22, 0.22]),
  (0.22, [0.27, 0.21, 0.2, 0.18, 0.17, 0.17, 0.17, 0.17]),
  (0.15, [0.16, 0.15, 0.14, 0.12, 0.11, 0.11, 0.11, 0.11]),
  (0.1, [0.12, 0.11, 0.1, 0.08, 0.08, 0.08, 0.08, 0.08]),
  (0.035, [0.09, 0.08, 0.07, 0.06, 0.06, 0.06, 0.06, 0.05]),
  (0.0, [0.06, 0.05, 0.03, 0.02, 0.02, 0.02, 0.02, 0.02]),
]

fn slope(height: F64, band: Int) -> F64 {
  row = slopes.first_where(row => height > row.0) else panic("there's nothing to fall from")
  row.1[min(band - 1, 7)]
}

test "a 1 kHz tone has as many phons as decibels, which is what a phon means" {
  level = each(40.0, 50.0, 60.0, 70.0, 80.0)
  expect phons([Part { hertz: 1000.0, power: 1.0 }], level).is_near(level, 0.5)
}

test "other tones, and a machine's noise, are as loud as in the standard's examples" {
  expect phons([Part { hertz: 250.0, power: 1.0 }], 80.0).is_near(78.7, 0.3)
  expect phons([Part { hertz: 4000.0, power: 1.0 }], 40.0).is_near(46.3, 0.3)
  thirds = [
    -60, -60, 78, 79, 89, 72, 80, 89, 75, 87, 85, 79, 86, 80, 71, 70, 72, 71, 72, 74, 69, 65, 67,
    77, 68, 58, 45, 30,
  ]
  expect sones(thirds.map(level => F64(level))).is_near(83.3, 0.8)
}
