// The machines that a fault can hide in.

// - motor: turns a second. Each is about halfway between two pitches of the scale, as its
//   harmonics are, so a whine never lands on the hum and cancels it.
// - muffle: the frequency above which the cabinet takes the edge off the noise.
// - swirl and depth: how many times a second the noise swells, and by how much.
pub table Machine | label: Str  | motor: F64 | muffle: F64 | swirl: F64 | depth: F64 {
  main_wash       | "Main wash" | 48.2       | 1400.0      | 0.9        | 0.22
  rinse           | "Rinse"     | 45.5       | 3000.0      | 1.4        | 0.18
  draining        | "Draining"  | 57.3       | 900.0       | 3.1        | 0.14
  drying          | "Drying"    | 42.9       | 2000.0      | 0.3        | 0.04
}

// A harmonic of the motor, and how far it stands above the third of an octave of noise around it.
pub data Harmonic { number: F64, db: F64 }

pub const hum = [
  Harmonic { number: 1.0, db: 4.0 },
  Harmonic { number: 2.0, db: 7.0 },
  Harmonic { number: 3.0, db: 3.0 },
  Harmonic { number: 4.0, db: 5.0 },
  Harmonic { number: 6.0, db: 2.0 },
  Harmonic { number: 8.0, db: -1.0 },
]
