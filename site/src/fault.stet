// A fault is what's hidden in the noise.
import json { Json }
import ./pitch { Pitch }

pub table Kind | label: Str {
  peak         | "Peak"
  whine        | "Whine"
}

pub const faintest = 0
pub const strongest = 15

// A ladder's rung, which is a position in the lifts below. There's no rung above the top, whatever
// is answered.
pub type Strength = Int where faintest <= it <= strongest

// A fault's lift is how much it raises the noise in the third of an octave around it, as an
// analyzer would show. These are in tenths of a decibel, and each is about 1.25 times the last.
const lifts = [5, 6, 8, 10, 13, 16, 20, 25, 32, 40, 50, 65, 80, 100, 120, 150]

claim every strength in faintest..strongest { lift_db(strength) < lift_db(strength + 1) }

pub fn lift_db(strength: Strength) -> F64 {
  claim 0.5 <= result <= 15.0

  F64(lifts[strength]) / 10.0
}

pub fn lift_label(strength: Strength) -> Text { "+{lift_db(strength).to_fixed(1)} dB" }

pub data Fault is Json { kind: Kind, pitch: Pitch, strength: Strength }

expect lift_label(faintest) == "+0.5 dB"
expect lift_label(strongest) == "+15.0 dB"
