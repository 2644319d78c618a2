// A scene is what the page asks to hear.
import ./fault { Fault }
import ./machine { Machine }
import ./recipe { Recipe }

// A healthy machine's A-weighted level at full volume, in decibels from full scale. It leaves
// enough room under the ceiling that the strongest fault isn't clipped, which would give it away.
pub const full_level = -36.0

pub const quietest = -30

// The listener's own setting, in decibels. It can only turn the sound down.
pub type Volume = Int where quietest <= it <= 0

pub const widest_wobble = 20

// A random change of level, in tenths of a decibel.
pub type Wobble = Int where -widest_wobble <= it <= widest_wobble

pub data Scene { machine: Machine, fault: Fault?, wobble: Wobble, volume: Volume }

// The sound is to seem as loud as its machine would with no fault, at this A-weighted level. That
// has nothing to do with the fault, or with the machine.
fn Scene.level(self) -> F64 {
  claim (10.0 * result - F64(-360 + 10 * @volume + @wobble)).abs() <= 1e-9

  // Chance moves it by 2 dB at most, and nothing takes it past -34 dB.
  claim (result - F64(-36 + @volume)).abs() <= 2.0 + 1e-9 and result <= -34.0 + 1e-9

  full_level + F64(@volume) + F64(@wobble) / 10.0
}

pub fn Scene.recipe(self) -> Recipe {
  claim identical(result, Recipe(@machine, @fault).at_level(@level()))

  Recipe(@machine, @fault).at_level(@level())
}
