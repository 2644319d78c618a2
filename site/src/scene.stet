// A scene is what the page asks to hear.
import ./fault { Fault }
import ./machine { Machine }
import ./recipe { Recipe }

// The A-weighted level at full volume, in decibels from full scale. It leaves enough room under
// the ceiling that the strongest fault isn't clipped, which would give it away.
pub const full_level = -36.0

pub const quietest = -30

// The listener's own setting, in decibels. It can only turn the sound down.
pub type Volume = Int where quietest <= it <= 0

pub const widest_wobble = 20

// A random change of level, in tenths of a decibel.
pub type Wobble = Int where -widest_wobble <= it <= widest_wobble

pub data Scene { machine: Machine, fault: Fault?, wobble: Wobble, volume: Volume }

// The level has nothing to do with the fault, or with the machine.
pub fn Scene.recipe(self) -> Recipe {
  Recipe(@machine, @fault).at_level(full_level + F64(@volume) + F64(@wobble) / 10.0)
}
