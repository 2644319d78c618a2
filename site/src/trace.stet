// What the analyzer draws: a bar for each semitone of the scale.
import ./fault { Fault }
import ./machine { Machine }
import ./pitch { Pitch, highest, lowest }
import ./recipe { Recipe }

// Heights are in percent of the screen's. The middle of the healthy noise is at `middle_height`.
const middle_height = 36.0
const height_per_db = 2.0

pub data Bar { key pitch: Pitch, healthy: F64, faulty: F64 }

pub fn bars(machine: Machine, fault: Fault?) -> List<Bar> {
  (healthy, faulty) = (Recipe(machine, none), Recipe(machine, fault))
  reference = healthy.power_at(-6)
  var found = List<Bar>()
  for pitch in lowest..=highest {
    found.push(Bar {
      pitch,
      healthy: height(healthy.power_at(pitch) / reference),
      faulty: height(faulty.power_at(pitch) / reference),
    })
  }

  found
}

fn height(power: F64) -> F64 {
  (middle_height + height_per_db * 10.0 * power.log10()).round_to(1)
}

// The scale has 97 places, so each gets one percent of the width, with a little over at the ends.
pub fn percent_across(semitones: Int) -> Int { semitones + 50 }

// The pitch that's under a pointer `x` pixels across a scale that's `width` wide.
pub fn pitch_under(x: F64, width: F64) -> Pitch {
  (x / width * 100.0 - 50.0).round().to_int_clamped(lowest, highest)
}
