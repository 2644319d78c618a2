// Matching B's level to A's turns the rest of B down, and by more where the fault counts for more
// in the A-weighting. So the background's level is a clue to the pitch. These tests bound it.
import ./fault { Fault, Kind, Strength }
import ./machine { Machine }
import ./meter { db }
import ./pitch
import ./scene { Scene, widest_wobble }
import ./settings { Range }

// How many decibels quieter the noise and the hum are with this fault than without it.
fn dip(machine: Machine, fault: Fault) -> F64 {
  healthy = Scene { machine, fault: none, wobble: 0, volume: 0 }
  2.0 * db(healthy.recipe().noise / Scene { ..healthy, fault }.recipe().noise)
}

// The deepest dip on each rung, from +0.5 dB to +15 dB. README.md quotes these.
const deepest_dips = [
  0.1, 0.15, 0.15, 0.2, 0.3, 0.35, 0.45, 0.6, 0.8, 1.0, 1.4, 2.1, 2.8, 4.1, 5.5, 8.0,
]

test "a fault never turns the rest of B up, or down by more than its rung's bound" {
  machine = each(Machine.all)
  for strength, deepest in deepest_dips {
    for kind in Kind.all {
      for at in pitch.lowest..=pitch.highest {
        expect 0.0 <= dip(machine, Fault { kind, pitch: at, strength }) <= deepest
      }
    }
  }
}

// How often a listener would hit who heard nothing but the level of B's background, heard that to
// a tenth of a decibel, and knew the dip at every pitch. A's level would tell them nothing more.
fn hit_rate_by_level(machine: Machine, kind: Kind, strength: Strength, range: Range) -> F64 {
  pitches = range.bands().flat_map(band => List.filled_by(12, offset => Int(band.pitch_at(offset))))
  dips = pitches.map(at => (10.0 * dip(machine, Fault { kind, pitch: at, strength })).round())
  var hits = 0
  for tenths_heard in -200..=widest_wobble {
    // They point at the nine semitones in which most pitches could have given that level.
    fits = dips.map(tenths => (F64(tenths_heard) + tenths).abs() <= F64(widest_wobble))
    counts = List.filled_by(fits.size - 8, from => Int(fits[from..from + 9].count(it => it)))
    hits += counts.max() else panic("a range has at least four bands")
  }

  F64(hits) / F64(pitches.size * (2 * widest_wobble + 1))
}

// A band only keeps getting fainter for someone who hits more than two in three.
test "the background's level can't carry anyone down the ladder, and hardly helps with faint faults" {
  set_time_limit(120s)
  (range, blind, best) = each(
    (Range.full, 9.0 / 84.0, 0.3),
    (Range.low, 9.0 / 48.0, 0.52),
    (Range.high, 9.0 / 60.0, 0.33),
  )
  for machine in Machine.all {
    for kind in Kind.all {
      for strength in 0..=15 {
        rate = hit_rate_by_level(machine, kind, strength, range)
        expect blind - 1e-9 <= rate <= best
        if fault.lift_db(strength) <= 4.0 { expect rate <= blind + 0.05 }
      }
    }
  }
}
