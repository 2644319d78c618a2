// Matching B's loudness to A's turns the rest of B down, and by more where the fault counts for
// more. So the background's level is some clue to the pitch, as is any error in the match. These
// tests bound both.
import ./fault { Fault, Kind }
import ./loudness_meter
import ./machine { Machine }
import ./meter { db }
import ./pitch { Pitch }
import ./recipe_meter { parts_of }
import ./scene { Scene, widest_wobble }
import ./settings { Range }

// How many decibels quieter the noise and the hum are with this fault than without it.
fn dip(machine: Machine, fault: Fault) -> F64 {
  healthy = Scene { machine, fault: none, wobble: 0, volume: 0 }
  2.0 * db(healthy.recipe().noise / Scene { ..healthy, fault }.recipe().noise)
}

// The deepest dip on each rung, from +0.5 dB to +15 dB. README.md quotes these.
const deepest_dips = [
  0.1, 0.1, 0.15, 0.15, 0.2, 0.25, 0.3, 0.4, 0.5, 0.7, 0.9, 1.3, 1.7, 2.3, 3.1, 4.6,
]

test "a fault never turns the rest of B up, or down by more than its rung's bound" {
  machine = each(Machine.all)
  for strength, deepest in deepest_dips {
    for kind in Kind.all {
      for at in pitch.lowest..=pitch.highest {
        expect 0.0 <= dip(machine, Fault { kind, pitch: at, strength }) <= deepest
      }
    }
  }
}

// How often a listener would hit who heard nothing but one level in B, heard that to a tenth of a
// decibel, and knew its dip at every pitch. A's level would tell them nothing more.
fn hit_rate_by_level(range: Range, dip_at: fn(Pitch) -> F64) -> F64 {
  pitches = range.bands().flat_map(band => List.filled_by(12, offset => band.pitch_at(offset)))
  dips = pitches.map(at => (10.0 * dip_at(at)).round())
  var hits = 0
  for tenths_heard in -200..=200 {
    // They point at the nine semitones in which most pitches could have given that level.
    fits = dips.map(tenths => (F64(tenths_heard) + tenths).abs() <= F64(widest_wobble))
    counts = List.filled_by(fits.size - 8, from => Int(fits[from..from + 9].count(it => it)))
    hits += counts.max() else panic("a range has at least four bands")
  }

  F64(hits) / F64(pitches.size * (2 * widest_wobble + 1))
}

// A band only keeps getting fainter for someone who hits more than two in three.
test "the background's level can't carry anyone down the ladder, and hardly helps with faint faults" {
  set_time_limit(120s)
  (range, blind, best) = each(
    (Range.full, 9.0 / 84.0, 0.2),
    (Range.low, 9.0 / 48.0, 0.34),
    (Range.high, 9.0 / 60.0, 0.23),
  )
  for machine in Machine.all {
    for kind in Kind.all {
      for strength in 0..=15 {
        rate = hit_rate_by_level(range, at => dip(machine, Fault { kind, pitch: at, strength }))
        expect blind - 1e-9 <= rate <= best
        if fault.lift_db(strength) <= 4.0 { expect rate <= blind + 0.03 }
      }
    }
  }
}

fn phons(machine: Machine, fault: Fault?) -> F64 {
  loudness_meter.phons(
    parts_of(Scene { machine, fault, wobble: 0, volume: 0 }.recipe()),
    55.0 + 36.0,
  )
}

test "how loud B seems hardly helps, even with the strongest faults" {
  set_time_limit(120s)
  (range, blind) = each((Range.full, 9.0 / 84.0), (Range.low, 9.0 / 48.0), (Range.high, 9.0 / 60.0))
  for machine in Machine.all {
    healthy = phons(machine, none)
    for kind in Kind.all {
      rate = hit_rate_by_level(
        range,
        at => healthy - phons(machine, Fault { kind, pitch: at, strength: 15 }),
      )
      expect blind - 1e-9 <= rate <= blind + 0.05
    }
  }
}
