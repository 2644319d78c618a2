// Everything in a round that's left to chance.
import ./fault { Kind }
import ./machine { Machine }
import ./pitch { Band, Offset, octave }
import ./scene { Wobble, widest_wobble }
import ./settings { Settings }

pub data Dice {
  kind: Kind,
  band: Band,
  offset: Offset,
  machine: Machine,
  healthy_wobble: Wobble,
  faulty_wobble: Wobble,
}

// Each is drawn by itself, with no memory of earlier rounds, so none is a clue to another.
pub fn roll(settings: Settings) -> Dice {
  // There are six draws, and each alone chooses one die, from all the values that it can take.
  claim Random.below.calls.size == 6
  claim drew(0, settings.hunt.kinds(), result.kind)
  claim drew(1, settings.range.bands(), result.band)
  claim drew(2, range_list(0, 12), Int(result.offset))
  claim drew(3, Machine.all, result.machine)

  // So neither level, from -2 to +2 dB, says anything about the fault or about the other level.
  claim drew(4, range_list(-20, 21), Int(result.healthy_wobble))
  claim drew(5, range_list(-20, 21), Int(result.faulty_wobble))

  Dice {
    kind: pick(settings.hunt.kinds()),
    band: pick(settings.range.bands()),
    offset: Random.below(octave),
    machine: pick(Machine.all),
    healthy_wobble: roll_wobble(),
    faulty_wobble: roll_wobble(),
  }
}

fn pick<T: Copy>(choices: [T]) -> T { choices[Random.below(choices.size)] }

fn roll_wobble() -> Wobble { Random.below(2 * widest_wobble + 1) - widest_wobble }

// Whether the draw at this position was a fair choice among `choices`, and fell on `chosen`.
spec fn drew<T: Equal>(position: Int, choices: [T], chosen: T) -> Bool {
  draw = Random.below.calls[position]
  draw.args.n == choices.size and draw.result is some(index) and choices[index] == chosen
}
