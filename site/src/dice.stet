// Everything in a round that's left to chance.
import random { Rng }
import ./fault { Kind }
import ./machine { Machine }
import ./pitch { Band, Offset, octave }
import ./scene { Wobble, widest_wobble }
import ./settings { Settings }

pub data Dice {
  kind: Kind,
  band: Band,
  offset: Offset,
  machine: Machine,
  plain_wobble: Wobble,
  faulty_wobble: Wobble,
}

// Each is drawn by itself, with no memory of earlier rounds, so none is a clue to another.
pub fn roll(settings: Settings, seed: Int) -> Dice {
  var rng = random.new(seed)
  Dice {
    kind: pick(edit rng, settings.hunt.kinds()),
    band: pick(edit rng, settings.range.bands()),
    offset: rng.below(octave),
    machine: pick(edit rng, Machine.all),
    plain_wobble: rng.between(-widest_wobble, widest_wobble),
    faulty_wobble: rng.between(-widest_wobble, widest_wobble),
  }
}

fn pick<T: Copy>(edit rng: Rng, choices: [T]) -> T { choices[rng.below(choices.size)] }
