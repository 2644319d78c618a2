// Whether a listener is getting better. Figures fall at first even for someone who isn't, so only
// firm ones are compared.
import math
import ./fault { Kind }
import ./pitch { Band }
import ./sensitivity { Sensitivity }
import ./session { Session }

pub const comparisons_to_tell = 3

// Logarithms are a little inexact, and a mean of just 3/4 or 4/3 has to count.
const rounding_error = 1e-12

pub data Comparison {
  kind: Kind,
  band: Band,
  earliest: Sensitivity,
  newest: Sensitivity,
  ratio: F64,
}

spec fn is_firm(ended: Session, kind: Kind, band: Band) -> Bool {
  ended.figures.at(kind, band) is :settled(_) | :out_of_reach
}

// Returns none unless this kind and band qualifies.
fn compare(ended: [Session], kind: Kind, band: Band) -> Comparison? {
  spec was_retested = any later in 0..ended.size {
    ended[later].has_tested(kind, band) and any i in 0..later { is_firm(ended[i], kind, band) }
  }

  claim (result is not none) == (was_retested and is_firm(ended[ended.size - 1], kind, band))

  // Nobody is flattered by the fall that every figure begins with.
  claim if result is some(compared) {
    compared.earliest is :settled(_) | :out_of_reach
      and compared.newest is :settled(_) | :out_of_reach
  }

  first_firm = try ended.find_where(it => it.figures.at(kind, band).firm_lift() is not none)
  last_tested = try ended.find_last_where(it => it.has_tested(kind, band))
  if last_tested <= first_firm { return none }
  earliest = ended[first_firm].figures.at(kind, band)
  newest = ended[ended.size - 1].figures.at(kind, band)
  ratio = (try newest.firm_lift()) / (try earliest.firm_lift())
  Comparison { kind, band, earliest, newest, ratio }
}

pub fn comparisons(ended: [Session]) -> List<Comparison> {
  Kind.all.flat_map(kind => Band.all.filter_map(band => compare(ended, kind, band)))
}

// The geometric mean, if there are enough to go by.
pub fn mean_ratio(compared: [Comparison]) -> F64? {
  if compared.size < comparisons_to_tell { return none }
  (math.sum_of(compared, it => it.ratio.ln()) / F64(compared.size)).exp()
}

pub table Trend | label: Str {
  too_soon      | "too soon to tell"
  keener        | "keener"
  steady        | "about the same"
  less_keen     | "less keen"
}

pub fn trend(compared: [Comparison]) -> Trend {
  claim (result == :too_soon) == (compared.size < 3)

  mean = mean_ratio(compared) else return :too_soon
  if mean <= 3.0 / 4.0 + rounding_error { return :keener }
  if mean >= 4.0 / 3.0 - rounding_error { :less_keen } else { :steady }
}
