// What the page says about an answer.
import ./fault { Kind, Strength, lift_label }
import ./ladder { Answer, Shift }
import ./pitch { Band }

pub fn headline(answer: Answer) -> Text {
  opening = match answer.verdict() {
    :hit => "Got it."
    :octave_high => "An octave too high."
    :octave_low => "An octave too low."
    :too_high => "Too high."
    :too_low => "Too low."
    :not_heard => "That one got away."
  }

  "{opening} It was at {pitch.label(answer.truth)}."
}

pub fn distance(answer: Answer) -> Text {
  error = answer.error() else return "Switch again, now that you know where to listen."
  if error == 0 { return "You were spot on." }
  "You were {error.abs().with_noun("semitone", "semitones")} {if error > 0 { "high" } else { "low" }}."
}

pub fn consequence(kind: Kind, band: Band, shift: Shift) -> Text {
  subject = "{kind.label}s in the {band.label} band"
  change = "from {lift_label(shift.from)} to {lift_label(shift.to)}"
  if shift.to < shift.from { return "{subject} get fainter, {change}." }
  if shift.to > shift.from { return "{subject} get stronger, {change}." }
  limit = if shift.to == fault.faintest { "faint" } else { "strong" }
  "{subject} stay at {lift_label(shift.to)}, which is as {limit} as they go."
}

pub fn advice(kind: Kind, band: Band) -> Text {
  "On the bench, you might check for {suspect(kind, band)}."
}

// These are places to start looking, and not a diagnosis.
table suspect(kind: Kind, band: Band) -> Str {
  :peak  | :hz125  => "a side panel or the cabinet booming"
  :peak  | :hz250  => "the tub drumming under the spray"
  :peak  | :hz500  => "water sloshing in the sump"
  :peak  | :hz1000 => "jets striking the door"
  :peak  | :hz2000 => "air drawn into the pump"
  :peak  | :hz4000 => "splash leaking past a seal"
  :peak  | :hz8000 => "the inlet valve hissing"
  :whine | :hz125  => "mains hum from the drain motor"
  :whine | :hz250  => "the impeller’s vanes passing the outlet"
  :whine | :hz500  => "a harmonic of the wash pump"
  :whine | :hz1000 => "the drying fan’s blades"
  :whine | :hz2000 => "the motor’s slots or a gear"
  :whine | :hz4000 => "a dry bearing or shaft seal"
  :whine | :hz8000 => "the inverter’s switching"
}
