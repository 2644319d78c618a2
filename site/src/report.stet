// The figures for the page's tables, and for the download.
import csv
import fields
import ./fault { Kind, lift_db }
import ./habits
import ./improvement { Comparison }
import ./pitch { Band, Pitch }
import ./profile { Profile }
import ./session { Session }

pub data Row {
  band: Text,
  peak: Text,
  whine: Text,
  hits: Text,
  octave_high: Int,
  octave_low: Int,
  median_error: Text,
}

pub Row is fields.Fields

pub fn rows(profile: Profile) -> List<Row> { Band.all.map(band => row(profile, band)) }

fn row(profile: Profile, band: Band) -> Row {
  answers = profile.ladder(:peak, band).answers + profile.ladder(:whine, band).answers
  (mix_ups, lean) = (habits.mix_ups(answers), habits.lean(answers))
  Row {
    band: band.label,
    peak: profile.figure(:peak, band).label(),
    whine: profile.figure(:whine, band).label(),
    hits: "{answers.count(it => it.is_hit())} of {answers.size}",
    octave_high: mix_ups.high,
    octave_low: mix_ups.low,
    median_error: if lean.guesses() == 0 { "–" } else { "{habits.error_label(lean.typical)} st" },
  }
}

// How one kind and band has changed.
pub data Change { tested: Text, before: Text, after: Text }

pub Change is fields.Fields

pub fn shifts(ended: Session) -> List<Change> {
  Kind.all.flat_map(kind => Band.all.filter_map(band => {
    shift = try ended.shift(kind, band)
    Change {
      tested: "{kind.label}s at {band.label}",
      before: "{lift_db(shift.from).to_fixed(1)} dB",
      after: "{lift_db(shift.to).to_fixed(1)} dB",
    }
  }))
}

pub fn comparisons(compared: [Comparison]) -> List<Change> {
  compared.map(it => Change {
    tested: "{it.kind.label}s at {it.band.label}",
    before: it.earliest.label(),
    after: it.newest.label(),
  })
}

// Every answer that's kept, for someone who wants to do their own sums.
pub fn answers_as_csv(profile: Profile) -> Text {
  var out = csv.Writer.for_programs(',', line_ending: :lf)
  out.write_row(["kind", "fault_hz", "lift_db", "guess_hz", "verdict"])
  for kind in Kind.all {
    for answer in Band.all.flat_map(band => profile.ladder(kind, band).answers) {
      guess = answer.guess.map(whole_hertz) else ""
      lift = lift_db(answer.strength).to_fixed(1)
      out.write_row([kind.name, whole_hertz(answer.truth), lift, guess, answer.verdict().name])
    }
  }

  out.take_text()
}

fn whole_hertz(at: Pitch) -> Text { pitch.hertz(at).round().to_fixed(0) }
