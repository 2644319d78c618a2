// One sitting, of up to twenty answers.
import json { Json }
import ./fault { Kind }
import ./ladder { Answer, Shift }
import ./pitch { Band }
import ./sensitivity { Sensitivity }

pub const session_length = 20
pub const longest_pause = 60m

// A session's record of one answer, and of what it did to its ladder.
pub data Entry is Json { kind: Kind, answer: Answer, shift: Shift }

fn Entry.tests(self, kind: Kind, band: Band) -> Bool {
  @kind == kind and band.covers(@answer.truth)
}

// Numbers begin again after Start over, and a clock can go back, so it takes both to name a
// session.
pub data SessionId is Json { number: Int, began: Moment }

// What My chart says of each band, from the lowest up.
pub type BandFigures = List<Sensitivity> where it.size == 7 and it.all(is_on_ladder)
pub data Figures is Json { peaks: BandFigures, whines: BandFigures }

// A mean of the ladder's lifts can be a hair past either end of it.
fn is_on_ladder(figure: Sensitivity) -> Bool {
  if figure.lift() is some(lift) { 0.499 < lift < 15.001 } else { true }
}

pub fn Figures.at(self, kind: Kind, band: Band) -> Sensitivity {
  if kind == :peak { @peaks[Int(band)] } else { @whines[Int(band)] }
}

// `latest` and `figures` are as of its last answer.
pub type Session {
  pub readonly id: SessionId,
  pub readonly entries: List<Entry>,
  pub readonly latest: Moment,
  pub readonly figures: Figures,
}
  claim 1 <= @entries.size <= 20

// Saved sessions have an older name for their entries.
pub Session is Json { entries as "turns" }

pub fn Session.new(number: Int, first: Entry, figures: Figures, now: Moment) -> Session {
  Session { id: SessionId { number, began: now }, entries: [first], latest: now, figures }
}

pub fn Session.followed_by(self, entry: Entry, figures: Figures, now: Moment) -> Session {
  proved require not @is_full()

  Session { id: @id, entries: @entries + [entry], latest: now, figures }
}

pub fn Session.is_full(self) -> Bool { @entries.size == session_length }

pub fn Session.is_idle(self, now: Moment) -> Bool { now - @latest >= longest_pause }

pub fn Session.answers(self) -> List<Answer> { @entries.map(it => it.answer) }

pub fn Session.hits(self) -> Size { @entries.count(it => it.answer.is_hit()) }

pub fn Session.has_tested(self, kind: Kind, band: Band) -> Bool {
  @entries.any(it => it.tests(kind, band))
}

// A band's strength before and after this session, if it was tested.
pub fn Session.shift(self, kind: Kind, band: Band) -> Shift? {
  own = @entries.filter(it => it.tests(kind, band))
  Shift { from: (try own.first()).shift.from, to: (try own.last()).shift.to }
}
