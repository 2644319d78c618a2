// All that's known about one listener: a ladder for each kind of fault in each band, and their
// sessions. They're saved as one value, so no answer can reach one without the other.
import json { Json }
import ./fault { Kind, Strength }
import ./history { History, Place }
import ./ladder { Answer, Shift, Ladder, strength_after }
import ./pitch { Band }
import ./sensitivity { Sensitivity }
import ./session { Figures, Session, Entry }

const band_count = 7
const ladder_count = 2 * band_count

pub type Profile { ladders: List<Ladder>, pub readonly sessions: History = History() }
  claim @ladders.size == ladder_count

  // Every answer is kept under the band that its fault was in. A saved profile is held to this too.
  claim every i, ladder in @ladders {
    every answer in ladder.answers { Band.all[i % band_count].covers(answer.truth) }
  }

  // No method changes two ladders, even one that's added later.
  claim every method {
    every later in 0..ladder_count {
      every earlier in 0..later {
        identical(@ladders[earlier], old @ladders[earlier])
          or identical(@ladders[later], old @ladders[later])
      }
    }
  }

  // Only giving an answer or taking it back changes a band, and nothing changes an ended session.
  claim every method except [record, take_back] { identical(@ladders, old @ladders) }
  claim every method { history.carries_on(old @sessions.ended, @sessions.ended) }

// Saved profiles have an older name for their ladders.
pub Profile is Json { ladders as "tracks" }

pub fn Profile.new() -> Profile {
  claim every ladder in result.ladders { ladder.strength == 14 and ladder.answers.is_empty() }

  Profile { ladders: List.filled(ladder_count, Ladder()) }
}

fn position(kind: Kind, band: Band) -> Int { Int(kind) * band_count + Int(band) }

pub fn Profile.ladder(self, kind: Kind, band: Band) -> read Ladder {
  claim every answer in result.answers { band.center - 6 <= answer.truth <= band.center + 5 }

  @ladders[position(kind, band)]
}

// The strength that each kind of fault is due at, in each band.
pub type Strengths { rungs: List<Strength> }
  claim @rungs.size == ladder_count

pub fn Strengths.at(self, kind: Kind, band: Band) -> Strength { @rungs[position(kind, band)] }

pub fn Profile.strengths(self) -> Strengths {
  claim every kind: Kind {
    every band: Band { result.at(kind, band) == @ladder(kind, band).strength }
  }

  Strengths { rungs: @ladders.map(it => it.strength) }
}

// What My chart says of one kind of fault in one band.
pub fn Profile.figure(self, kind: Kind, band: Band) -> Sensitivity {
  sensitivity.estimate(@ladder(kind, band).answers)
}

fn Profile.figures(self) -> Figures {
  Figures {
    peaks: Band.all.map(band => @figure(:peak, band)),
    whines: Band.all.map(band => @figure(:whine, band)),
  }
}

// All that one answer changed, as it was before and after. The earlier ladder is kept whole, since
// a full one drops its oldest answer to make room.
pub type Undo {
  kind: Kind,
  band: Band,
  ladder_before: Ladder,
  ladder_after: Ladder,
  session_before: Session?,
  session_after: Session,
}
  claim every answer in @ladder_before.answers { @band.covers(answer.truth) }
  claim history.is_one_short(@session_before, @session_after)

// An answer that ends its session has no `undo`, since an ended session never changes.
pub data Recorded { shift: Shift, place: Place, undo: Undo? }

// This is the only function that adds to a ladder, or to a session.
pub fn Profile.record(
  edit self,
  kind: Kind,
  band: Band,
  answer: Answer,
  now: Moment,
) -> ignorable Recorded {
  proved require band.covers(answer.truth)

  spec before = (old self).ladder(kind, band).strength
  claim @ladder(kind, band).strength == strength_after((old self).ladder(kind, band), answer)
  claim @ladder(kind, band).answers.last() == answer

  claim every other_kind: Kind {
    every other_band: Band {
      (other_kind == kind and other_band == band)
        or identical(@ladder(other_kind, other_band), (old self).ladder(other_kind, other_band))
    }
  }

  // It counts in one session, with what it did to its band, and the chart as it now stands.
  claim history.counts_once(
    old @sessions,
    Entry { kind, answer, shift: Shift { from: before, to: @ladder(kind, band).strength } },
    now,
    @sessions,
  )
  claim @sessions.newest() is some(newest) and every any_kind: Kind {
    every any_band: Band {
      identical(
        newest.figures.at(any_kind, any_band),
        sensitivity.estimate(@ladder(any_kind, any_band).answers),
      )
    }
  }

  ladder_before = copy @ladder(kind, band)
  session_before = @sessions.open_at(now)
  shift = @ladders[position(kind, band)].record(answer)
  place = @sessions.record(Entry { kind, answer, shift }, @figures(), now)
  Recorded { shift, place, undo: @undo_to(kind, band, ladder_before, session_before) }
}

// The way back from the answer that's just been recorded, unless that ended its session.
fn Profile.undo_to(
  self,
  kind: Kind,
  band: Band,
  take ladder_before: Ladder,
  take session_before: Session?,
) -> Undo? {
  proved require every answer in ladder_before.answers { band.covers(answer.truth) }
  proved require if @sessions.open is some(current) {
    history.is_one_short(session_before, current)
  }

  session_after = try @sessions.open
  Undo {
    kind,
    band,
    ladder_before,
    ladder_after: @ladder(kind, band),
    session_before,
    session_after,
  }
}

// Once anything has been built on an answer, it can't be taken back both wholly and alone.
pub fn Profile.can_take_back(self, undo: Undo) -> Bool {
  @sessions.open == undo.session_after and @ladder(undo.kind, undo.band) == undo.ladder_after
}

// Returns false if it's too late.
pub fn Profile.take_back(edit self, undo: Undo) -> Bool {
  claim result == (old self).can_take_back(undo)
  claim if not result { identical(self, old self) }

  // The open session loses its last answer and no other, and the ended ones lose nothing.
  claim if result {
    old @sessions.open is some(current) and history.is_one_short(@sessions.open, current)
  }

  claim identical(@sessions.ended, old @sessions.ended)
  claim every kind: Kind {
    every band: Band {
      (kind == undo.kind and band == undo.band)
        or identical(@ladder(kind, band), (old self).ladder(kind, band))
    }
  }

  if not @can_take_back(undo) { return false }
  @ladders[position(undo.kind, undo.band)] = undo.ladder_before
  @sessions.rewind(undo.session_before)
  true
}

pub fn Profile.end_session(edit self) { @sessions.end() }

pub fn Profile.end_session_if_idle(edit self, now: Moment) { @sessions.end_if_idle(now) }

pub fn Profile.answers(self) -> List<Answer> { @ladders.flat_map(it => it.answers) }
