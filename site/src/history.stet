// A listener's sessions, in the order that they were played.
import json { Json }
import ./session { Figures, Session, SessionId, Entry, session_length }

pub const sessions_kept = 500

pub type History { pub readonly ended: List<Session> = [], pub readonly open: Session? = none }
  claim @ended.size <= 500
  claim if @open is some(current) { current.entries.size < 20 }

  // An ended session never changes, moves or reopens, and goes only as the oldest of 501.
  claim every method { carries_on(old @ended, @ended) }

pub spec fn carries_on(before: [Session], after: [Session]) -> Bool {
  identical(after, before) or (after.last() is some(newest) and adds(before, newest, after))
}

spec fn adds(before: [Session], newest: Session, after: [Session]) -> Bool {
  identical(after, before[(if before.size < 500 { 0 } else { 1 })..] + [newest])
}

// Whether `ended` has taken in the open session, if there was one, just as it stood.
spec fn keeps_all(before: History, ended: [Session]) -> Bool {
  if before.open is some(current) {
    adds(before.ended, current, ended)
  } else {
    identical(ended, before.ended)
  }
}

// Whether this entry went into one session, and nothing else into any.
pub spec fn counts_once(before: History, entry: Entry, now: Moment, after: History) -> Bool {
  if before.open is some(current) and now - current.latest < 60m {
    joined = after.newest() else return false
    joined.id == current.id
      and joined.entries == current.entries + [entry]
      and if current.entries.size == 19 {
        after.open is none and adds(before.ended, joined, after.ended)
      } else {
        after.open is not none and identical(after.ended, before.ended)
      }
  } else {
    begun = after.open else return false
    begun.entries == [entry] and begun.id.began == now and keeps_all(before, after.ended)
  }
}

pub spec fn History.newest(self) -> Session? {
  if @open is none { @ended.last() } else { @open }
}

pub History is Json

pub fn History.new() -> History { History {} }

// Where an answer was counted. Rounds are numbered from 1.
pub data Place { session: SessionId, round: Int }

pub fn History.record(edit self, entry: Entry, figures: Figures, now: Moment) -> Place {
  claim counts_once(old self, entry, now, self)
  claim @newest() is some(newest)
    and newest.latest == now
    and identical(newest.figures, figures)
    and result.session == newest.id
    and result.round == newest.entries.size

  @end_if_idle(now)
  current = match @open.take() {
    some(earlier) => earlier.followed_by(entry, figures, now)
    none => Session((@ended.last()?.id.number else 0) + 1, entry, figures, now)
  }

  place = Place { session: current.id, round: current.entries.size }
  if current.is_full() { @keep(current) } else { @open = current }
  place
}

// Puts the open session back to `earlier`, which is none if it has had only one answer.
pub fn History.rewind(edit self, earlier: Session?) {
  proved require @open is some(current) and is_one_short(earlier, current)

  @open = earlier
}

// Whether `earlier` has all of this session's answers but the last.
pub spec fn is_one_short(earlier: Session?, later: Session) -> Bool {
  kept = earlier else return later.entries.size == 1
  kept.id == later.id and kept.entries == later.entries[..later.entries.size - 1]
}

pub fn History.end(edit self) {
  claim @open is none and keeps_all(old self, @ended)

  if @open.take() is some(current) { @keep(current) }
}

pub fn History.is_idle(self, now: Moment) -> Bool {
  @open is some(current) and current.is_idle(now)
}

// The session that an answer would join, if it wouldn't begin a new one.
pub fn History.open_at(self, now: Moment) -> Session? {
  if @is_idle(now) { none } else { @open }
}

pub fn History.end_if_idle(edit self, now: Moment) {
  claim if old @open is some(current) and now - current.latest >= 60m {
    @open is none and keeps_all(old self, @ended)
  } else {
    identical(self, old self)
  }

  if @is_idle(now) { @end() }
}

fn History.keep(edit self, take finished: Session) {
  if @ended.size >= sessions_kept { _ = @ended.remove(0) }
  @ended.push(finished)
}

pub fn History.find_ended(self, id: SessionId) -> Session? { @ended.last_where(it => it.id == id) }

// A round whose result is showing keeps its number, unless its session has since been cut short.
pub fn History.round_number(self, answered: Place?) -> Int {
  if answered is some(place) and (place.round == session_length or @open?.id == place.session) {
    return place.round
  }

  (@open?.entries.size else 0) + 1
}
