// A listener's sessions, in the order that they were played.
import json { Json }
import ./session { Figures, Session, SessionId, Turn, session_length }

pub const sessions_kept = 500

pub type History { pub readonly ended: List<Session> = [], pub readonly open: Session? = none }
  claim @ended.size <= 500
  claim if @open is some(current) { current.turns.size < 20 }

pub History is Json

pub fn History.new() -> History { History {} }

// Where an answer was counted. Rounds are numbered from 1.
pub data Place { session: SessionId, round: Int }

pub fn History.record(edit self, turn: Turn, figures: Figures, now: Moment) -> Place {
  @end_if_idle(now)
  current = match @open.take() {
    some(earlier) => earlier.followed_by(turn, figures, now)
    none => Session((@ended.last()?.id.number else 0) + 1, turn, figures, now)
  }

  place = Place { session: current.id, round: current.turns.size }
  if current.is_full() { @keep(current) } else { @open = current }
  place
}

pub fn History.end(edit self) {
  if @open.take() is some(current) { @keep(current) }
}

pub fn History.is_idle(self, now: Moment) -> Bool {
  @open is some(current) and current.is_idle(now)
}

pub fn History.end_if_idle(edit self, now: Moment) {
  if @is_idle(now) { @end() }
}

fn History.keep(edit self, take finished: Session) {
  if @ended.size >= sessions_kept { _ = @ended.remove(0) }
  @ended.push(finished)
}

pub fn History.find_ended(self, id: SessionId) -> Session? { @ended.last_where(it => it.id == id) }

// A round whose result is showing keeps its number, unless its session has since been cut short.
pub fn History.round_number(self, answered: Place?) -> Int {
  if answered is some(place) and (place.round == session_length or @open?.id == place.session) {
    return place.round
  }

  (@open?.turns.size else 0) + 1
}
