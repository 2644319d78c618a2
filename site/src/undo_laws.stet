// What's proved of giving an answer and then taking it back. The page calls none of this.
import ./fault { Kind }
import ./ladder { Answer }
import ./pitch { Band }
import ./profile { Profile, Recorded }

pub data Given { kind: Kind, band: Band, answer: Answer, at: Moment }
  where band.covers(answer.truth)

fn give(edit listener: Profile, given: Given) -> ignorable Recorded {
  listener.record(given.kind, given.band, given.answer, given.at)
}

// Any answer but a session's twentieth can be taken back. All is then as if only time had passed.
pub fn give_and_take_back(edit listener: Profile, given: Given) -> Bool {
  claim if result {
    identical(listener, after_waiting(old listener, given.at))
  } else {
    listener.sessions.open is none and listener.sessions.ended.last()?.entries.size == 20
  }

  undo = give(edit listener, given).undo else return false
  listener.take_back(undo)
}

spec fn after_waiting(start: Profile, now: Moment) -> Profile {
  var changed = start
  changed.end_session_if_idle(now)
  changed
}

// Nothing is taken back twice.
pub fn take_back_twice(edit listener: Profile, given: Given) -> Bool {
  claim not result

  undo = give(edit listener, given).undo else return false
  listener.take_back(undo) and listener.take_back(undo)
}

// A second tab's answer is never swept away with the first's.
pub fn take_back_the_earlier(edit listener: Profile, first: Given, second: Given) -> Bool {
  claim not result

  undo = give(edit listener, first).undo else return false
  give(edit listener, second)
  listener.take_back(undo)
}
