// What's kept in the browser between visits.
import storage
import ./fault { Kind }
import ./ladder { Answer }
import ./pitch { Band }
import ./profile { Profile, Recorded, Strengths, Undo }
import ./scene { Volume }
import ./settings { Hunt, Range, Settings }

live profile_slot = storage.slot("profile", Profile())
live settings_slot = storage.slot("settings", Settings {})

pub live profile = @profile_slot.value
pub live is_damaged = @profile_slot.is_unreadable
pub live settings = @settings_slot.value

pub fn set_volume(volume: Volume) { @settings_slot.change(it => it.volume = volume) }

pub fn set_hunt(hunt: Hunt) { @settings_slot.change(it => it.hunt = hunt) }

pub fn set_range(range: Range) { @settings_slot.change(it => it.range = range) }

pub type Receipt = recorded(Recorded) | overtaken

// The answer is overtaken, and left out, if any ladder has moved since its round was `dealt`. Only
// the write can tell, since this tab may not have heard of another's change yet.
pub fn record(kind: Kind, band: Band, answer: Answer, dealt: Strengths) -> Receipt {
  proved require band.covers(answer.truth) and answer.strength == dealt.at(kind, band)

  now = Clock.now()
  @profile_slot.change(it => {
    if it.strengths() == dealt {
      Receipt.recorded(it.record(kind, band, answer, now))
    } else {
      Receipt.overtaken
    }
  })
}

// Returns false if it's too late, which another tab may have made it a moment ago.
pub fn take_back(undo: Undo) -> Bool {
  // The hour may be up already, or be up once it runs from the answer before.
  end_session_if_idle()
  is_taken_back = @profile_slot.change(it => it.take_back(undo))
  end_session_if_idle()
  is_taken_back
}

pub fn end_session() { @profile_slot.change(it => it.end_session()) }

// The ending is saved, so that a clock that goes back can't reopen the session.
fn end_session_if_idle() {
  now = Clock.now()
  if @profile.sessions.is_idle(now) { @profile_slot.change(it => it.end_session_if_idle(now)) }
}

// This looks every second, since one long timer would stand still while the device slept.
task watch_the_clock {
  loop {
    await until @profile.sessions.open is not none
    end_session_if_idle()
    await sleep(1s)
  }
}

pub fn erase() { @profile_slot.set(Profile()) }
