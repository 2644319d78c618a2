// What's kept in the browser between visits.
import storage
import ./fault { Kind }
import ./feedback { Shift }
import ./pitch { Band }
import ./profile { Profile }
import ./scene { Volume }
import ./settings { Hunt, Range, Settings }
import ./track { Answer }

live profile_slot = storage.slot("profile", Profile())
live settings_slot = storage.slot("settings", Settings {})

pub live profile = @profile_slot.value
pub live is_damaged = @profile_slot.is_unreadable
pub live settings = @settings_slot.value

pub fn set_volume(volume: Volume) { @settings_slot.change(it => it.volume = volume) }

pub fn set_hunt(hunt: Hunt) { @settings_slot.change(it => it.hunt = hunt) }

pub fn set_range(range: Range) { @settings_slot.change(it => it.range = range) }

// Another tab may have moved the band since the round was dealt, so this says what really changed.
pub fn record(kind: Kind, band: Band, answer: Answer) -> Shift {
  proved require band.covers(answer.truth)

  @profile_slot.change(it => {
    from = it.track(kind, band).strength
    it.record(kind, band, answer)
    Shift { from, to: it.track(kind, band).strength }
  })
}

pub fn erase() { @profile_slot.set(Profile()) }
