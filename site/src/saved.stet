// What's kept in the browser between visits.
import storage
import ./profile { Profile }
import ./scene { Volume }
import ./settings { Settings }

live profile_slot = storage.slot("profile", Profile())
live settings_slot = storage.slot("settings", Settings {})

pub live profile = @profile_slot.value
pub live settings = @settings_slot.value

pub fn set_volume(volume: Volume) { @settings_slot.change(it => it.volume = volume) }
