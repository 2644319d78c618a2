// Profiles for a page test to begin with.
import ./fault { Kind }
import ./ladder { Answer }
import ./pitch { Band }
import ./profile { Profile }

// Each error is in semitones from the band's center, or is none for a fault that wasn't heard.
pub fn practice(edit profile: Profile, kind: Kind, band: Band, errors: [Int?]) {
  for error in errors {
    strength = profile.ladder(kind, band).strength
    guess = error.map(it => pitch.nearest(band.center + it))
    profile.record(kind, band, Answer { truth: band.center, strength, guess }, Clock.now())
  }
}

// A new listener who has then met these peaks at 1 kHz.
pub fn after_peaks(errors: [Int?]) -> Profile {
  var profile = Profile()
  practice(edit profile, :peak, :hz1000, errors)
  profile
}

// Twenty errors, with three octave mix-ups, three faults unheard, and a habit of guessing high.
pub const mixed_errors: List<Int?> = [
  2, 2, 12, 2, 2, 12, 2, 2, -12, 2, 2, none, 2, 2, none, 2, 2, none, 2, 2,
]
