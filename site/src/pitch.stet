// The frequency scale, and the octave bands that divide it.

pub const octave = 12

// The scale runs from 62.5 Hz to 16 kHz. That's half an octave past the outer bands, so a guess
// has room to be too low or too high wherever the fault is.
pub const lowest = -48
pub const highest = 48

// A place on the scale, in semitones above 1 kHz.
pub type Pitch = Int where lowest <= it <= highest

// A place in a band, in semitones above its bottom.
pub type Offset = Int where 0 <= it < octave

// The standard octave bands, under their nominal frequencies.
pub table Band | center: Int | label: Str | short_label: Str {
  hz125        | -36         | "125 Hz"   | "125"
  hz250        | -24         | "250 Hz"   | "250"
  hz500        | -12         | "500 Hz"   | "500"
  hz1000       | 0           | "1 kHz"    | "1k"
  hz2000       | 12          | "2 kHz"    | "2k"
  hz4000       | 24          | "4 kHz"    | "4k"
  hz8000       | 36          | "8 kHz"    | "8k"
}

pub fn Band.covers(self, pitch: Pitch) -> Bool { @center - 6 <= pitch < @center + 6 }

pub fn Band.pitch_at(self, offset: Offset) -> Pitch {
  claim every band: Band { band.covers(result) == (band == self) }

  @center - 6 + offset
}

pub fn within_bands(pitch: Pitch) -> Pitch {
  pitch.clamp(Band.hz125.pitch_at(0), Band.hz8000.pitch_at(octave - 1))
}

// Returns the band that covers this pitch, or else the nearest.
pub fn Band.of(pitch: Pitch) -> Band {
  Band.all.first_where(band => band.covers(within_bands(pitch))) else panic("the bands have a gap")
}

// Returns the pitch on the scale that's nearest to this number of semitones.
pub fn nearest(semitones: Int) -> Pitch { semitones.clamp(lowest, highest) }

pub fn hertz(semitones: Int) -> F64 { 1000.0 * (F64(semitones) / F64(octave)).exp2() }

// Gives a frequency to three figures at most, as in "707 Hz" or "2.83 kHz".
pub fn label(pitch: Pitch) -> Text {
  frequency = hertz(pitch)
  if pitch < 0 { return "{frequency.round().to_fixed(0)} Hz" }
  places = if frequency < 10_000.0 { 2 } else { 1 }
  "{(frequency / 1000.0).to_fixed(places)} kHz"
}
