// Turns recipes into samples. This runs on the browser's audio thread.
import math { tau }
import ./filter { sample_rate }
import ./recipe { Recipe }

// No sample is ever larger than this, which is 6 dB under full scale.
pub const ceiling: F32 = 0.5

// One sound gives way to the next over 50 ms, so that a switch doesn't click.
const fade_samples = 2400

// A recipe of none is silence. A change that's asked for during a fade waits for it to end.
pub type Synth {
  playing: Recipe? = none,
  leaving: Recipe? = none,
  fade_left: Int = 0,
  wanted: Recipe? = none,
  has_change: Bool = false,
  seconds: F64 = 0.0,
  noise_state: u32 = 0x2545f491,
}

pub fn Synth.new() -> Synth { Synth {} }

pub fn Synth.play(edit self, take recipe: Recipe?) {
  @wanted = recipe
  @has_change = true
}

// Whether any sample has been made of what it was last asked to play.
pub fn Synth.has_sounded(self) -> Bool { not @has_change }

// Every sample that the page plays is written here.
pub fn Synth.fill(edit self, edit block: [F32]) {
  claim every sample in block { -0.5 <= sample <= 0.5 }

  for i in 0..block.size { block[i] = limit(F32(@next_sample())) }
}

fn limit(sample: F32) -> F32 {
  claim -ceiling <= result <= ceiling
  claim if -ceiling <= sample <= ceiling { result == sample }

  if sample.is_nan() { 0.0 } else { sample.clamp(-ceiling, ceiling) }
}

fn Synth.next_sample(edit self) -> F64 {
  if @has_change and @fade_left == 0 { @begin_fade() }
  @seconds += 1.0 / sample_rate

  // Both sounds are made from the same noise and clock, so the level holds through a fade.
  white = @next_white()
  arriving = sample_of(edit @playing, white, @seconds)
  if @fade_left == 0 { return arriving }
  @fade_left -= 1
  leaving_share = F64(@fade_left) / F64(fade_samples)
  arriving * (1.0 - leaving_share) + sample_of(edit @leaving, white, @seconds) * leaving_share
}

fn Synth.begin_fade(edit self) {
  @leaving = @playing.take()
  @playing = @wanted.take()
  @has_change = false
  @fade_left = fade_samples
}

// White noise with a power of 1. This is xorshift, since the library's generator needs 64-bit
// sums, which are slow in a browser.
fn Synth.next_white(edit self) -> F64 {
  @noise_state ^= @noise_state <<% 13
  @noise_state ^= @noise_state >> 17
  @noise_state ^= @noise_state <<% 5
  (F64(@noise_state) / F64(u32.max_value()) - 0.5) * F64(12.0).sqrt()
}

fn sample_of(edit sound: Recipe?, white: F64, seconds: F64) -> F64 {
  if edit sound is some(recipe) {
    var sample = white * recipe.noise
    for edit stage in recipe.filters { sample = stage.next(sample) }
    sample *= swell(recipe.machine.depth, wave(recipe.machine.swirl, seconds))
    for tone in recipe.tones { sample += tone.amplitude * wave(tone.hertz, seconds) }
    return sample
  }

  0.0
}

// The noise's power rises and falls evenly, so on average it's just what the recipe says.
fn swell(depth: F64, phase: F64) -> F64 { (1.0 + 2.0 * depth * phase).sqrt() }

fn wave(hertz: F64, seconds: F64) -> F64 {
  cycles = hertz * seconds
  (tau * (cycles - cycles.floor())).sin()
}
