// The only module that touches the browser's audio. All that it plays comes from a Synth.
import browser
import sound
import ./filter { sample_rate }
import ./handover { Handover }
import ./scene { Scene }
import ./synth { Synth }

// Tests put a fake behind this port, to hear what the page plays.
pub port Speaker {
  // Plays a scene until the next call. None is silence.
  play(scene: Scene?)

  // Waits until the latest scene has begun to sound, or a later one has taken its place first.
  outcome() within forever -> sounded | replaced
}

pub data BrowserSpeaker {}

pub BrowserSpeaker is Speaker {
  fn play(self, scene: Scene?) { ask_for(scene) }

  fn outcome(self) -> Speaker.outcome { await latest_outcome() }
}

var handover = Handover()

// A browser allows sound only after a click or a key press, so this is made for the first scene.
var audio: AudioContext? = none

var is_loading = false
var is_paused = false

// Why the last try at starting the sound failed. It stays until a try succeeds.
pub type Trouble = unsupported | not_loaded

pub var trouble: Trouble? = none

// Whether sound has been asked for and can't be heard, for now or for good.
pub live is_silenced = @trouble is not none or @is_loading or @is_paused

fn ask_for(scene: Scene?) {
  @handover.ask_for(scene)
  start()
}

fn latest_outcome() -> Speaker.outcome {
  number = @handover.asked
  await until @handover.is_decided(number)
  if @handover.sounded_last(number) { :sounded } else { :replaced }
}

fn start() {
  if @handover.wanted is none { return }
  if @audio is none {
    @audio = open()
    if @audio is none { @trouble = :unsupported }
    @is_loading = true
  }

  wake()
}

fn open() -> AudioContext? {
  if not window.supports("AudioContext") { return none }
  AudioContext(sample_rate: sample_rate) catch _ { return none }
}

// If the browser refuses, the context stays as it was, and the next press tries again.
action wake() {
  overlap if running

  context = @audio else return
  await context.resume() catch _ {}
}

// A context remembers a failed download for good, so the next press has to begin with a new one.
action discard(context: AudioContext) {
  overlap if running

  @trouble = :not_loaded
  @audio = none
  await context.close() catch _ {}
}

// A phone suspends the context for a call, and doesn't always bring it back. Pressing the side
// that's already lit asks for no new scene, so any press has to do.
task start_on_press {
  run while @handover.wanted is not none and @is_silenced

  document.on_click(_ => start())
  document.on_keydown(_ => start())
  await until not @is_silenced
}

task follow_state {
  run while @audio is not none

  context = @audio else return
  loop {
    @is_paused = context.state != :running
    _ = await context.next_statechange()
  }
}

task follow_scenes {
  run while @audio is not none

  context = @audio else return
  var (node, synth) = await sound.keep(context, () => Synth(), Synth.fill) else {
    if context.supports("audioWorklet") { discard(context) } else { @trouble = :unsupported }
    return
  }

  node.connect(context.destination)
  @trouble = none
  @is_loading = false
  loop {
    await until not @handover.is_done() and not @is_paused
    (number, recipe) = (@handover.asked, @handover.wanted.map(it => it.recipe()))
    is_new = not @handover.is_sent()

    // These go together, so that a scene can't begin unnoticed just before it's replaced.
    has_begun = await synth.run((edit it) => {
      had_begun = it.has_begun()
      if is_new { it.play(recipe) }
      had_begun
    })

    @handover.note_reply(number, has_begun)
    if not is_new and not has_begun { await sleep(5ms) }
  }
}
