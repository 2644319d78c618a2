// The only module that touches the browser's audio. All that it plays comes from a Synth.
import browser
import sound
import worker { Kept }
import ./filter { sample_rate }
import ./handover { Handover }
import ./scene { Scene }
import ./synth { Synth }

// Tests put a fake behind this port, to hear what the page plays.
pub port Speaker {
  // Plays a scene until the next call. None is silence.
  play(scene: Scene?)

  // Waits until the latest scene has sounded, or a later one has taken its place first.
  outcome() within forever -> sounded | replaced
}

pub data BrowserSpeaker {}

pub BrowserSpeaker is Speaker {
  fn play(self, scene: Scene?) { ask_for(scene) }

  fn outcome(self) -> Speaker.outcome { await latest_outcome() }
}

// The synthesizer only speaks when it's asked, so the page polls to learn that a scene has sounded.
// It makes a block of samples every 2.7 ms, so asking much sooner would only get the same answer.
const poll_interval = 5ms

var handover = Handover()

// A browser allows sound only after a click or a key press, so this is made for the first scene.
var audio: AudioContext? = none

// Why a try at starting the sound failed.
pub type Trouble = unsupported | not_loaded

type Status = unstarted | loading(after: Trouble?) | failed(Trouble) | paused | running

var status = Status.unstarted

// This stays through the next try, until one succeeds.
pub live trouble: Trouble? = match @status {
  :loading(earlier) => earlier
  :failed(cause) => cause
  :unstarted | :paused | :running => none
}

// Whether sound has been asked for and can't be heard, for now or for good.
pub live is_silenced = @status is :loading(_) | :failed(_) | :paused

fn ask_for(scene: Scene?) {
  @handover.ask_for(scene)
  start()
}

fn latest_outcome() -> Speaker.outcome {
  number = @handover.asked
  await until @handover.is_decided(number)
  if @handover.sounded_last(number) { :sounded } else { :replaced }
}

fn start() {
  if @handover.wanted is none { return }
  if @audio is none {
    @audio = open()
    @status = if @audio is none { :failed(:unsupported) } else { :loading(@trouble) }
  }

  wake()
}

fn open() -> AudioContext? {
  if not window.supports("AudioContext") { return none }
  AudioContext(sample_rate: sample_rate) catch _ { return none }
}

// If the browser refuses, the context stays as it was, and the next press tries again.
action wake() {
  overlap if running

  context = @audio else return
  await context.resume() catch _ {}
}

// A context remembers a failed download for good, so the next press has to begin with a new one.
action discard(context: AudioContext) {
  overlap if running

  @audio = none
  await context.close() catch _ {}
}

// A phone suspends the context for a call, and doesn't always bring it back. Pressing the side
// that's already lit asks for no new scene, so any press has to do.
task start_on_press {
  run while @handover.wanted is not none and @is_silenced

  document.on_click(_ => start())
  document.on_keydown(_ => start())
  await until not @is_silenced
}

fn status_once_loaded(context: AudioContext) -> Status {
  if context.state == :running { :running } else { :paused }
}

task follow_pauses {
  run while @audio is not none

  context = @audio else return
  loop {
    _ = await context.next_statechange()
    if @status is :paused | :running { @status = status_once_loaded(context) }
  }
}

// The synthesizer plays for as long as this task runs.
task follow_scenes {
  run while @audio is not none

  context = @audio else return
  var synth = await load_synth(context) else return note_failed_load(context)
  @status = status_once_loaded(context)
  loop {
    await until @status is :running and not @handover.is_done()
    await hand_over(edit synth)
  }
}

fn load_synth(context: AudioContext) -> Kept<Synth>? {
  (node, synth) = try await sound.keep(context, () => Synth(), Synth.fill)
  node.connect(context.destination)
  synth
}

// No cause is given, but in a browser that has worklets, it's the download that failed.
fn note_failed_load(context: AudioContext) {
  if context.supports("audioWorklet") {
    @status = :failed(:not_loaded)
    discard(context)
  } else {
    @status = :failed(:unsupported)
  }
}

// Sends the wanted scene if it's new, and learns whether the last one sent has sounded.
fn hand_over(edit synth: Kept<Synth>) {
  (number, recipe) = (@handover.asked, @handover.wanted.map(it => it.recipe()))
  is_new = not @handover.is_sent()

  // These go together, so that a scene can't sound unnoticed just before it's replaced.
  had_sounded = await synth.run((edit it) => {
    reply = it.has_sounded()
    if is_new { it.play(recipe) }
    reply
  })

  @handover.note_reply(number, had_sounded)
  if not is_new and not had_sounded { await sleep(poll_interval) }
}
