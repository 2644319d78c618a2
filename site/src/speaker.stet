// The only module that touches the browser's audio. All that it plays comes from a Synth.
import browser
import sound
import ./filter { sample_rate }
import ./scene { Scene }
import ./synth { Synth }

// Tests put a fake behind this port, to hear what the page plays.
pub port Speaker {
  // Plays a scene until the next call. None is silence.
  play(scene: Scene?)
}

pub data BrowserSpeaker {}

pub BrowserSpeaker is Speaker {
  fn play(self, scene: Scene?) { ask_for(scene) }
}

var wanted: Scene? = none

// A browser allows sound only after a click or a key press, so this is made for the first scene.
var audio: AudioContext? = none

pub var is_broken = false

fn ask_for(scene: Scene?) {
  @wanted = scene
  if scene is none { return }
  if @audio is none { open() }
  wake()
}

fn open() {
  if not window.supports("AudioContext") {
    @is_broken = true
    return
  }

  @audio = AudioContext(sample_rate: sample_rate) catch _ {
    @is_broken = true
    return
  }
}

// A phone suspends the context for a call, and doesn't always bring it back.
action wake() {
  overlap if running

  context = @audio else return
  await context.resume() catch _ { @is_broken = true }
}

task follow_scenes {
  run while @audio is not none

  context = @audio else return
  var (node, synth) = await sound.keep(context, () => Synth(), Synth.fill) else {
    @is_broken = true
    return
  }

  node.connect(context.destination)
  loop {
    scene = @wanted
    recipe = scene.map(it => it.recipe())
    await synth.run((edit it) => it.play(recipe))
    await until @wanted != scene
  }
}
