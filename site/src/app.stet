// The page's frame, and the wire from its state to the speaker.
import icons { Icon }
import ./game
import ./saved
import ./scene { quietest }
import ./speaker { BrowserSpeaker, Speaker }
import ./train { Train }

with Speaker = BrowserSpeaker {}

task play {
  restart on game.scene

  Speaker.play(game.scene)
}

view Page() {
  <div class="page dark">
    <header class="masthead">
      <h1><Icon name={icons.audio_lines}/>"Name That Frequency"</h1>
      <VolumeSlider/>
    </header>
    <main>
      if speaker.is_broken {
        <p class="alert danger" role="alert">
          "This browser couldn’t start the sound. The page needs Web Audio, and an https address."
        </p>
      }
      <Train/>
    </main>
  </div>
}

view VolumeSlider() {
  <div class="volume">
    <Icon name={icons.volume_2}/>
    <input
      type="range"
      aria-label="Volume"
      min={quietest}
      max="0"
      value={saved.settings.volume}
      on.input={saved.set_volume(value)}
    />
  </div>
}
