// The page's frame, and the wire from its state to the speaker.
import icons { Icon }
import widgets/dialog
import widgets/tabs
import ./explore { Explore }
import ./game
import ./results { Results }
import ./saved
import ./scene { quietest }
import ./speaker { BrowserSpeaker, Speaker }
import ./train { Train }

with Speaker = BrowserSpeaker {}

claim before saved.erase() { dialog.confirm returned true }

table Screen | label: Str {
  train      | "Train"
  explore    | "Explore"
  results    | "My chart"
}

var screen = Screen.train

// Nothing goes on playing from a screen whose Stop button is out of sight.
fn show(next: Screen) {
  if next == @screen { return }
  game.stop()
  explore.stop()
  @screen = next
}

live heard = if @screen == :explore { explore.scene } else { game.scene }

task play {
  restart on @heard

  Speaker.play(@heard)
}

view Page() {
  <div class="page dark">
    <header class="masthead">
      <h1><Icon name={icons.audio_lines}/>"Name That Frequency"</h1>
      <tabs.Tabs
        id="screens"
        aria-label="Screens"
        items={Screen.all}
        selected={@screen}
        on.select={show(value)}
      >
        view label(tab) { {tab.label} }
      </tabs.Tabs>
      <VolumeSlider/>
    </header>
    <main>
      if speaker.is_broken {
        <p class="alert danger" role="alert">
          "This browser couldn’t start the sound. The page needs Web Audio, and an https address."
        </p>
      }
      <tabs.Panel id="screens">
        match @screen {
          :train => <Train/>
          :explore => <Explore/>
          :results => <Results on.train={show(:train)}/>
        }
      </tabs.Panel>
    </main>
    <dialog.ConfirmDialog/>
  </div>
}

view VolumeSlider() {
  <div class="volume">
    <Icon name={icons.volume_2}/>
    <input
      type="range"
      aria-label="Volume"
      min={quietest}
      max="0"
      value={saved.settings.volume}
      on.input={saved.set_volume(value)}
    />
  </div>
}
