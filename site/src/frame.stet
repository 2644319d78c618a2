// The page's frame: its screens, its keys, the volume and the alerts.
import icons { Icon }
import widgets/dialog
import widgets/shortcuts
import widgets/tabs
import ./explore { Explore }
import ./game
import ./help { Help, Shortcut }
import ./progress { Progress }
import ./my_chart { MyChart }
import ./round { Side }
import ./saved
import ./scene { quietest }
import ./session { SessionId }
import ./speaker { Trouble }
import ./train { Train }

pub table Screen | label: Str {
  train          | "Train"
  explore        | "Explore"
  my_chart       | "My chart"
  progress       | "Progress"
}

pub var screen = Screen.train
var shows_help = false
var listener = shortcuts.Listener()

// Nothing goes on playing from a screen whose Stop button is out of sight.
fn show(next: Screen) {
  if next == @screen { return }
  stop()
  progress.list_newest()
  @screen = next
}

fn show_summary(id: SessionId) {
  show(:progress)
  progress.open(id)
  game.leave_ended_session()
}

fn stop() {
  game.stop()
  explore.stop()
}

fn run(shortcut: Shortcut) {
  match shortcut {
    :play_healthy => listen_to(:healthy)
    :play_faulty => listen_to(:faulty)
    :play_guess => listen_to(:guessed)
    :stop => stop()
    :help => @shows_help = true
  }
}

// Someone who listens by the keys will want to point by them too, so the scale gets the focus.
fn listen_to(side: Side) {
  match @screen {
    :train => game.listen_to(side)
    :explore => explore.listen_to(side)
    :my_chart | :progress => return
  }

  Window.focus("scale")
}

pub view Frame() {
  <div
    class="page dark"
    on.keydown={if @listener.press(event, help.commands) is some(shortcut) { run(shortcut) }}
  >
    <header class="masthead">
      <h1><Icon name={icons.audio_lines}/>"Name That Frequency"</h1>
      <tabs.Tabs
        id="screens"
        aria-label="Screens"
        items={Screen.all}
        selected={@screen}
        on.select={show(value)}
      >
        view label(tab) { {tab.label} }
      </tabs.Tabs>
      <VolumeSlider/>
      <button class="ghost icon" aria-label="How it works" on.click={@shows_help = true}>
        <Icon name={icons.circle_help}/>
      </button>
    </header>
    <main>
      <Troubles/>
      <tabs.Panel id="screens">
        match @screen {
          :train => <Train on.summary={show_summary(value)}/>
          :explore => <Explore/>
          :my_chart => <MyChart on.train={show(:train)}/>
          :progress => <Progress on.train={show(:train)} on.summary={show_summary(value)}/>
        }
      </tabs.Panel>
    </main>
    if @shows_help { <Help on.close={@shows_help = false}/> }
    <dialog.ConfirmDialog/>
  </div>
}

view Troubles() {
  if speaker.trouble is some(trouble) {
    <p class="alert danger" role="alert">{advice_for(trouble)}</p>
  }
  if saved.is_damaged {
    <p class="alert warning" role="alert">
      "Your saved answers couldn’t be read, so the chart begins again."
    </p>
  }
}

table advice_for(trouble: Trouble) -> Str {
  :unsupported => "This browser couldn’t start the sound. The page needs Web Audio, and an https address."
  :not_loaded  => "The sound couldn’t be loaded. Check your connection, and press A or B to try again."
}

view VolumeSlider() {
  <div class="volume">
    <Icon name={icons.volume_2}/>
    <input
      type="range"
      aria-label="Volume"
      min={quietest}
      max="0"
      value={saved.settings.volume}
      on.input={saved.set_volume(value)}
    />
  </div>
}
