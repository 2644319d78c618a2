// The page's frame, and the wire from its state to the speaker.
import icons { Icon }
import widgets/dialog
import widgets/shortcuts
import widgets/tabs
import ./dice
import ./explore { Explore }
import ./game
import ./help { Help, Shortcut }
import ./history { History }
import ./profile { Profile }
import ./progress { Progress }
import ./results { Results }
import ./round { Round, Side }
import ./saved
import ./scene { quietest }
import ./session { SessionId }
import ./speaker { BrowserSpeaker, Speaker, Trouble }
import ./train { Train }

with Speaker = BrowserSpeaker {}

claim before saved.erase() { dialog.confirm returned true }

// All that's played is at the listener's volume, moved only by what was rolled for that side.
claim before Speaker.play(asked) {
  if asked is some(sound) {
    rolled = game.round.dice
    wobble = if game.side == :plain { rolled.plain_wobble } else { rolled.faulty_wobble }
    sound.volume == saved.settings.volume
      and sound.wobble == if @screen == :explore { 0 } else { wobble }
  }
}

// In training, A is the round's machine with no fault. Until the answer, B is that machine with
// just the fault that the answer will be marked against.
claim before Speaker.play(asked) {
  if @screen != :explore and asked is some(sound) {
    sound.machine == game.round.dice.machine
      and (if game.side == :plain { sound.fault is none })
      and (if game.side == :faulty and game.round.answer is none {
        sound.fault == game.round.fault
      })
  }
}

// Rounds are only made by the two functions whose claims vouch for their dice.
claim never uses Round.new except [game.deal, game.catch_up]
claim never uses dice.roll except [game.deal]

// What's recorded is the answer that the round has just taken, under its fault's kind and band.
claim before saved.record(kind, band, given, dealt) {
  hidden = game.round.fault
  kind == hidden.kind
    and band.covers(hidden.pitch)
    and game.round.answer == given
    and given.truth == hidden.pitch
    and given.strength == hidden.strength
    and game.round.has_played_fault
    and dealt == game.round.strengths
}

// Every new answer is at the strength that its band is due, in the very profile that it joins.
claim before Profile.record(listener, kind, band, given, _) {
  given.strength == listener.track(kind, band).strength
}

// A round is opened to an answer only by the sound of its own fault.
claim before open_once_sounded(asked) {
  asked == game.round and @screen != :explore and game.side == :faulty
}

claim never uses game.note_sounded except [open_once_sounded]
claim never uses Round.note_fault_played except [game.note_sounded]

// An answer has only one way into the profile.
claim never uses saved.record except [game.answer]
claim never uses Profile.record except [saved.record]
claim never uses History.record except [Profile.record]

// Only the answer whose result this tab is showing is taken back, and there's only one way to do
// it.
claim before saved.take_back(undo) { game.recorded?.undo == undo }
claim never uses saved.take_back except [game.take_back]
claim never uses Profile.take_back except [saved.take_back]
claim never uses History.rewind except [Profile.take_back]

table Screen | label: Str {
  train      | "Train"
  explore    | "Explore"
  results    | "My chart"
  progress   | "Progress"
}

var screen = Screen.train
var shows_help = false
var listener = shortcuts.Listener()

// Nothing goes on playing from a screen whose Stop button is out of sight.
fn show(next: Screen) {
  if next == @screen { return }
  stop()
  progress.list_newest()
  @screen = next
}

fn show_summary(id: SessionId) {
  show(:progress)
  progress.open(id)
  game.leave_ended_session()
}

fn stop() {
  game.stop()
  explore.stop()
}

fn run(shortcut: Shortcut) {
  match shortcut {
    :play_healthy => listen_to(:plain)
    :play_faulty => listen_to(:faulty)
    :play_guess => listen_to(:guessed)
    :stop => stop()
    :help => @shows_help = true
  }
}

// Someone who listens by the keys will want to point by them too, so the scale gets the focus.
fn listen_to(side: Side) {
  match @screen {
    :train => game.listen_to(side)
    :explore => explore.listen_to(side)
    :results | :progress => return
  }

  Window.focus("scale")
}

live heard = if @screen == :explore { explore.scene } else { game.scene }

task play {
  restart on @heard

  Speaker.play(@heard)
  if @screen != :explore and game.side == :faulty and not game.round.has_played_fault {
    open_once_sounded(game.round)
  }
}

// This outlasts a switch to A, since B counts however briefly it sounded.
action open_once_sounded(asked: Round) {
  overlap if running

  claim before game.note_sounded(heard) { heard == asked and Speaker.outcome returned :sounded }

  if await Speaker.outcome() is :sounded { game.note_sounded(asked) }
}

view Page() {
  <div
    class="page dark"
    on.keydown={if @listener.press(event, help.commands) is some(shortcut) { run(shortcut) }}
  >
    <header class="masthead">
      <h1><Icon name={icons.audio_lines}/>"Name That Frequency"</h1>
      <tabs.Tabs
        id="screens"
        aria-label="Screens"
        items={Screen.all}
        selected={@screen}
        on.select={show(value)}
      >
        view label(tab) { {tab.label} }
      </tabs.Tabs>
      <VolumeSlider/>
      <button class="ghost icon" aria-label="How it works" on.click={@shows_help = true}>
        <Icon name={icons.circle_help}/>
      </button>
    </header>
    <main>
      <Troubles/>
      <tabs.Panel id="screens">
        match @screen {
          :train => <Train on.summary={show_summary(value)}/>
          :explore => <Explore/>
          :results => <Results on.train={show(:train)}/>
          :progress => <Progress on.train={show(:train)} on.summary={show_summary(value)}/>
        }
      </tabs.Panel>
    </main>
    if @shows_help { <Help on.close={@shows_help = false}/> }
    <dialog.ConfirmDialog/>
  </div>
}

view Troubles() {
  if speaker.trouble is some(trouble) {
    <p class="alert danger" role="alert">{advice_for(trouble)}</p>
  }
  if saved.is_damaged {
    <p class="alert warning" role="alert">
      "Your saved answers couldn’t be read, so the chart begins again."
    </p>
  }
}

table advice_for(trouble: Trouble) -> Str {
  :unsupported => "This browser couldn’t start the sound. The page needs Web Audio, and an https address."
  :not_loaded  => "The sound couldn’t be loaded. Check your connection, and press A or B to try again."
}

view VolumeSlider() {
  <div class="volume">
    <Icon name={icons.volume_2}/>
    <input
      type="range"
      aria-label="Volume"
      min={quietest}
      max="0"
      value={saved.settings.volume}
      on.input={saved.set_volume(value)}
    />
  </div>
}
