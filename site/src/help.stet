// How the trainer works, and its keys.
import widgets/dialog
import widgets/shortcuts { Command }

pub type Shortcut = play_healthy | play_faulty | play_guess | stop | help

pub const commands: List<Command<Shortcut>> = [
  Command { id: :play_healthy, label: "Play the healthy machine", keys: "a" },
  Command { id: :play_faulty, label: "Play the faulty machine", keys: "b" },
  Command { id: :play_guess, label: "Play your guess, once you’ve answered", keys: "c" },
  Command { id: :stop, label: "Stop the sound", keys: "s" },
  Command { id: :help, label: "Show this help", keys: "?" },
]

pub view Help(on.close) {
  <dialog.Dialog class="help" aria-label="How it works" on.close={on.close()}>
    // A dialog scrolls to whatever has the focus, so the title takes it, and Close's keys with it.
    <h2
      tabindex="-1"
      autofocus
      on.keydown.enter.prevent={on.close()}
      on.keydown.space.prevent={on.close()}
    >
      "How it works"
    </h2>
    <p>
      "Set the volume so that A sounds like a dishwasher across the kitchen, and leave it there. "
      "Then find what B adds. A guess within a third of an octave is a hit."
    </p>
    <ul>
      <li>
        <b>"Each band adapts by itself. "</b>
        "A hit makes that kind of fault fainter there, and a miss makes it stronger, up to +15 dB. "
        "That’s how much it lifts the third of an octave of noise around it."
      </li>
      <li>
        <b>"Overall loudness is no clue. "</b>
        "A and B are matched in how loud they seem, and then each is moved by up to 2 dB at random. "
        "A strong fault takes a share of B’s loudness, so the rest can be up to 4.6 dB quieter."
      </li>
      <li>
        <b>"Misses don’t turn it up. "</b>
        "The signal never passes a fixed ceiling. How loud that is depends on your device’s volume."
      </li>
      <li>
        <b>"A session is twenty answers. "</b>
        "It ends sooner if you say so, or after an hour with no answer. Progress keeps its summary."
      </li>
      <li>
        <b>"A slip needn’t count. "</b>
        "“Take back”, beside the result, drops your answer and deals a new round. "
        "It’s there until you go on, reload or answer in another tab. "
        "An ended session never changes, so its twentieth answer can’t be taken back."
      </li>
    </ul>
    <h3>"Keys"</h3>
    <shortcuts.Sheet commands={commands}/>
    <p>
      "On the scale, the arrows move by a semitone, and Page Up and Page Down by an octave. Enter locks in your guess, and then starts the next round."
    </p>
    <footer><button class="primary" on.click={on.close()}>"Close"</button></footer>
  </dialog.Dialog>
}
