// The buttons that choose what's playing.
import icons { Icon }
import ./round { Side }

pub view Switches(playing: Side?, has_guess: Bool, on.choose: Side, on.stop) {
  <div class="switches" role="group" aria-label="Listen">
    for side in Side.all {
      if side == :guessed and not has_guess { continue }
      <button
        class="switch"
        aria-label="{side.letter}: {side.label}"
        aria-pressed={playing == side}
        on.click={on.choose(side)}
      >
        <b>{side.letter}</b>
        {side.label}
        <Icon name={if playing == side { icons.volume_2 } else { icons.play }}/>
      </button>
    }
    <button class="stop" aria-label="Stop" disabled={playing is none} on.click={on.stop()}>
      <Icon name={icons.square}/>
    </button>
  </div>
}
