// The training screen.
import icons { Icon }
import ./dishwasher { Dishwasher }
import ./game
import ./round { Side }

pub view Train() {
  live kind = game.round.fault.kind

  <div class="deck">
    <Dishwasher program={game.round.dice.machine.label} is_running={game.side is not none}/>
    <div class="prompt" role="status">
      <h2>"There’s a " <span class={@kind.name}>{@kind.name}</span> " hiding in B."</h2>
    </div>
    <Switches/>
  </div>
}

view Switches() {
  <div class="switches" role="group" aria-label="Listen">
    <Switch side={:plain} letter="A" label="Healthy"/>
    <Switch side={:faulty} letter="B" label="Faulty"/>
    <button class="stop" aria-label="Stop" disabled={game.side is none} on.click={game.stop()}>
      <Icon name={icons.square}/>
    </button>
  </div>
}

view Switch(side: Side, letter: Str, label: Str) {
  <button
    class="switch"
    aria-label="{letter}: {label}"
    aria-pressed={game.side == side}
    on.click={game.listen_to(side)}
  >
    <b>{letter}</b>
    {label}
  </button>
}
