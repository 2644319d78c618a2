// The training screen.
import icons { Icon }
import ./analyzer { Analyzer, Marker, Zone }
import ./dishwasher { Dishwasher }
import ./game
import ./pitch
import ./round { Side }
import ./verdict { hit_margin }

pub view Train() {
  live kind = game.round.fault.kind

  <div class="deck">
    <Dishwasher program={game.round.dice.machine.label} is_running={game.side is not none}/>
    <div class="prompt" role="status">
      <h2>"There’s a " <span class={@kind.name}>{@kind.name}</span> " hiding in B."</h2>
    </div>
    <Switches/>
  </div>
  <Scale/>
}

view Scale() {
  <Analyzer
    machine={game.round.dice.machine}
    fault={none}
    pointed={game.pointed}
    is_running={game.side is not none}
    is_locked={false}
    on.point={game.point_at(value)}
  >
    if game.pointed is some(at) {
      <Zone center={at} margin={hit_margin} label=""/>
      <Marker flag={:guess} at={at} label={pitch.label(at)}/>
    }
  </Analyzer>
}

view Switches() {
  <div class="switches" role="group" aria-label="Listen">
    <Switch side={:plain} letter="A" label="Healthy"/>
    <Switch side={:faulty} letter="B" label="Faulty"/>
    <button class="stop" aria-label="Stop" disabled={game.side is none} on.click={game.stop()}>
      <Icon name={icons.square}/>
    </button>
  </div>
}

view Switch(side: Side, letter: Str, label: Str) {
  <button
    class="switch"
    aria-label="{letter}: {label}"
    aria-pressed={game.side == side}
    on.click={game.listen_to(side)}
  >
    <b>{letter}</b>
    {label}
  </button>
}
