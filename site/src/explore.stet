// A screen for learning the scale, where the listener places the fault and nothing is scored.
import ./analyzer { Analyzer, Marker }
import ./choice { Choice }
import ./dishwasher { Dishwasher }
import ./fault { Fault, Kind, faintest, lift_label, strongest }
import ./feedback
import ./machine { Machine }
import ./pitch { Band, Pitch }
import ./round { Side }
import ./saved
import ./scene { Scene }
import ./switches { Switches }

var placed = Fault { kind: :peak, pitch: 0, strength: 14 }
var machine = Machine.main_wash
pub var side: Side? = none

// There's nothing to give away here, so the level doesn't wobble.
pub live scene = @side.map(it => Scene {
  machine: @machine,
  fault: if it == :healthy { none } else { @placed },
  wobble: 0,
  volume: saved.settings.volume,
})

pub fn listen_to(side: Side) {
  if side != :guessed { @side = side }
}

pub fn stop() { @side = none }

fn move_to(at: Pitch) {
  @placed.pitch = pitch.within_bands(at)
  @side = :faulty
}

pub view Explore() {
  live label = pitch.label(@placed.pitch)

  <div class={@placed.kind.name}>
    <div class="deck">
      <Dishwasher program={@machine.label} is_running={@side is not none}/>
      <div class="prompt">
        <h2>"This is a " <em>{@placed.kind.name}</em> " at {@label}."</h2>
        <p>
          "Drag along the scale to move it, and learn how each part sounds. Nothing here is scored."
        </p>
        <p>{feedback.advice(@placed.kind, Band.of(@placed.pitch))}</p>
      </div>
      <Switches playing={@side} has_guess={false} on.choose={listen_to(value)} on.stop={stop()}/>
    </div>
    <Analyzer
      machine={@machine}
      fault={if @side == :healthy { none } else { @placed }}
      pointed={@placed.pitch}
      is_running={@side is not none}
      is_locked={false}
      on.point={move_to(value)}
    >
      <Marker flag={:truth} at={@placed.pitch} label={@label}/>
    </Analyzer>
    <Controls/>
  </div>
}

view Controls() {
  <footer class="controls">
    <Choice label="Fault" options={Kind.all} chosen={@placed.kind} on.choose={@placed.kind = value}>
      view name(kind) { {kind.label} }
    </Choice>
    <Choice label="Program" options={Machine.all} chosen={@machine} on.choose={@machine = value}>
      view name(program) { {program.label} }
    </Choice>
    <div class="strength">
      <label for="strength">"Strength"</label>
      <input
        id="strength"
        type="range"
        min={faintest}
        max={strongest}
        aria-valuetext={lift_label(@placed.strength)}
        value={edit @placed.strength}
      />
      <output>{lift_label(@placed.strength)}</output>
    </div>
  </footer>
}
