// The spectrum of a machine, which is also the scale that the listener points at.
import ./fault { Fault }
import ./machine { Machine }
import ./pitch { Pitch, highest, lowest, octave }
import ./trace { Bar, percent_across }

const ticks = ["63", "125", "250", "500", "1k", "2k", "4k", "8k", "16k"]

// `fault` is drawn in color over the healthy spectrum. `children` are drawn over both.
pub view Analyzer(
  machine: Machine,
  fault: Fault?,
  pointed: Pitch?,
  is_running: Bool,
  is_locked: Bool,
  on.point: Pitch,
  children: view(),
  ...div,
) {
  var held: Press? = none
  live bars = trace.bars(machine, fault)

  fn point_at(event: PointerEvent) {
    if not is_locked { on.point(trace.pitch_under(event.x, event.width)) }
  }

  // A finger or a pen may be about to scroll the page, so it doesn't point as it lands.
  fn land(event: PointerEvent) {
    @held = none
    if event.button != 0 { return }
    is_dragging = not event.touch and not event.pen
    @held = Press { id: event.id, x: event.client_x, y: event.client_y, is_dragging }
    if is_dragging { point_at(event) }
  }

  fn move(event: PointerEvent) {
    if edit @held is some(press) and press.id == event.id {
      if press.stroke_to(event) == :sideways { press.is_dragging = true }
      if press.is_dragging { point_at(event) }
    }
  }

  // The browser cancels a touch that it scrolls by, so that one never gets here.
  fn lift(event: PointerEvent) {
    press = @held else return
    if press.id != event.id { return }
    if not press.is_dragging and press.stroke_to(event) != :upright { point_at(event) }
    @held = none
  }

  fn nudge(event: KeyEvent) {
    step = step_for(event.key) else return
    event.prevent_default()
    if not is_locked { on.point(pitch.nearest((pointed else 0) + step)) }
  }

  <div class="screen" class.running={is_running}>
    <div
      id="scale"
      role="slider"
      tabindex="0"
      aria-label="Frequency"
      aria-valuemin={lowest}
      aria-valuemax={highest}
      aria-valuenow={pointed else 0}
      aria-valuetext={pointed.map(pitch.label) else "Not chosen"}
      aria-readonly={is_locked}
      on.pointerdown={land(event)}
      on.pointermove={move(event)}
      on.pointerup={lift(event)}
      on.pointercancel={@held = none}
      on.keydown={nudge(event)}
      ...
    >
      <Spectrum bars={@bars}/>
      children()
    </div>
    <div class="axis" aria-hidden="true">
      for i, tick in ticks key i {
        <span style.left="{percent_across(lowest + i * octave)}%">{tick}</span>
      }
    </div>
  </div>
}

// The pointer that's down on the scale, and where in the window it landed.
data Press { id: Int, x: F64, y: F64, is_dragging: Bool }

type Stroke = still | sideways | upright

// A browser decides whether a touch scrolls within this many pixels. Chromium takes 15.
const slop = 16.0

fn Press.stroke_to(self, event: PointerEvent) -> Stroke {
  (across, along) = ((event.client_x - @x).abs(), (event.client_y - @y).abs())
  if max(across, along) <= slop { :still } else if across > along { :sideways } else { :upright }
}

table step_for(key: Str) -> Int? {
  "ArrowLeft" or "ArrowDown" => -1
  "ArrowRight" or "ArrowUp"  => 1
  "PageDown"                 => -octave
  "PageUp"                   => octave
  "Home"                     => lowest - highest
  "End"                      => highest - lowest
  else                       => none
}

view Spectrum(bars: [Bar]) {
  for at in lowest..=highest by octave {
    <div class="gridline" style.left="{percent_across(at)}%"></div>
  }
  for bar in bars {
    // Each bar flickers at its own pace.
    <div
      class="bar"
      style.left="{percent_across(bar.pitch)}%"
      style.animation-duration="{170 + (bar.pitch * 89).floor_mod(230)}ms"
    >
      <i class="faulty" class.flat={bar.faulty == bar.healthy} style.height="{bar.faulty}%"></i>
      <i class="healthy" style.height="{bar.healthy}%"></i>
    </div>
  }
}

pub type Flag = guess | truth

// A line across the spectrum, with a label that stays on the screen at either end of the scale.
pub view Marker(flag: Flag, at: Pitch, label: Str) {
  <div class="marker {flag.name}" style.left="{percent_across(at)}%">
    <span style.translate="{-percent_across(at)}% 0">{label}</span>
  </div>
}

// Shades the semitones that are within `margin` of `center`.
pub view Zone(center: Int, margin: Int, label: Str, ...div) {
  <div class="zone" style.left="{percent_across(center)}%" style.width="{2 * margin + 1}%" ...>
    <span>{label}</span>
  </div>
}
