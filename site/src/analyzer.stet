// The spectrum of a machine, which is also the scale that the listener points at.
import ./fault { Fault }
import ./machine { Machine }
import ./pitch { Pitch, highest, lowest, octave }
import ./trace { Bar, percent_across }

const ticks = ["63", "125", "250", "500", "1k", "2k", "4k", "8k", "16k"]

// `fault` is drawn in color over the healthy spectrum. `children` are drawn over both.
pub view Analyzer(
  machine: Machine,
  fault: Fault?,
  pointed: Pitch?,
  is_running: Bool,
  is_locked: Bool,
  on.point: Pitch,
  children: view(),
  ...div,
) {
  var is_dragging = false
  live bars = trace.bars(machine, fault)

  fn point_at(event: PointerEvent) {
    if @is_dragging and not is_locked { on.point(trace.pitch_under(event.x, event.width)) }
  }

  fn nudge(event: KeyEvent) {
    step = step_for(event.key) else return
    event.prevent_default()
    if not is_locked { on.point(pitch.nearest((pointed else 0) + step)) }
  }

  <div class="screen" class.running={is_running}>
    <div
      id="scale"
      role="slider"
      tabindex="0"
      aria-label="Frequency"
      aria-valuemin={lowest}
      aria-valuemax={highest}
      aria-valuenow={pointed else 0}
      aria-valuetext={pointed.map(pitch.label) else "Not chosen"}
      aria-readonly={is_locked}
      on.pointerdown={
        @is_dragging = event.button == 0
        point_at(event)
      }
      on.pointermove={point_at(event)}
      on.pointerup={@is_dragging = false}
      on.pointercancel={@is_dragging = false}
      on.keydown={nudge(event)}
      ...
    >
      <Spectrum bars={@bars}/>
      children()
    </div>
    <div class="axis" aria-hidden="true">
      for i, tick in ticks key i {
        <span style.left="{percent_across(lowest + i * octave)}%">{tick}</span>
      }
    </div>
  </div>
}

table step_for(key: Str) -> Int? {
  "ArrowLeft" or "ArrowDown" => -1
  "ArrowRight" or "ArrowUp"  => 1
  "PageDown"                 => -octave
  "PageUp"                   => octave
  "Home"                     => lowest - highest
  "End"                      => highest - lowest
  else                       => none
}

view Spectrum(bars: [Bar]) {
  for at in lowest..=highest by octave {
    <div class="gridline" style.left="{percent_across(at)}%"></div>
  }
  for bar in bars {
    // Each bar flickers at its own pace.
    <div
      class="bar"
      style.left="{percent_across(bar.pitch)}%"
      style.animation-duration="{170 + (bar.pitch * 89).floor_mod(230)}ms"
    >
      <i class="faulty" class.flat={bar.faulty == bar.healthy} style.height="{bar.faulty}%"></i>
      <i class="healthy" style.height="{bar.healthy}%"></i>
    </div>
  }
}

pub type Flag = guess | truth

// A line across the spectrum, with a label that stays on the screen at either end of the scale.
pub view Marker(flag: Flag, at: Pitch, label: Str) {
  <div class="marker {flag.name}" style.left="{percent_across(at)}%">
    <span style.translate="{-percent_across(at)}% 0">{label}</span>
  </div>
}

// Shades the semitones that are within `margin` of `center`.
pub view Zone(center: Int, margin: Int, label: Str, ...div) {
  <div class="zone" style.left="{percent_across(center)}%" style.width="{2 * margin + 1}%" ...>
    <span>{label}</span>
  </div>
}
