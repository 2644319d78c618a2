// The training screen.
import ./analyzer { Analyzer, Marker, Zone }
import ./choice { Choice }
import ./dishwasher { Dishwasher }
import ./fault { lift_label }
import ./feedback
import ./game
import ./ladder { Answer }
import ./ladder_gauges { LadderGauges }
import ./pitch { octave }
import ./saved
import ./session { SessionId, session_length }
import ./settings { Hunt, Range }
import ./speaker
import ./switches { Switches }
import ./verdict { hit_margin, octave_margin }

pub view Train(on.summary: SessionId) {
  fn go_on() {
    if game.completed_session is some(id) { return on.summary(id) }
    game.next_round()
    Window.focus("scale")
  }

  fn end_session() {
    id = saved.profile.sessions.open?.id else return
    saved.end_session()
    on.summary(id)
  }

  <div class={game.round.fault.kind.name}>
    <SessionBar on.end={end_session()}/>
    <div class="deck">
      <Dishwasher program={game.round.dice.machine.label} is_running={game.side is not none}/>
      <div class="prompt" role="status">
        if game.round.answer is some(answer) { <RoundResult answer={answer}/> } else { <Question/> }
      </div>
      <TakeBack/>
      <Switches
        playing={game.side}
        has_guess={game.round.guess() is not none}
        on.choose={game.listen_to(value)}
        on.stop={game.stop()}
      />
    </div>
    <div class="news" role="status">
      if game.was_overtaken { <p>"New round: another tab changed a band"</p> }
    </div>
    <Scale on.go_on={go_on()}/>
    <LadderGauges/>
    <footer class="controls"><Options/><Actions on.go_on={go_on()}/></footer>
  </div>
}

view SessionBar(on.end) {
  <div class="session-bar">
    <p>"Round {game.round_number} of {session_length}"</p>
    if saved.profile.sessions.open is not none {
      <button class="small" on.click={on.end()}>"End session"</button>
    }
  </div>
}

view Question() {
  live kind = game.round.fault.kind

  <h2>"There’s a " <em>{@kind.name}</em> " hiding in B. Where is it?"</h2>
  <p>
    "A is a healthy dishwasher. B is the same one, with "
    if @kind == :peak { "one band of its noise boosted. " } else { "a thin, steady tone added. " }
    "Switch between them, and then point at the frequency that changes. Headphones help."
  </p>
}

view RoundResult(answer: Answer) {
  live dice = game.round.dice

  <h2 class={answer.verdict().name}>{feedback.headline(answer)}</h2>
  <p>
    {feedback.distance(answer)}
    if game.recorded?.shift is some(shift) {
      " {feedback.consequence(@dice.kind, @dice.band, shift)}"
    }
  </p>
  <p>{feedback.advice(@dice.kind, @dice.band)}</p>
}

// This asks nothing first, so it's kept far from where the answer buttons were.
view TakeBack() {
  fn take_back() {
    game.take_back()
    Window.focus("scale")
  }

  <div class="take-back">
    if game.can_take_back {
      <button class="small" on.click={take_back()}>"Take back"</button>
    }
    <p role="status">
      if game.has_taken_back { "Answer taken back" }
    </p>
  </div>
}

view Scale(on.go_on) {
  live revealed = game.round.revealed(game.side, game.is_exaggerated)

  fn press_enter() {
    if game.round.answer is none { lock_in() } else { on.go_on() }
  }

  <Analyzer
    machine={game.round.dice.machine}
    fault={@revealed}
    pointed={game.pointed}
    is_running={game.side is not none}
    is_locked={game.round.answer is not none}
    on.point={game.point_at(value)}
    on.keydown.enter.prevent={if not event.repeat { press_enter() }}
  >
    if game.round.answer is some(answer) {
      <Target answer={answer}/>
    } else {
      <p class="screen-note">
        "This is A, whose spikes are the motor’s hum. B is hidden until you answer."
      </p>
      if game.pointed is some(at) { <Zone center={at} margin={hit_margin} label=""/> }
    }
    if game.pointed is some(at) {
      <Marker flag={:guess} at={at} label={pitch.label(at)}/>
    }
  </Analyzer>
}

// Where the fault was, and the places that count as a hit or an octave mix-up.
view Target(answer: Answer) {
  live strength = game.round.strength(game.is_exaggerated)

  <Zone class="hit" center={answer.truth} margin={hit_margin} label="hit"/>
  for center in [answer.truth - octave, answer.truth + octave] {
    <Zone class="mix-up" center={center} margin={octave_margin} label="octave"/>
  }
  <Marker
    flag={:truth}
    at={answer.truth}
    label="{pitch.label(answer.truth)}, {lift_label(@strength)}"
  />
}

fn lock_in() {
  if game.pointed is not none { answer_with(game.pointed) }
}

fn answer_with(guess: pitch.Pitch?) {
  game.answer(guess)
  if game.round.answer is not none { Window.focus("next") }
}

view Options() {
  <div class="options">
    <Choice
      label="Faults"
      options={Hunt.all}
      chosen={saved.settings.hunt}
      on.choose={saved.set_hunt(value)}
    >
      view name(hunt) { {hunt.label} }
    </Choice>
    <Choice
      label="Bands"
      options={Range.all}
      chosen={saved.settings.range}
      on.choose={saved.set_range(value)}
    >
      view name(range) { {range.label} }
    </Choice>
  </div>
}

view Actions(on.go_on) {
  <div class="actions">
    if game.round.answer is not none {
      if game.round.fault.strength < fault.strongest {
        <label>
          <input
            type="checkbox"
            role="switch"
            checked={game.is_exaggerated}
            on.change={game.exaggerate(checked)}
          />
          "Make it obvious"
        </label>
      }
      // This takes the focus after an answer, so an Enter that's still held mustn't skip the
      // result.
      <button
        id="next"
        class="primary"
        on.click={on.go_on()}
        on.keydown.enter={if event.repeat { event.prevent_default() }}
      >
        if game.completed_session is none { "Next round" } else { "See summary" }
      </button>
    } else {
      <p class="hint">{next_step()}</p>
      <button disabled={not game.can_answer} on.click={answer_with(none)}>"I can’t hear it"</button>
      <button
        class="primary"
        disabled={not game.can_answer or game.pointed is none}
        on.click={lock_in()}
      >
        "Lock in"
      </button>
    }
  </div>
}

fn next_step() -> Str {
  if not game.round.has_sounded { return "Listen to B before you answer." }
  if speaker.is_silenced { return "Waiting for sound. Try pressing B." }
  if game.pointed is none { return "Now point at the scale." }
  "Within a third of an octave counts."
}
