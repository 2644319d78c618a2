// The two panels on how a listener goes wrong. With `is_final`, no more answers are to come.
import ./habits { Lean, MixUps, guesses_to_tell, widest_error }
import ./ladder { Answer }
import ./pitch { Band, highest, lowest, octave }
import ./trace { percent_across }
import ./verdict { hit_margin }

pub view OctavePanel(answers: [Answer], is_final: Bool = false) {
  <section class="panel octaves">
    <h3>"Octave mix-ups"</h3>
    <p>{describe_mix_ups(habits.mix_ups(answers), is_final)}</p>
    <div class="plot">
      <svg role="img" aria-label="Where you pointed, against where each fault was">
        for band in Band.all {
          <line
            class="grid"
            x2="100%"
            y1="{percent_up(band.center)}%"
            y2="{percent_up(band.center)}%"
          />
          <text class="y" x="-8" y="{percent_up(band.center)}%">{band.short_label}</text>
          <text class="x" x="{percent_across(band.center)}%" y="100%" dy="20">
            {band.short_label}
          </text>
        }
        for error in [-octave, 0, octave] { <Diagonal error={error}/> }
        for i, answer in answers key i {
          guess = answer.guess else continue
          <circle
            class="dot {answer.verdict().name}"
            cx="{percent_across(answer.truth)}%"
            cy="{percent_up(guess)}%"
            r="3.5"
          />
        }
      </svg>
    </div>
    <ul class="key" aria-label="What the dots’ colors mean">
      <li class="hit"><i class="swatch"></i>"hit"</li>
      <li class="mix-up"><i class="swatch"></i>"octave mix-up"</li>
      <li class="miss"><i class="swatch"></i>"other miss"</li>
    </ul>
    <p class="caption">
      "The fault’s frequency runs across, and your guess runs up. The dashed lines are an octave out."
    </p>
  </section>
}

fn percent_up(semitones: Int) -> Int { 100 - percent_across(semitones) }

// The line of the guesses that are this many semitones too high.
view Diagonal(error: Int) {
  live from = max(lowest, lowest - error)
  live to = min(highest, highest - error)

  <line
    class={if error == 0 { "diagonal hit" } else { "diagonal mix-up" }}
    x1="{percent_across(@from)}%"
    y1="{percent_up(@from + error)}%"
    x2="{percent_across(@to)}%"
    y2="{percent_up(@to + error)}%"
  />
}

fn describe_mix_ups(found: MixUps, is_final: Bool) -> Text {
  guesses = found.guesses.with_noun("guess", "guesses")
  if found.guesses == 0 and not is_final {
    return "A guess at about double or half the frequency will show here."
  }

  if found.high + found.low == 0 { return "None in {guesses}." }
  "{found.high + found.low} in {guesses}: {found.high} an octave too high, and {found.low} an octave too low."
}

pub view LeanPanel(answers: [Answer], is_final: Bool = false) {
  live lean = habits.lean(answers)
  live counts = habits.histogram(answers)
  live tallest = max(@counts.max() else 0, 4)

  <section class="panel lean">
    <h3>"High or low"</h3>
    <p>{describe_lean(@lean, is_final)}</p>
    <div class="plot">
      <svg role="img" aria-label="How many guesses were out by each number of semitones">
        for (count, down) in [(@tallest, 0), (0, 100)] key down {
          <line class="grid" x2="100%" y1="{down}%" y2="{down}%"/>
          <text class="y" x="-8" y="{down}%">{count}</text>
        }
        for error in -widest_error..=widest_error by 6 {
          <text class="x" x="{column(error)}%" y="100%" dy="20">{signed(error)}</text>
        }
        for i, count in @counts key i {
          if count > 0 {
            <Column error={i - widest_error} height={100.0 * F64(count) / F64(@tallest)}/>
          }
        }
        <line class="zero" x1="50%" x2="50%" y2="100%"/>
      </svg>
    </div>
    <p class="caption">
      "Guesses, by how many semitones they were out, with octave mix-ups left aside. The end bars include all that’s beyond."
    </p>
  </section>
}

view Column(error: Int, height: F64) {
  <rect
    class={if error.abs() <= hit_margin { "column hit" } else { "column miss" }}
    x="{column(error) - 1.0}%"
    y="{100.0 - height}%"
    width="2%"
    height="{height}%"
    rx="2"
  />
}

fn column(error: Int) -> F64 { 50.0 + 2.5 * F64(error) }

fn signed(number: Int) -> Text {
  if number > 0 { "+{number}" } else { "{number}" }
}

fn describe_lean(lean: Lean, is_final: Bool) -> Text {
  counts = "{lean.high} high, {lean.low} low and {lean.exact} spot on"
  typical = "Your median error is {habits.error_label(lean.typical)} semitones"
  match lean.leaning() {
    :too_soon if is_final => "It’s too soon to tell. That takes {guesses_to_tell} guesses that aren’t mix-ups, and this session had {lean.guesses()}."
    :too_soon => "It’s too soon to tell. That takes {(guesses_to_tell - lean.guesses()).with_noun("more guess", "more guesses")}."
    :even => "You have no clear habit, with {counts}."
    :high => "You tend to guess high, with {counts}. {typical}."
    :low => "You tend to guess low, with {counts}. {typical}."
  }
}
