// The listener's chart.
import ./habit_charts { LeanPanel, OctavePanel }
import ./saved
import ./sensitivity_chart { SensitivityChart }

pub view Results(on.train) {
  live answers = saved.profile.answers()

  <div class="results">
    <header>
      <hgroup>
        <h2>"How you hear"</h2>
        if @answers.is_empty() {
          <p>
            "Your chart fills in as you train. A band settles after a dozen or so of its own rounds."
          </p>
        } else {
          <p>
            "You named {@answers.count(it => it.is_hit())} of {@answers.size.with_noun("fault", "faults")}. "
            "Training aims for two in three, so it’s how faint they got that counts."
          </p>
        }
      </hgroup>
      if @answers.is_empty() {
        <button class="primary" on.click={on.train()}>"Start training"</button>
      }
    </header>
    <section class="panel full">
      <h3>"Sensitivity"</h3>
      <p>
        "The faintest fault that you can name in each band, by how much it lifts the noise around it. Higher is keener."
      </p>
      <SensitivityChart profile={saved.profile}/>
    </section>
    <OctavePanel answers={@answers}/>
    <LeanPanel answers={@answers}/>
  </div>
}
