// The screen called My chart.
import browser
import extra/data_table
import widgets/dialog
import ./game
import ./habit_charts { LeanPanel, OctavePanel }
import ./ladder { answers_kept }
import ./report
import ./saved
import ./sensitivity_chart { SensitivityChart }

pub view MyChart(on.train) {
  live answers = saved.profile.answers()

  <div class="panels">
    <header>
      <hgroup>
        <h2>"How you hear"</h2>
        if @answers.is_empty() {
          <p>
            "Your chart fills in as you train. A band settles after a dozen or two of its own rounds."
          </p>
        } else {
          <p>
            "You named {@answers.count(it => it.is_hit())} of {@answers.size.with_noun("fault", "faults")}. "
            "Training aims for two in three, so it’s how faint they got that counts."
          </p>
        }
      </hgroup>
      if @answers.is_empty() {
        <button class="primary" on.click={on.train()}>"Start training"</button>
      } else {
        <div class="row">
          <button on.click={download()}>"Download answers"</button>
          <button class="ghost" on.click={ask_to_erase()}>"Start over"</button>
        </div>
      }
    </header>
    <section class="panel full">
      <h3>"Sensitivity"</h3>
      <p>
        "The faintest fault that you can name in each band, by how much it lifts the noise around it. Higher is keener."
      </p>
      <SensitivityChart profile={saved.profile}/>
    </section>
    <OctavePanel answers={@answers}/>
    <LeanPanel answers={@answers}/>
    <BandTable/>
  </div>
}

const columns = [
  data_table.column("band", "Band", sortable: false),
  data_table.column("peak", "Peaks", sortable: false),
  data_table.column("whine", "Whines", sortable: false),
  data_table.column("hits", "Hits", sortable: false, numeric: true),
  data_table.column("octave_high", "Octave high", sortable: false, numeric: true),
  data_table.column("octave_low", "Octave low", sortable: false, numeric: true),
  data_table.column("median_error", "Median error", sortable: false, numeric: true),
]

view BandTable() {
  live table = data_table.table(report.rows(saved.profile), row => row.band, columns)

  <section class="panel full">
    <h3>"Band by band"</h3>
    <p>
      "This screen uses your latest {answers_kept} peaks and {answers_kept} whines in each band. The figures depend on your headphones and your room, and aren’t a hearing test."
    </p>
    <data_table.Table table={@table} label="Band by band" class="band-table"/>
  </section>
}

fn download() {
  Files.download(File([report.answers_as_csv(saved.profile)], "name-that-frequency.csv"))
}

action ask_to_erase() {
  skip if running

  detail = "This erases your answers and all your sessions, including an open one. It puts every band back to its first strength."
  if await dialog.confirm("Start over?", detail: detail, accept: "Erase", is_destructive: true) {
    game.start_over()
  }
}
