// How one ended session went.
import extra/data_table
import ./date_time { DateTime }
import ./habit_charts { LeanPanel, OctavePanel }
import ./report
import ./session { Session }

pub view Summary(ended: Session, on.train, on.close) {
  live answers = ended.answers()

  <div class="panels">
    <header>
      <hgroup>
        // No button gets the focus, since an Enter that's still held would skip the summary.
        <h2 tabindex="-1" autofocus>
          "Session {ended.id.number}: " <DateTime at={ended.id.began}/>
        </h2>
        <p class="score">"{ended.hits().with_noun("hit", "hits")} of {@answers.size}"</p>
      </hgroup>
      <div class="row">
        <button class="primary" on.click={on.train()}>"Back to training"</button>
        <button class="ghost" on.click={on.close()}>"All sessions"</button>
      </div>
    </header>
    <OctavePanel answers={@answers} is_final={true}/>
    <LeanPanel answers={@answers} is_final={true}/>
    <ShiftTable ended={ended}/>
  </div>
}

const columns = [
  data_table.column("tested", "Tested", sortable: false),
  data_table.column("before", "Before", sortable: false, numeric: true),
  data_table.column("after", "After", sortable: false, numeric: true),
]

view ShiftTable(ended: Session) {
  live table = data_table.table(report.shifts(ended), row => row.tested, columns)

  <section class="panel full shifts">
    <h3>"Strengths"</h3>
    <p>"How strong each fault that you met was due to be, before and after this session."</p>
    <data_table.Table table={@table} label="Strengths" cards={false} class="band-table compact"/>
  </section>
}
