// Progress's answer to "Am I improving?", with the figures behind it.
import extra/data_table
import ./improvement { comparisons_to_tell }
import ./report
import ./session { Session }

const columns = [
  data_table.column("tested", "Qualified", sortable: false),
  data_table.column("before", "First firm", sortable: false, numeric: true),
  data_table.column("after", "Newest", sortable: false, numeric: true),
]

pub view ImprovementPanel(ended: [Session]) {
  live compared = improvement.comparisons(ended)
  live table = data_table.table(report.comparisons(@compared), row => row.tested, columns)

  <section class="panel full improvement">
    <h3>"Am I improving? " <strong>{improvement.trend(@compared).label}</strong></h3>
    <p>
      "{@compared.size} of the 14 kinds and bands qualified. "
      if improvement.mean_ratio(@compared) is some(mean) {
        "On average, their newest figures are {mean.to_fixed(2)} times their first firm ones. "
        "It takes 3/4 or less, or 4/3 or more, to count as a change."
      } else {
        "It takes {comparisons_to_tell}. "
        "Train a band until a session ends with its figure firm, which means settled or “over 15 dB”. "
        "Then test it in a later session, until it’s firm again. "
        "Choosing one kind of fault, or fewer bands, gets you there sooner."
      }
    </p>
    if not @compared.is_empty() {
      <data_table.Table
        table={@table}
        label="The figures that qualified"
        cards={false}
        class="band-table compact"
      />
    }
  </section>
}
