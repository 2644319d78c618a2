// The screen of ended sessions.
import fields
import extra/data_table
import extra/data_table/pagination { Pagination }
import ./choice { Choice }
import ./date_time { DateTime }
import ./history
import ./improvement_panel { ImprovementPanel }
import ./pitch { Band }
import ./progress_chart { ProgressChart }
import ./saved
import ./session { Session, SessionId }
import ./summary { Summary }

// This many marks fit across a phone.
const page_size = 15

// These outlast a visit to a summary.
var band = Band.hz1000
var page_number = 1

// The session whose summary is showing, in place of the list.
var opened: SessionId? = none

pub fn open(id: SessionId) { @opened = id }

pub fn list_newest() {
  @opened = none
  @page_number = 1
}

pub view Progress(on.train, on.summary: SessionId) {
  if @opened is some(id) and saved.profile.sessions.find_ended(id) is some(ended) {
    <Summary ended={ended} on.train={on.train()} on.close={@opened = none}/>
  } else {
    <Overview
      ended={saved.profile.sessions.ended}
      on.train={on.train()}
      on.summary={on.summary(value)}
    />
  }
}

view Overview(ended: [Session], on.train, on.summary: SessionId) {
  <div class="panels">
    <header>
      <hgroup>
        <h2>"Your progress"</h2>
        if ended.is_empty() {
          <p>"No session has ended yet. Each one will be listed here when it does."</p>
        } else {
          <p>
            "{ended.size.with_noun("session", "sessions")}. The latest {history.sessions_kept} are kept."
          </p>
        }
      </hgroup>
      if ended.is_empty() {
        <button class="primary" on.click={on.train()}>"Start training"</button>
      }
    </header>
    <ImprovementPanel ended={ended}/>
    if not ended.is_empty() { <Sessions ended={ended} on.summary={on.summary(value)}/> }
  </div>
}

data Row { number: Int, began: Moment, hits: Text, peak: Text, whine: Text }

Row is fields.Fields

fn row(ended: Session, chosen: Band) -> Row {
  Row {
    number: ended.id.number,
    began: ended.id.began,
    hits: "{ended.hits()} of {ended.entries.size}",
    peak: ended.figures.at(:peak, chosen).label(),
    whine: ended.figures.at(:whine, chosen).label(),
  }
}

// The chart follows the table's page.
view Sessions(ended: [Session], on.summary: SessionId) {
  // A column's label is plain text, so it takes a no-break space to keep "1 kHz" in one piece.
  live band_label = @band.label.replace(" ", "\u{a0}")
  live columns = [
    data_table.column("began", "Session", sortable: false),
    data_table.column("hits", "Hits", sortable: false),
    data_table.column("peak", "Peaks at {@band_label}", sortable: false),
    data_table.column("whine", "Whines at {@band_label}", sortable: false),
  ]
  live rows = ended.map(it => row(it, @band)).reversed()
  live query = data_table.Query { page: @page_number, page_size }
  live table = data_table.table(
    @rows,
    it => "{it.number}",
    @columns,
    @query,
    on.query: @page_number = value.page,
  )
  live to = ended.size - @table.offset

  <section class="panel full sessions">
    <h3>"Session by session"</h3>
    <p>
      "One band’s figures, as My chart gave them after each session. Higher is keener. Choose a date in the table for its summary."
    </p>
    <Choice label="Band" options={Band.all} chosen={@band} on.choose={@band = value}>
      view name(option) { {option.short_label} }
    </Choice>
    <ProgressChart ended={ended} from={max(@to - page_size, 0)} to={@to} band={@band}/>
    if @table.page_count > 1 {
      <Pagination
        label="Pages of sessions"
        page={@table.page_number}
        page_count={@table.page_count}
        on.change={@page_number = value}
      />
    }
    <data_table.Table
      table={@table}
      label="Sessions, newest first"
      cards={false}
      class="band-table compact"
    >
      view cell(listed, field) {
        if field == "began" {
          id = SessionId { number: listed.number, began: listed.began }
          <button class="link" on.click={on.summary(id)}><DateTime at={id.began}/></button>
        } else if field == "hits" {
          <span class="unbroken">{listed.hits}</span>
        } else {
          {@table.cell_text(listed, field)}
        }
      }
    </data_table.Table>
  </section>
}
