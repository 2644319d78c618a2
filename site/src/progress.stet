// The screen of ended sessions.
import extra/data_table
import fields
import locale
import ./history
import ./saved
import ./session { Session, SessionId }
import ./summary { Summary }

// The session whose summary is showing, in place of the list.
var opened: SessionId? = none

pub fn open(id: SessionId?) { @opened = id }

pub view Progress(on.train, on.summary: SessionId) {
  if @opened is some(id) and saved.profile.sessions.find_ended(id) is some(ended) {
    <Summary ended={ended} on.train={on.train()} on.close={@opened = none}/>
  } else {
    <Overview ended={saved.profile.sessions.ended} on.train={on.train()} on.summary={on.summary(value)}/>
  }
}

data Row { number: Int, began: Moment, hits: Text }

Row is fields.Fields

fn row(ended: Session) -> Row {
  Row { number: ended.id.number, began: ended.id.began, hits: "{ended.hits()} of {ended.turns.size}" }
}

const columns = [
  data_table.column("began", "Began", sortable: false),
  data_table.column("hits", "Hits", sortable: false, numeric: true),
]

view Overview(ended: [Session], on.train, on.summary: SessionId) {
  live table = data_table.table(ended.map(row).reversed(), it => "{it.number}", columns)

  <div class="results">
    <header>
      <hgroup>
        <h2>"Your progress"</h2>
        if ended.is_empty() {
          <p>"No session has ended yet. Each one will be listed here when it does."</p>
        } else {
          <p>"{ended.size.with_noun("session", "sessions")}. The latest {history.sessions_kept} are kept."</p>
        }
      </hgroup>
      if ended.is_empty() { <button class="primary" on.click={on.train()}>"Start training"</button> }
    </header>
    if not ended.is_empty() {
      <section class="panel full sessions">
        <h3>"Sessions"</h3>
        <p>"The newest is first. Choose one for its summary."</p>
        <data_table.Table table={@table} label="Sessions" cards={false} class="band-table">
          view cell(listed, field) {
            if field == "began" {
              <button class="link" on.click={on.summary(SessionId { number: listed.number, began: listed.began })}>
                {locale.date_time(listed.began)}
              </button>
            } else {
              {@table.cell_text(listed, field)}
            }
          }
        </data_table.Table>
        <data_table.Footer table={@table} label="Pages of sessions"/>
      </section>
    }
  </div>
}
