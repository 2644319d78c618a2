// One band's figures from session to session, on My chart's scale and with its marks.
import locale
import ./fault { Kind }
import ./pitch { Band }
import ./sensitivity_chart { Gridlines, Key, Point, Series, across, height_of }
import ./session { Session }

// Only ended[from..to] get marks, since hundreds would run together. The strip below has them all.
pub view ProgressChart(ended: [Session], from: Int, to: Int, band: Band) {
  <div class="plot marks">
    <svg
      role="img"
      aria-label="Sensitivity at {band.label} after each session. The table below has the same figures."
    >
      <Gridlines/>
      <Dates sessions={ended[from..to]}/>
      for kind in Kind.all {
        <Series kind={kind} points={points(ended[from..to], kind, band)} apart={2}/>
      }
    </svg>
  </div>
  <Key/>
  if to - from < ended.size {
    <div class="plot strip">
      <svg role="img" aria-label="Sensitivity at {band.label} over all the sessions">
        <Gridlines/>
        <Dates sessions={ended}/>
        <svg viewBox="0 0 {ended.size} 100" preserveAspectRatio="none">
          <rect class="window" x={from} width={to - from} height="100"/>
          for kind in Kind.all {
            <path class="trend {kind.name}" d={trend(ended, kind, band)}/>
          }
        </svg>
      </svg>
    </div>
    <p class="caption">
      "All {ended.size} sessions. The shaded ones are marked above, and listed below."
    </p>
  }
}

fn points(sessions: [Session], kind: Kind, band: Band) -> List<Point> {
  sessions.map(it => Point {
    title: "{kind.label}s, {locale.date_time(it.id.began)}",
    found: it.figures.at(kind, band),
  })
}

// A step for each session, with a gap wherever there's no mark.
fn trend(sessions: [Session], kind: Kind, band: Band) -> Text {
  var path = "", is_joined = false
  for i, ended in sessions {
    height = height_of(ended.figures.at(kind, band))
    if height is some(y) {
      path += if is_joined { "V{y}h1" } else { "M{i} {y}h1" }
    }

    is_joined = height is not none
  }

  path
}

// The first and last sessions are dated, and so is the middle one where there's room.
view Dates(sessions: [Session]) {
  live last = sessions.size - 1

  <DateMark sessions={sessions} at={0}/>
  if @last >= 2 {
    <DateMark class="wide-only" sessions={sessions} at={@last / 2}/>
  }
  if @last >= 1 { <DateMark sessions={sessions} at={@last}/> }
}

view DateMark(sessions: [Session], at: Int, ...g) {
  live x = across(at, sessions.size)

  <g class="date" ...>
    <line class="grid" x1="{@x}%" x2="{@x}%" y2="103%"/>
    // A date at the right-hand end is moved in, to stay on a phone's screen.
    <text class="x" class.at-end={@x > 85.0} x="{@x}%" y="100%" dy="24">
      {locale.moment_date(sessions[at].id.began)}
    </text>
  </g>
}
