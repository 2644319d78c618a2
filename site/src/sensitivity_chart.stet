// The faintest fault that's named in each band. As on an audiogram, higher is keener.
import ./fault { Kind, faintest, lift_db, strongest }
import ./pitch { Band }
import ./profile { Profile }
import ./sensitivity { Sensitivity }

const gridlines = [0.5, 1.0, 2.0, 4.0, 8.0, 15.0]

// The plot has no viewBox, and places things by percent, so its text is one size on any screen.
pub fn across(position: Int, count: Int) -> F64 {
  ((F64(position) + 0.5) * 100.0 / F64(count)).round_to(1)
}

fn down(lift: F64) -> F64 {
  (top, bottom) = (lift_db(faintest), lift_db(strongest))
  (100.0 * (lift / top).ln() / (bottom / top).ln()).round_to(1)
}

// How far down a figure's mark goes, if it has one.
pub fn height_of(found: Sensitivity) -> F64? {
  if found is :out_of_reach { down(lift_db(strongest)) } else { found.lift().map(down) }
}

pub data Point { title: Text, found: Sensitivity }

fn by_band(profile: Profile, kind: Kind) -> List<Point> {
  Band.all.map(band => Point {
    title: "{kind.label}s at {band.label}",
    found: profile.figure(kind, band),
  })
}

pub view SensitivityChart(profile: Profile) {
  <div class="plot tall">
    <svg role="img" aria-label="Sensitivity in each band. The table below has the same figures.">
      <Gridlines/>
      for band in Band.all {
        <text class="x" x="{across(Int(band), Band.all.size)}%" y="100%" dy="26">
          {band.short_label}
        </text>
      }
      for kind in Kind.all {
        <Series kind={kind} points={by_band(profile, kind)} apart={7}/>
      }
    </svg>
  </div>
  <Key/>
}

pub view Gridlines() {
  for lift in gridlines key lift.to_fixed(1) {
    <line class="grid" x2="100%" y1="{down(lift)}%" y2="{down(lift)}%"/>
    <text class="y" x="-8" y="{down(lift)}%">"{lift} dB"</text>
  }
}

pub view Key() {
  <ul class="key">
    for kind in Kind.all { <li class={kind.name}><em>"{kind.label}s"</em></li> }
    <li><Sample found={:settled(0.0)}/>"settled"</li>
    <li><Sample found={:rough(0.0)}/>"rough"</li>
    <li><Sample found={:searching(0.0)}/>"faintest hit so far"</li>
    <li><Sample found={:out_of_reach}/>"missed at full strength"</li>
  </ul>
}

pub view Series(kind: Kind, points: [Point], apart: Int) {
  // The two series are moved a little apart, so that neither hides the other.
  <g class="series {kind.name}" transform="translate({if kind == :peak { -apart } else { apart }})">
    for i in 1..points.size {
      left = points[i - 1].found.lift() else continue
      right = points[i].found.lift() else continue
      <line
        class="link"
        x1="{across(i - 1, points.size)}%"
        y1="{down(left)}%"
        x2="{across(i, points.size)}%"
        y2="{down(right)}%"
      />
    }
    for i, point in points key i {
      height = height_of(point.found) else continue
      <svg class="point" x="{across(i, points.size)}%" y="{height}%">
        <title>"{point.title}: {point.found.label()}"</title>
        <Symbol found={point.found}/>
      </svg>
    }
  </g>
}

view Sample(found: Sensitivity) {
  <svg viewBox="-9 -9 18 18" width="16" aria-hidden="true"><Symbol found={found}/></svg>
}

view Symbol(found: Sensitivity) {
  match found {
    :settled(_) => <circle class="symbol solid" r="5.5"/>
    :rough(_) => <circle class="symbol" r="5.5"/>
    :searching(_) => <path class="symbol" d="M0-6l6 11h-12z"/>
    else => <path class="symbol" d="M-5-5l10 10M5-5l-10 10"/>
  }
}
