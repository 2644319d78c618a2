// The faintest fault that's named in each band. As on an audiogram, higher is keener.
import ./fault { Kind, faintest, lift_db, strongest }
import ./pitch { Band }
import ./profile { Profile }
import ./sensitivity { Sensitivity }

const gridlines = [0.5, 1.0, 2.0, 4.0, 8.0, 15.0]

// The plot has no viewBox, and places things by percent, so its text is one size on any screen.
fn across(band: Band) -> F64 {
  ((F64(Int(band)) + 0.5) * 100.0 / F64(Band.all.size)).round_to(1)
}

fn down(lift: F64) -> F64 {
  (top, bottom) = (lift_db(faintest), lift_db(strongest))
  (100.0 * (lift / top).ln() / (bottom / top).ln()).round_to(1)
}

pub view SensitivityChart(profile: Profile) {
  <div class="plot tall">
    <svg role="img" aria-label="Sensitivity in each band. The table below has the same figures.">
      for lift in gridlines key lift.to_fixed(1) {
        <line class="grid" x2="100%" y1="{down(lift)}%" y2="{down(lift)}%"/>
        <text class="y" x="-8" y="{down(lift)}%">"{lift} dB"</text>
      }
      for band in Band.all {
        <text class="x" x="{across(band)}%" y="100%" dy="26">{band.short_label}</text>
      }
      for kind in Kind.all { <Series profile={profile} kind={kind}/> }
    </svg>
  </div>
  <ul class="key">
    for kind in Kind.all { <li class={kind.name}><em>"{kind.label}s"</em></li> }
    <li><Sample found={:settled(0.0)}/>"settled"</li>
    <li><Sample found={:rough(0.0)}/>"rough"</li>
    <li><Sample found={:searching(0.0)}/>"faintest hit so far"</li>
    <li><Sample found={:out_of_reach}/>"missed at full strength"</li>
  </ul>
}

view Series(profile: Profile, kind: Kind) {
  live found = Band.all.map(band => sensitivity.estimate(profile.track(kind, band).answers))

  // The two series are moved a little apart, so that neither hides the other.
  <g class="series {kind.name}" transform="translate({if kind == :peak { -7 } else { 7 }})">
    for i in 1..Band.all.size {
      left = @found[i - 1].lift() else continue
      right = @found[i].lift() else continue
      <line
        class="link"
        x1="{across(Band.all[i - 1])}%"
        y1="{down(left)}%"
        x2="{across(Band.all[i])}%"
        y2="{down(right)}%"
      />
    }
    for i, band in Band.all key i {
      if @found[i] is :untested | :no_hits | :no_recent_hits { continue }
      <svg class="point" x="{across(band)}%" y="{down(@found[i].lift() else lift_db(strongest))}%">
        <title>"{kind.label}s at {band.label}: {@found[i].label()}"</title>
        <Symbol found={@found[i]}/>
      </svg>
    }
  </g>
}

view Sample(found: Sensitivity) {
  <svg viewBox="-9 -9 18 18" width="16" aria-hidden="true"><Symbol found={found}/></svg>
}

view Symbol(found: Sensitivity) {
  match found {
    :settled(_) => <circle class="symbol solid" r="5.5"/>
    :rough(_) => <circle class="symbol" r="5.5"/>
    :searching(_) => <path class="symbol" d="M0-6l6 11h-12z"/>
    else => <path class="symbol" d="M-5-5l10 10M5-5l-10 10"/>
  }
}
