// A gauge for each ladder, of the strength that's due next, lined up under the scale.
import ./fault { Kind, lift_db, strongest }
import ./game
import ./pitch { Band }
import ./saved

pub view LadderGauges() {
  <ul class="ladders" aria-label="The strength that’s due next in each band, in decibels">
    for band in Band.all {
      <li class.resting={not saved.settings.range.has(band)}>
        <span class="sr-only">{band.label}</span>
        for kind in Kind.all { <LadderGauge kind={kind} band={band}/> }
      </li>
    }
  </ul>
  <p class="legend">
    "How strong each band’s next "
    <em class="peak">"peak"</em>
    " and "
    <em class="whine">"whine"</em>
    " will be, in dB. Hits make it fainter, and misses stronger."
  </p>
}

view LadderGauge(kind: Kind, band: Band) {
  live strength = saved.profile.ladder(kind, band).strength

  // Lighting the band up any sooner would give the answer away.
  live was_tested =
    game.round.answer is not none and game.round.dice.kind == kind and game.round.dice.band == band

  <div class="ladder {kind.name}" class.tested={@was_tested}>
    <span class="sr-only">{kind.label}</span>
    <div class="rail"><i style.width="{100 * (@strength + 1) / (strongest + 1)}%"></i></div>
    <b>{lift_db(@strength).to_fixed(1)}</b>
  </div>
}
