// A dishwasher with a glass door, which runs while there's sound.

pub view Dishwasher(program: Str, is_running: Bool) {
  <svg
    class="dishwasher"
    class.running={is_running}
    viewBox="0 0 150 180"
    role="img"
    aria-label="A dishwasher: {program}"
  >
    <path class="feet" d="M22 170v7h14v-7M114 170v7h14v-7"/>
    <g class="body">
      <rect class="cabinet" x="5" y="3" width="140" height="168" rx="10"/>
      <rect class="glass" x="15" y="13" width="88" height="21" rx="4"/>
      <text x="59" y="27.5">{program}</text>
      <circle class="lamp" cx="113" cy="23.5" r="3"/>
      <circle class="knob" cx="129" cy="23.5" r="7"/>
      <rect class="glass" x="15" y="44" width="120" height="117" rx="7"/>
      <g class="dishes">
        for x in [32, 54, 76] { <path d="M{x} 85l2-26h12l2 26z"/> }
        <path d="M98 85a12 14 0 0 1 24 0z"/>
        for x in 36..120 by 16 { <ellipse cx={x} cy="114" rx="5" ry="18"/> }
      </g>
      <path class="racks" d="M22 76v10h106V76M22 122v11h106v-11"/>
      <g class="spray">
        <path d="M42 144Q34 100 26 54M58 144Q56 100 50 52M92 144Q94 100 100 52M108 144Q116 100 124 54"/>
      </g>
      <path class="arm" d="M38 147h74"/>
      <path class="hub" d="M75 147v11"/>
    </g>
  </svg>
}
