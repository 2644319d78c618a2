.plot.strip { height: 10rem; padding-top: 1.2rem; }
.strip svg { overflow: visible; }
.window { fill: var(--noise-lit); opacity: 0.25; }
.trend { fill: none; stroke: var(--kind); stroke-width: 1.25; stroke-linecap: round; opacity: 0.85; vector-effect: non-scaling-stroke; }
.caption { font-size: 0.82rem; text-align: center; }
.date .x.at-end { text-anchor: end; translate: 1.2rem; }
