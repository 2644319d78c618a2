.point { overflow: visible; }
.link { stroke: var(--kind); stroke-width: 2; opacity: 0.7; }
.symbol { fill: var(--screen); stroke: var(--kind, currentColor); stroke-width: 2; stroke-linejoin: round; }
.solid { fill: var(--kind, currentColor); }
