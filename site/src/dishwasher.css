.dishwasher { width: 100%; stroke-linecap: round; stroke-linejoin: round; }
.cabinet { fill: #2b3d45; stroke: #4d6671; stroke-width: 1.5; }
.feet, .knob { fill: #4d6671; }
.glass { fill: var(--screen); }
.lamp { fill: #4d6671; }
.dishes { fill: #17303a; stroke: #86aab8; stroke-width: 1.2; }
.racks, .hub { fill: none; stroke: #4d6671; stroke-width: 2.5; }
.arm { stroke: #a9c4cf; stroke-width: 5; }
.spray { fill: none; stroke: var(--noise-lit); stroke-width: 2; stroke-dasharray: 1 9; opacity: 0; transition: opacity 0.4s; }
.arm, .spray { transform-origin: 75px 147px; }
text { fill: var(--muted-foreground); font: 600 11px var(--font-figures); text-anchor: middle; }

.running .lamp, .running text { fill: var(--noise-lit); }
.running .spray { opacity: 0.9; }

@media (prefers-reduced-motion: no-preference) {
  .running .body { animation: shake 0.12s linear infinite alternate; }
  .running .arm, .running .spray { animation: turn 1.1s ease-in-out infinite alternate; }
}

@keyframes shake { to { translate: 0.5px 0; } }
@keyframes turn { to { scale: -1 1; } }
