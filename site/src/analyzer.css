.screen { overflow: hidden; border: 1px solid var(--grid); border-radius: var(--radius); background: var(--screen); font-family: var(--font-figures); user-select: none; }
.screen:has(:focus-visible) { border-color: var(--noise-lit); }

#scale { position: relative; height: clamp(13rem, 36vh, 22rem); outline: none; cursor: crosshair; touch-action: pan-y; }
#scale[aria-readonly="true"] { cursor: default; }
.gridline, .bar, .marker, .zone { position: absolute; inset-block: 0; translate: -50% 0; pointer-events: none; }
.gridline { width: 1px; background: var(--grid); }

.bar { width: 0.68%; transform-origin: bottom; }
.bar i { position: absolute; inset: auto 0 0; border-radius: 2px 2px 0 0; }
.healthy { background: linear-gradient(var(--noise), #12272e); }
.running .healthy { background: linear-gradient(var(--noise-lit), #14404b); }
.faulty { margin-bottom: -1px; background: var(--kind); }

/* A bar with nothing to add would still show as a fringe. */
.flat { opacity: 0; }

.marker { width: 2px; background: currentColor; color: var(--flag); }
.marker span { position: absolute; left: 1px; padding: 0.1rem 0.55rem; border-radius: 6px; background: var(--flag); color: var(--screen); font-size: 0.85rem; font-weight: 700; white-space: nowrap; }
.guess { --flag: #fff; top: 2.4rem; }
.truth { --flag: var(--kind); inset-block: 0.5rem 1.6rem; background: repeating-linear-gradient(currentColor 0 3px, transparent 0 7px); }

.zone { display: grid; place-content: end center; padding-bottom: 0.3rem; background: color-mix(in srgb, var(--tint, #fff) 13%, transparent); color: var(--tint); font-size: 0.72rem; font-weight: 700; white-space: nowrap; }
.zone span:not(:empty) { padding-inline: 0.3rem; border-radius: 4px; background: var(--screen); }

.axis { position: relative; height: 1.9rem; border-top: 1px solid var(--grid); color: var(--muted-foreground); font-size: 0.8rem; }
.axis span { position: absolute; top: 50%; translate: -50% -50%; }
.axis span:first-child { translate: -15% -50%; }
.axis span:last-child { translate: -85% -50%; }

@media (max-width: 44rem) {
  #scale { height: 13rem; }
}

@media (prefers-reduced-motion: no-preference) {
  .bar i { transition: height 0.25s ease-out; }
  .running .bar { animation: flicker ease-in-out infinite alternate; }
}

@keyframes flicker { to { scale: 1 0.96; } }
