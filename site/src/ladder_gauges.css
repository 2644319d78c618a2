/* The margins put each band under its own octave of the scale. */
.ladders { display: grid; grid-template-columns: repeat(7, minmax(0, 1fr)); margin: 0.5rem 8% 0; padding: 0; list-style: none; }
li { position: relative; display: grid; align-content: start; gap: 1px; margin: 0; padding-inline: 3px; }
.resting { opacity: 0.3; }

.ladder { display: flex; align-items: center; gap: 0.4rem; padding: 0.1rem 0.45rem; border-radius: 6px; color: var(--muted-foreground); }
.ladder b { min-width: 4ch; font: 500 0.78rem/1.4 var(--font-figures); }
.rail { flex: 1; height: 5px; border-radius: 3px; background: var(--grid); }
.rail i { display: block; height: 100%; border-radius: inherit; background: var(--kind); opacity: 0.65; transition: width 0.6s; }

.tested { background: color-mix(in srgb, var(--kind) 16%, transparent); color: var(--kind); box-shadow: 0 0 0 1px var(--kind); }
.tested .rail i { opacity: 1; }
.legend { margin: 0.3rem 0 0; color: var(--muted-foreground); font-size: 0.8rem; text-align: center; }

@media (max-width: 44rem) {
  li { padding-inline: 1px; }
  .ladder { flex-direction: column-reverse; align-items: stretch; gap: 0; padding: 0.1rem 0.2rem 0.25rem; }
  .ladder b { font-size: 0.7rem; text-align: center; }
  .rail { flex: none; height: 3px; }
}
