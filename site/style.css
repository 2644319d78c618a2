@import "stet/look";

@palette { color: #2fc4d1; gray: cool }

:root {
  --radius: 10px;
  --font-figures: ui-monospace, "SF Mono", Menlo, Consolas, "Liberation Mono", monospace;
  --background: light-dark(#fff, #0c171b);
  --screen: #071317;
  --grid: #1b3038;
  --noise: #35707f;
  --noise-lit: #4cc9d8;
  --peak: #ffb84d;
  --whine: #f08cf5;
  --hit: #6fe3a1;
  --miss: #ff8577;
  --mix-up: #a9b4ff;
}

/* Anything about one kind of fault takes that kind's color. */
.peak { --kind: var(--peak); }
.whine { --kind: var(--whine); }
em { color: var(--kind); font-style: normal; }
.unbroken { white-space: nowrap; }

.hit { --tint: var(--hit); }
.mix-up, .octave_high, .octave_low { --tint: var(--mix-up); }
.miss, .too_high, .too_low, .not_heard { --tint: var(--miss); }

.page { min-height: 100dvh; padding: 0 clamp(0.75rem, 3vw, 2rem) 2rem; background: radial-gradient(80rem 30rem at 50% -8rem, #15323b, transparent) no-repeat; }
.masthead, main { max-width: 70rem; margin-inline: auto; }

.masthead { display: flex; flex-wrap: wrap; align-items: center; gap: 0.25rem 0.75rem; padding-block: 0.75rem; }
.masthead [role="tablist"] { margin-inline: 1.5rem auto; }
.masthead h1 { display: flex; align-items: center; gap: 0.5rem; margin: 0; font-size: 1.2rem; }
.masthead h1 svg { color: var(--noise-lit); }
.volume { display: flex; align-items: center; gap: 0.5rem; color: var(--muted-foreground); }
.volume input { width: 8rem; }

.session-bar { display: flex; align-items: center; justify-content: space-between; height: 2.25rem; }
.session-bar p { margin: 0; color: var(--muted-foreground); font: 600 0.9rem var(--font-figures); }

/* The dishwasher, what to do next, and the controls for listening. */
.deck { display: grid; grid-template: "picture prompt" 1fr "picture switches" auto / 9.5rem 1fr; gap: 0.75rem 2rem; margin-block: 0.5rem 1.25rem; }
.deck > svg { grid-area: picture; align-self: end; }
.prompt { grid-area: prompt; }
.prompt h2, .panels h2 { margin: 0; color: var(--tint, inherit); font-size: clamp(1.25rem, 3vw, 1.9rem); line-height: 1.2; }
.prompt p { max-width: 56rem; margin: 0.35rem 0 0; font-size: 1rem; line-height: 1.4; color: var(--muted-foreground); }
.switches { grid-area: switches; display: flex; flex-wrap: wrap; align-items: center; gap: 0.6rem; }

/* This shares the switches' row, or on a phone the room under the picture, so that nothing moves for it. */
.take-back { grid-area: switches; place-self: center end; width: 5.5rem; text-align: center; }
.take-back button { width: 100%; height: 2.5rem; padding-inline: 0; }
.take-back p { margin: 0; color: var(--noise-lit); font-size: 0.85rem; line-height: 1.25; }
.take-back + .switches { margin-inline-end: 6rem; }

.switch, .stop { height: 3.4rem; background: #16323b; border: 1px solid #2a5663; }
.switch:hover, .stop:enabled:hover { border-color: var(--noise-lit); }
.switch svg { margin-inline-start: auto; }
.stop { width: 3.4rem; }
.switch { min-width: min(11.5rem, 38%); justify-content: start; gap: 0.7rem; padding-inline: 0.7rem 1.1rem; font-size: 1.05rem; }
.switch b { display: grid; place-items: center; width: 2.1rem; height: 2.1rem; border-radius: 50%; background: var(--screen); color: var(--noise-lit); }
.switch[aria-pressed="true"] { background: var(--noise-lit); border-color: transparent; color: var(--screen); box-shadow: 0 0 1.5rem #4cc9d840; }

.screen-note { position: absolute; inset: 0.55rem 0.8rem auto; margin: 0; color: var(--muted-foreground); font-size: 0.78rem; text-align: center; }

/* This floats over the scale, so that B isn't moved by the press that clears it. */
.news { position: relative; z-index: 1; pointer-events: none; }
.news p { position: absolute; inset: 4.5rem 0.75rem auto; width: fit-content; margin: 0 auto; padding: 0.35rem 0.9rem; border: 1px solid var(--noise-lit); border-radius: var(--radius); background: var(--screen); color: var(--noise-lit); text-align: center; }

.controls, .options { display: flex; flex-wrap: wrap; align-items: center; gap: 0.6rem; }
.controls { margin-top: 1rem; }
.strength { display: flex; align-items: center; gap: 0.6rem; margin-inline-start: auto; }
.strength input { width: min(14rem, 42vw); accent-color: var(--kind); }
.strength output { min-width: 8ch; color: var(--kind); font-family: var(--font-figures); text-align: end; }
.actions { display: flex; flex-wrap: wrap; align-items: center; justify-content: end; gap: 0.6rem; margin-inline-start: auto; }
.actions button { height: 2.9rem; padding-inline: 1.2rem; font-size: 1rem; }
.actions .primary { min-width: 9.5rem; }
.actions label { margin-inline-end: 0.75rem; }
.hint { margin: 0 0.5rem 0 0; color: var(--muted-foreground); }

/* The screens that are made of panels: My chart, Progress and a session's summary. */
.panels { display: grid; grid-template-columns: repeat(auto-fit, minmax(min(100%, 24rem), 1fr)); gap: 1rem; }
.panels > header, .panels > .full { grid-column: 1 / -1; }
.panels > header { display: flex; flex-wrap: wrap; align-items: center; justify-content: space-between; gap: 0.75rem; margin-top: 0.5rem; }
.panels h2:focus { outline: none; }
.panels .score { color: var(--foreground); font-size: 1.15rem; font-weight: 600; }
.panel { min-width: 0; padding: 1.1rem clamp(0.75rem, 2.5vw, 1.4rem); border: 1px solid var(--grid); border-radius: var(--radius); background: var(--screen); }
.panel h3 { margin: 0; font-size: 1.15rem; }
.panel > p { margin: 0.25rem 0 0; color: var(--muted-foreground); }

/* A plot's labels hang outside its drawing, in this padding. */
.plot { height: 19rem; padding: 1.5rem 0.75rem 2.2rem 3.4rem; }
.plot.tall { height: 21rem; }
.plot > svg { display: block; width: 100%; height: 100%; overflow: visible; }
.plot text { fill: var(--muted-foreground); font: 0.75rem var(--font-figures); }
.plot .x { text-anchor: middle; }
.plot .y { text-anchor: end; dominant-baseline: middle; }
.plot .grid { stroke: var(--grid); }
.key { display: flex; flex-wrap: wrap; justify-content: center; gap: 0.2rem 1.2rem; margin: 0.4rem 0 0; padding: 0; color: var(--muted-foreground); font-size: 0.82rem; list-style: none; }
.key li { display: flex; align-items: center; gap: 0.35rem; margin: 0; }
.key em { font-weight: 700; }
.band-table { --background: var(--screen); margin-top: 0.9rem; }
.improvement strong { display: inline-block; padding: 0.1rem 0.7rem; border-radius: 1rem; background: #16323b; color: var(--noise-lit); }
.improvement .band-table, .shifts .band-table { max-width: 36rem; }
.sessions .segmented { margin-top: 0.9rem; }
.sessions nav { justify-content: center; margin-top: 0.9rem; }

.help { width: min(38rem, 100vw - 2rem); }
.help h2:focus { outline: none; }
.help li { margin-block: 0.4rem; }

@media (max-width: 44rem) {
  /* The slider gives way, so that the help button stays beside it. */
  .masthead { display: grid; grid-template-columns: 1fr minmax(0, auto) auto; column-gap: 0.5rem; }
  .masthead h1 { font-size: 1rem; white-space: nowrap; }
  .masthead [role="tablist"] { order: 1; grid-column: 1 / -1; margin: 0; }
  .volume input { width: 4.5rem; min-width: 0; }

  /* The prompt keeps its height, so that the scale doesn't move when the result comes. */
  .deck { grid-template: "picture prompt" minmax(9.5rem, auto) "switches switches" auto / 4.5rem 1fr; gap: 0.5rem 0.9rem; margin-bottom: 0.75rem; }
  .deck > svg { align-self: start; }
  .prompt p { font-size: 0.875rem; }
  .take-back { grid-area: picture; place-self: start; width: 100%; margin-top: 5.75rem; }
  .take-back + .switches { margin-inline-end: 0; }
  .switches { gap: 0.4rem; }
  .switch { flex: 1; flex-direction: column; justify-content: center; gap: 0; min-width: 0; padding: 0; font-size: 0.8rem; }
  .switch b { width: 1.5rem; height: 1.5rem; }
  .switch svg { display: none; }

  .sessions .segmented { display: flex; }
  .sessions .segmented button { flex: 1; min-width: 0; padding-inline: 0; }
  .sessions nav button { min-width: 1.6rem; padding-inline: 0; }
  .compact :is(th, td), .compact :is(th, td) * { white-space: normal; font-size: 0.8rem; }
  .compact :is(th, td) { padding-inline: 0.3rem; }
  .compact :is(th, td) .unbroken { white-space: nowrap; }
  .compact .link { text-align: start; }

  .controls { gap: 1rem; }
  .actions { order: -1; width: 100%; }
  .actions button { flex: 1; }
  .hint { order: 1; width: 100%; text-align: center; }
  .options { justify-content: center; width: 100%; }
}
