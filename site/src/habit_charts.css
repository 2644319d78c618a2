.panel { display: grid; grid-template-rows: auto 1fr auto auto; }
.panel > .caption { min-height: 2lh; font-size: 0.82rem; text-align: center; }

.diagonal { stroke: var(--tint); opacity: 0.6; }
.diagonal.mix-up { stroke-dasharray: 5 5; }
.dot { fill: var(--tint); opacity: 0.75; }
.swatch { width: 0.6rem; height: 0.6rem; border-radius: 50%; background: var(--tint); opacity: 0.75; }
.column { fill: var(--tint); }
.zero { stroke: var(--foreground); stroke-dasharray: 2 4; }
