.figures { display: grid; grid-template-columns: repeat(3, 1fr); gap: 0 2px; margin: 0; border-radius: var(--radius); overflow: hidden }
.figures > div {
  display: grid; grid-row: span 3; grid-template-rows: subgrid; gap: 0;
  padding: .75rem clamp(.5rem, 2vw, 1.25rem); background: var(--selected);
}
.figures > .changed { background: var(--warning-soft) }
.figures dt { overflow-wrap: anywhere; color: var(--muted-foreground) }
.figures dd { margin: 0; font-size: .8125rem }
.figures .figure {
  font-size: clamp(1.125rem, 5vw, 2.25rem); font-weight: 700; line-height: 1.25;
  font-variant-numeric: tabular-nums; white-space: nowrap;
}

h3 { margin-bottom: .25rem; font-size: .875rem; color: var(--muted-foreground) }
.steps { isolation: isolate }
.steps > li { flex-wrap: nowrap; gap: .75rem; min-height: 2.5rem }
.steps b { font-variant-numeric: tabular-nums }
.checked { display: flex; align-items: center; gap: .5rem }

/* An offer is framed and has no figures, so that it can't be taken for the usual trip. */
.offer { --inset: clamp(.75rem, 2vw, 1.25rem); border: 2px solid var(--primary); border-radius: var(--radius); overflow: hidden; overflow-wrap: anywhere }
.offer > h3 {
  display: flex; align-items: center; gap: .5rem; margin: 0; padding: .5rem var(--inset);
  font-size: 1rem; background: var(--primary); color: var(--primary-foreground);
}
.offer > :is(p, ol) { margin: .625rem var(--inset) }
.offer > .start { font-size: clamp(1.25rem, 5vw, 1.75rem); font-weight: 700; line-height: 1.25 }
.outcome, .no-help { font-weight: 600 }
.usual-time { margin-block: .5rem -.5rem; font-size: 1rem; color: inherit }

/* A walk is dotted, so the solid line only runs from boarding to landing. */
.steps > .closed::before { background: repeating-linear-gradient(var(--input) 0 3px, transparent 0 7px) }
.steps > .closed:first-child::before { bottom: -50% }
.steps > .closed:last-child::before { top: -50%; z-index: -1 }
.steps > .closed + li::before { top: 50% }
.steps > li:has(+ .closed)::before { bottom: 50% }
