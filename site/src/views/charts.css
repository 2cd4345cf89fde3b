.charts { display: flex; flex: 1; flex-direction: column; gap: 0.5rem; margin-left: 2.5rem; }

.days { display: flex; color: var(--faint); font-size: 0.75rem; letter-spacing: 0.08em; text-transform: uppercase; }
.days span { flex: 1; padding-left: 0.4rem; border-left: 1px solid var(--rule); }

.toolbar { display: flex; }
.toolbar:empty { display: none; }

.chart { display: flex; flex: 3; flex-direction: column; margin: 0; min-height: 7.5rem; }
.chart-side { flex: 1.6; min-height: 4.75rem; }
.chart-town { flex: 3.4; min-height: 8.5rem; }

.plot { position: relative; flex: 1; background: var(--day-lines); }
svg { position: absolute; inset: 0; width: 100%; height: 100%; }
path { fill: none; stroke-linejoin: round; vector-effect: non-scaling-stroke; }

.future { stroke: var(--water); stroke-width: 1.2; opacity: 0.6; transition: d 0.45s ease-out, stroke 0.3s, opacity 0.15s; }
.future.floods { stroke: var(--flood); }
svg:has(.spotlit) .future { opacity: 0.14; }
svg:has(.spotlit) .spotlit { stroke-width: 2.6; opacity: 1; }
.measured { stroke: white; stroke-width: 2.6; stroke-linecap: round; }

.past { position: absolute; inset: 0 auto 0 0; border-right: 1px solid #fff8; background: #ffffff0b; transition: width 0.45s ease-out; }
.cursor { position: absolute; top: 0; bottom: 0; border-left: 1px dashed #fff7; pointer-events: none; }

.tick, .mark { position: absolute; right: 0; left: 0; font-size: 0.7rem; line-height: 1; }
.tick { border-bottom: 1px solid var(--rule); color: var(--faint); }
.tick span { position: absolute; right: calc(100% + 0.4rem); bottom: -0.4em; }

.mark { border-bottom: 1px dashed; }
.mark span { position: absolute; z-index: 1; bottom: 0.2rem; left: 0.4rem; text-shadow: 0 0 3px var(--panel), 0 0 5px var(--panel); }
.banks { top: 0; background: #ff6f610f; color: var(--flood); }
.crest { color: var(--faint); }
.summer { color: var(--summer); }
.mark span.summer { right: 0; left: auto; }

.legend { position: absolute; top: 0.2rem; left: 0.4rem; margin: 0; padding: 0; font-size: 0.7rem; line-height: 1.35; list-style: none; }
.legend li { margin: 0; }
.legend li::before { content: "— "; }
.dry { color: var(--water); }

/* The worst forecasts fade out at the top of the town's chart. */
.chart-town svg { mask-image: linear-gradient(#0003, black 14%); }

/* All four charts, the planner and the account have to fit the window. At full size they need one of
   about 800 pixels, so from 54rem (864) down they may shrink, to fit 620. planner.css does its part. */
@media (min-width: 60rem) and (max-height: 54rem) {
  .charts { gap: 0.25rem; }
  .chart { min-height: 5.25rem; }
  .chart-side { min-height: 3.5rem; }
}

/* A readout gets its own line. If it needs a second, that comes out of its plot and not the page,
   so the plan doesn't jump under a finger. */
@media (max-width: 40rem) {
  .readout { width: 100%; }
  .chart { min-height: 9rem; }
  .chart-side { min-height: 6rem; }
}
