.bulletin { flex: 1; order: 1; font-size: 0.88rem; }
p { color: var(--faint); }
small { font-size: 0.75rem; }

.funnel { flex: 1 0 4rem; width: 100%; height: 0; border-bottom: 1px solid var(--rule); background: var(--day-lines); }
.funnel path { stroke: var(--water); stroke-width: 3; stroke-linecap: round; opacity: 0.5; vector-effect: non-scaling-stroke; }
.funnel path:last-child { stroke: white; opacity: 1; }

/* This helps the sidebar to fit a window of 800 pixels. desk.css says why it starts at 62rem. */
@media (min-width: 60rem) and (max-height: 62rem) {
  .funnel { flex-basis: 3rem; }
}
