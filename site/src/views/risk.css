.risk { display: flex; align-items: center; gap: 0.8rem; font-size: 0.88rem; line-height: 1.25; }
.risk strong { min-width: 3.8em; color: var(--flood); font-size: 2rem; letter-spacing: -0.02em; white-space: nowrap; }
.clear strong { color: var(--water); }

.peaks { position: relative; display: flex; height: 2.9rem; }
.peaks::after { position: absolute; inset: 50% 0 auto; border-top: 1px dashed #fffa; content: ""; pointer-events: none; }
.peak { display: flex; flex: 1; align-items: end; min-width: 0; height: 100%; padding: 0 1.5px; cursor: help; }
.peak i { flex: 1; min-height: 2px; border-radius: 2px 2px 0 0; background: var(--water); transition: height 0.3s, background 0.3s; }
.floods i { background: var(--flood); }
.peak:hover i { filter: brightness(1.3); }

.figures.expected { gap: 0.5rem; }
.expected .done { font-size: 0.75rem; font-weight: 400; }

/* In the sidebar it fits beside its figure, so that the controls below don't move when it appears. */
@media (min-width: 60rem) {
  .figures.expected dt { font-size: 0.75rem; }
  .expected > div { white-space: nowrap; }
  .expected dd { display: inline-block; }
  .expected .done { margin-left: 0.4rem; }
}

/* This helps the sidebar to fit a window of 800 pixels. desk.css says why it starts at 62rem. */
@media (min-width: 60rem) and (max-height: 62rem) {
  .risk strong { line-height: 1.1; }
  .peaks { height: 2.1rem; }
}
