.gates, .actions { display: flex; gap: 0.3rem; }
.gates button, .actions button { flex: 1; min-width: 0; padding-inline: 0; }
.gates [aria-pressed="true"] { border-color: var(--gate); background: var(--gate); color: var(--background); font-weight: 700; }
.gates .warn { flex: 0 0 5.5rem; gap: 0.3rem; margin-left: 0.2rem; color: var(--siren); }
.gates .warn[aria-pressed="true"] { border-color: var(--siren); background: var(--siren); color: var(--background); opacity: 1; }

.repeated-risk { display: none; white-space: nowrap; }

/* On a narrow screen the controls stay in reach while the charts scroll behind them. They can cover
   the risk, so they repeat it, and whatever Tab reaches leaves room for them below it. */
@media (max-width: 60rem) {
  .controls { position: sticky; z-index: 2; bottom: 0; order: 2; box-shadow: 0 -0.5rem 1.5rem #000a; }
  .controls h2 { margin-right: auto; }
  .repeated-risk { display: block; }
  .desk :global(:focus:not(.controls *)) { scroll-margin-bottom: var(--controls-room, 10.25rem); }
}

/* Here their heading can take two lines. */
@media (max-width: 25rem) {
  .desk { --controls-room: 12rem; }
}

/* On a short screen the charts fit the window, even where the sidebar has to scroll. */
@media (width > 60rem) and (max-height: 58rem) {
  .forecasts { position: sticky; top: 0.5rem; align-self: start; min-height: calc(100dvh - 4rem); }
}

/* The sidebar is packed closer, so that it fits 800 pixels with the adviser's answer showing. */
@media (min-width: 60rem) and (max-height: 62rem) {
  .desk .sidebar { gap: 0.4rem; }
  .sidebar :global(.panel) { gap: 0.25rem; padding-block: 0.45rem; }
  .sidebar :global(.panel p) { font-size: 0.82rem; line-height: 1.3; }
}
