.gates, .actions { display: flex; gap: 0.3rem; }
.gates button, .actions button { flex: 1; min-width: 0; padding-inline: 0; }
.gates [aria-pressed="true"] { border-color: var(--gate); background: var(--gate); color: var(--background); font-weight: 700; }
.gates .warn { flex: 0 0 5.5rem; gap: 0.3rem; margin-left: 0.2rem; color: var(--siren); }
.gates .warn[aria-pressed="true"] { border-color: var(--siren); background: var(--siren); color: var(--background); opacity: 1; }

.repeated-risk { display: none; white-space: nowrap; }

/* On a narrow screen the controls stay in reach while the charts scroll behind them. They can cover
   the risk, so they repeat it, and whatever Tab reaches leaves room for them below it. They're
   tallest on a touch screen, at 158 pixels, and 10.25rem is that with a little to spare. */
@media (max-width: 60rem) {
  .controls { position: sticky; z-index: 2; bottom: 0; order: 2; box-shadow: 0 -0.5rem 1.5rem #000a; }
  .controls h2 { margin-right: auto; }
  .repeated-risk { display: block; }
  .desk :global(:focus:not(.controls *)) { scroll-margin-bottom: var(--controls-room, 10.25rem); }
}

/* Here their heading can take two lines, which makes them 173 pixels high, and 12rem clears that. */
@media (max-width: 25rem) {
  .desk { --controls-room: 12rem; }
}

/* On a short screen the charts fit the window, even where the sidebar has to scroll. Even packed,
   the sidebar can need a window of 840 pixels, so this starts well before that, at 58rem (928). */
@media (width > 60rem) and (max-height: 58rem) {
  .forecasts { position: sticky; top: 0.5rem; align-self: start; min-height: calc(100dvh - 4rem); }
}

/* With the adviser's answer showing, the sidebar needs a window of about 960 pixels. So from 62rem
   (992) down it's packed closer, to fit 800. risk.css and bulletin.css do their part of that. */
@media (min-width: 60rem) and (max-height: 62rem) {
  .desk .sidebar { gap: 0.4rem; }
  .sidebar :global(.panel) { gap: 0.25rem; padding-block: 0.45rem; }
  .sidebar :global(.panel p) { font-size: 0.82rem; line-height: 1.3; }
}
