.warning-row { position: relative; display: flex; height: 1.5rem; margin-top: 2px; font-size: 0.72rem; user-select: none; }
/* stroke.stet relies on this touch-action. */
.open { touch-action: pan-y; }

.name { position: absolute; right: calc(100% + 0.3rem); align-self: center; color: var(--siren); }

.cell { display: grid; flex: 1; place-content: center; min-width: 0; height: 100%; min-height: 0; padding: 0; border: 2px solid transparent; border-radius: 4px; background: color-mix(in srgb, var(--siren) 12%, var(--panel)) padding-box; opacity: 1; }
.cell:disabled { background-color: #ffffff08; cursor: default; }
.cell:enabled:hover { background-color: color-mix(in srgb, var(--siren) 35%, var(--panel)); }
.warning-row .cell[aria-pressed="true"] { background-color: var(--siren); color: var(--background); }

/* A drag removes the icon, and the cell wouldn't hear the rest of a touch that began on it. */
.cell :global(svg) { pointer-events: none; }

/* It keeps to whichever end is further from the warning. */
.note { position: absolute; right: 0.4rem; align-self: center; color: var(--siren); text-shadow: 0 0 4px var(--panel); pointer-events: none; }
.note.early { right: auto; left: 0.4rem; }

@media (max-width: 40rem) {
  .warning-row { height: 2.25rem; font-size: 0.66rem; }
  .cell { border-inline-width: 1px; }
}
