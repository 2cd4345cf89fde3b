/* stroke.stet relies on this touch-action. */
.watches { position: relative; display: flex; height: 7rem; cursor: crosshair; touch-action: pan-y; user-select: none; }
.locked .watches { height: 5.5rem; cursor: default; touch-action: auto; }

.watch { display: flex; flex: 1; flex-direction: column-reverse; gap: 2px; min-width: 0; padding: 2px; border-radius: 4px; }
.watch > * { flex: 1; min-height: 0; border-radius: 2px; }
.watch span { display: grid; place-content: center; color: var(--faint); font-size: 0.72rem; }
.watch i { background: var(--raised); transition: background 0.12s; }
.watch i.open { background: color-mix(in srgb, var(--gate) 62%, var(--panel)); }

.current { box-shadow: inset 0 0 0 1px var(--gate); }
.current span { color: var(--gate); font-weight: 700; }
.current i.open { background: var(--gate); }

.committed { cursor: default; }
.committed i { background: #ffffff08; }
.committed i.open { background: #6d8096; }

/* The adviser's gates are striped too, so that color isn't the only sign that they aren't hers. */
.advised { --gate: var(--adviser); }
.advised b { color: var(--adviser); }
.advised .watch:not(.committed) { background: color-mix(in srgb, var(--adviser) 16%, transparent); }
.advised .watch:not(.committed) i.open { background: repeating-linear-gradient(135deg, var(--adviser) 0 4px, color-mix(in srgb, var(--adviser) 45%, var(--panel)) 4px 7px); }

.hint { position: absolute; top: 42%; left: 50%; padding: 0.35rem 0.9rem; border: 1px solid var(--gate); border-radius: 1rem; background: var(--panel); color: var(--gate); font-size: 0.85rem; white-space: nowrap; translate: -50% -50%; pointer-events: none; }

@media (max-width: 40rem) {
  .watches { height: 9.5rem; }
  .watch { padding: 1px; }
}

/* This helps the charts to fit a short window. charts.css says why it starts at 54rem. */
@media (min-width: 60rem) and (max-height: 54rem) {
  .watches { height: 5.75rem; }
}
