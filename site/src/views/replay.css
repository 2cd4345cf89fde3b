.heading, .heading p { display: flex; flex-wrap: wrap; align-items: baseline; justify-content: space-between; gap: 0 1rem; font-size: 0.82rem; }
.heading h2 { margin: 0.3rem 0 0; font-size: 1.1rem; }

.decisions { display: grid; grid-template-columns: repeat(20, minmax(0, 1fr)); gap: 3px; overflow: visible; border: 0; box-shadow: none; }
.decisions :global([role="tab"]) { min-width: 0; height: auto; margin: 0; padding: 0; border: 0; box-shadow: none; white-space: normal; }
.decisions :global([aria-selected="true"]) .stamp { border-color: white; }

.stamp { display: grid; flex: 1; justify-items: center; padding: 0.3rem 0; border: 2px solid transparent; border-radius: 0.5rem; background: color-mix(in srgb, currentColor 13%, var(--panel)); line-height: 1.2; }
.stamp small { width: min-content; color: var(--foreground); font-size: 0.7rem; }

.replay { padding: 0; }
.replay header { flex-wrap: wrap; row-gap: 0; }
.ruling p { min-height: 3lh; font-size: 0.88rem; }
.grade { font-size: 0.82rem; }

/* Both sets of bars share three columns, so that they line up whatever their labels. */
.comparisons { display: grid; grid-template-columns: auto 1fr auto; gap: 0.6rem 0.7rem; }
.either-way, .comparisons :global(:is(figure, dl)) { display: grid; grid-column: 1 / -1; grid-template-columns: subgrid; }
.comparisons :global(figcaption) { grid-column: 1 / -1; margin-bottom: 0; contain: inline-size; }

/* The key to the colors is just above. */
.either-way :global(figcaption > span) { display: none; }
.then { flex: 1; }
.whose { margin: 0.15rem 0 0; font-size: 0.88rem; font-weight: 600; }

@media (max-width: 48rem) {
  .decisions { grid-template-columns: repeat(10, minmax(0, 1fr)); }
}

/* The risk has room for either wording, so that the switch below doesn't jump under a finger. */
@media (max-width: 40rem) {
  .then :global(.risk) { min-height: 3lh; }
  .whose { padding-block: 0.5rem; }
}

/* Here a reading that says what really happened often takes two lines, so each has room for them. */
@media (max-width: 24rem) {
  .replay :global(.readout) { min-height: 2lh; }
  .replay :global(.chart) { min-height: 10.25rem; }
  .replay :global(.chart-side) { min-height: 7.25rem; }
}
