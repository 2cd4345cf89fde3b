.replay { padding: 0; }
.replay header { flex-wrap: wrap; row-gap: 0; }
.then { flex: 1; }
.whose { margin: 0.15rem 0 0; font-size: 0.88rem; font-weight: 600; }

/* The risk has room for either wording, so that the switch below doesn't jump under a finger. */
@media (max-width: 40rem) {
  .then :global(.risk) { min-height: 3lh; }
  .whose { padding-block: 0.5rem; }
}

/* Here a reading that says what really happened often takes two lines, so each has room for them. */
@media (max-width: 24rem) {
  .replay :global(.readout) { min-height: 2lh; }
  .replay :global(.chart) { min-height: 10.25rem; }
  .replay :global(.chart-side) { min-height: 7.25rem; }
}
