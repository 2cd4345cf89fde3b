.ruling header { flex-wrap: wrap; row-gap: 0; }
.ruling p { min-height: 3lh; font-size: 0.88rem; }
.grade { font-size: 0.82rem; }

/* Both sets of bars share three columns, so that they line up whatever their labels. */
.comparisons { display: grid; grid-template-columns: auto 1fr auto; gap: 0.6rem 0.7rem; }
.either-way, .comparisons :global(:is(figure, dl)) { display: grid; grid-column: 1 / -1; grid-template-columns: subgrid; }
.comparisons :global(figcaption) { grid-column: 1 / -1; margin-bottom: 0; contain: inline-size; }

/* The key to the colors is just above. */
.either-way :global(figcaption > span) { display: none; }
