.heading, .heading p { display: flex; flex-wrap: wrap; align-items: baseline; justify-content: space-between; gap: 0 1rem; font-size: 0.82rem; }
.heading h2 { margin: 0.3rem 0 0; font-size: 1.1rem; }

.decisions { display: grid; grid-template-columns: repeat(20, minmax(0, 1fr)); gap: 3px; overflow: visible; border: 0; box-shadow: none; }
.decisions :global([role="tab"]) { min-width: 0; height: auto; margin: 0; padding: 0; border: 0; box-shadow: none; white-space: normal; }
.decisions :global([aria-selected="true"]) .stamp { border-color: white; }

.stamp { display: grid; flex: 1; justify-items: center; padding: 0.3rem 0; border: 2px solid transparent; border-radius: 0.5rem; background: color-mix(in srgb, currentColor 13%, var(--panel)); line-height: 1.2; }
.stamp small { width: min-content; color: var(--foreground); font-size: 0.7rem; }

@media (max-width: 48rem) {
  .decisions { grid-template-columns: repeat(10, minmax(0, 1fr)); }
}
