@import "stet/look";

@palette { color: #4fb8f0 }

/* Each color means one thing, wherever it appears. */
:root.dark {
  --water: #5cc3f7;
  --flood: #ff7566;
  --summer: #f5c451;
  --gate: #5fe0bd;
  --siren: #cfa6ff;
  --adviser: #ffa3d1;

  --background: #08111c;
  --panel: #101d2d;
  --raised: #1a2b40;
  --rule: #ffffff14;
  --secondary: var(--raised);
  --muted: var(--raised);
  --accent: #243a55;
  --border: #26374b;
  --card: var(--panel);
  --popover: #14243a;
  --faint: #93a7bf;
  --day-lines: linear-gradient(to right, var(--rule) 1px, transparent 1px) 0 0 / 20% 100%;
  --font-size: 15px;
}

p, dl, dd, figure { margin: 0; }
body { font-variant-numeric: tabular-nums; }

.app { display: flex; flex-direction: column; gap: 0.75rem; max-width: 110rem; min-height: 100dvh; margin: auto; padding: 0.75rem 1rem; }

.masthead { display: flex; flex-wrap: wrap; align-items: center; gap: 0.25rem 1.25rem; }
.masthead h1 { margin: 0; display: flex; align-items: center; gap: 0.5rem; font-size: 1.1rem; }
.masthead h1 svg { color: var(--water); }
.masthead nav { display: flex; gap: 0.25rem; margin-left: auto; }
.storm-name { color: var(--faint); }
.mission { color: var(--gate); font-size: 0.9rem; }
.clock { font-size: 1.1rem; font-weight: 700; }

.desk { display: grid; flex: 1; grid-template-columns: 25rem minmax(0, 1fr); gap: 0.75rem; }
.sidebar { display: flex; flex-direction: column; gap: 0.75rem; }

@media (max-width: 60rem) {
  .app { padding-inline: 0.5rem; }
  .desk { display: flex; flex-direction: column; }
  .sidebar { display: contents; }
}

.panel { display: flex; flex-direction: column; gap: 0.6rem; min-width: 0; padding: 0.8rem 1rem; border: 1px solid var(--rule); border-radius: 0.75rem; background: var(--panel); }
.panel h2 { margin: 0; font-size: 0.95rem; }
.panel > header { display: flex; align-items: center; justify-content: space-between; gap: 0.75rem; }

.figures { display: flex; justify-content: space-between; gap: 1rem; }
.figures dt { color: var(--faint); font-size: 0.78rem; }
.figures dd { font-size: 1.15rem; font-weight: 700; }
.grade-sound { color: var(--gate); }
.flood, .grade-held { color: var(--flood); }
.summer, .grade-released { color: var(--summer); }
.false-alarm, .grade-silent, .grade-alarmist { color: var(--siren); }

figcaption { display: flex; flex-wrap: wrap; justify-content: space-between; gap: 0 1rem; margin-bottom: 0.2rem; font-size: 0.82rem; }
figcaption b { color: var(--foreground); }
figcaption > span, .faint { color: var(--faint); }

@media (prefers-reduced-motion: reduce) {
  .app * { animation: none !important; transition: none !important; }
}
