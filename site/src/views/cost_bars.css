dl { display: grid; grid-template-columns: auto 1fr auto; gap: 0.2rem 0.7rem; margin-top: 0.4rem; }
dl > div { display: contents; }
dt, dd { margin: 0; color: var(--faint); font-size: 0.85rem; font-weight: 400; }
.yours > * { color: var(--foreground); font-weight: 700; }

.track { display: flex; align-self: center; height: 0.7rem; overflow: hidden; border-radius: 2px; background: #ffffff08; }
.track i { background: currentColor; transition: width 0.3s; }
.total { text-align: right; }
