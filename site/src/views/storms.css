.picker { width: 34rem; }
.storms { display: grid; grid-template-columns: repeat(auto-fill, minmax(8.5rem, 1fr)); gap: 0.5rem; }
.storm { display: grid; place-content: start; gap: 0.1rem; padding: 0.7rem 0.8rem; border-radius: 0.5rem; background: var(--raised); text-align: left; }
.storm:hover { background: var(--accent); }
.storm small { color: var(--faint); }
