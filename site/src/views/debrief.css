.debrief { display: flex; flex: 1; flex-direction: column; gap: 0.75rem; }
.waiting { margin: auto; }
.summary { flex: none; }

.halves { display: grid; flex: 1; grid-template-columns: repeat(auto-fit, minmax(17rem, 1fr)); gap: 1rem 2.5rem; }
.verdict { display: flex; flex-direction: column; gap: 0.35rem; font-size: 0.9rem; }
.panel .verdict h2 { outline: none; font-size: 1.6rem; }
