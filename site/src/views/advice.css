section.advice { display: grid; grid-template-columns: 1fr auto; align-items: center; order: 1; font-size: 0.88rem; }
label { margin: 0; font-weight: 600; }
p { grid-column: 1 / -1; }
button { grid-area: 1 / 2; }
.on-warning { color: var(--siren); }
