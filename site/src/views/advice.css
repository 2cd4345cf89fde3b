.advice { order: 1; font-size: 0.88rem; }
label { margin: 0; font-weight: 600; }
button { align-self: start; }
.on-warning { color: var(--siren); }
