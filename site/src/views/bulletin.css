.bulletin { flex: 1; order: 1; font-size: 0.88rem; }
p { color: var(--faint); }
