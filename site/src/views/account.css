.account { display: flex; flex-wrap: wrap; justify-content: center; gap: 0 0.6rem; padding-top: 0.6rem; border-top: 1px solid var(--rule); color: var(--faint); font-size: 0.85rem; }
b { color: var(--foreground); }
