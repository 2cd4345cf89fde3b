.help { width: 38rem; }
h2 { outline: none; }
ol { display: grid; gap: 0.4rem; margin: 0; padding-left: 1.2rem; }
