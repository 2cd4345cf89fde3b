.valley { width: 100%; max-height: 22rem; border: 1px solid var(--rule); border-radius: 0.75rem; background: var(--panel); }
stop, rect, path, circle, g { transition: all 0.7s ease-out; }

.at-0 { --zenith: #0b1530; --horizon: #24395c; --sun: #dfe8f5; }
.at-6 { --zenith: #25375f; --horizon: #b07f72; --sun: #ffcf9e; }
.at-12 { --zenith: #2b5580; --horizon: #7a9fbd; --sun: #fff0bf; }
.at-18 { --zenith: #232a55; --horizon: #8f5f75; --sun: #ffb38a; }
.zenith { stop-color: var(--zenith); }
.horizon { stop-color: var(--horizon); }
.sun { fill: var(--sun); }
.at-6 .sun, .at-18 .sun { translate: 8px 36px; }
.clouds { opacity: 0.92; }

.far-hills { fill: #1f3550; }
.near-hills { fill: #173a41; }
.bank { fill: #1a2b33; }
.ground { fill: #0c1722; }
.concrete { fill: #93a3b5; }
.wall { fill: #c3bcae; }
.roof { fill: #8d5548; }
.window { fill: #3b4654; }
.at-0 .wall { fill: #77808e; }
.at-0 .window, .at-18 .window { fill: #ffe08a; }

.lake, .river { fill: #2d87c2; stroke: #9adcff; stroke-width: 0.8; opacity: 0.9; }
.river.flooding { fill: #b2594c; stroke: var(--flood); }

.stream, .jet, .rain { fill: none; stroke-linecap: round; stroke-linejoin: round; }
.stream { stroke: #3f9bd4; }
.spill { stroke: #bfe8ff; }
.jet { stroke: #c9f2ff; stroke-width: 2.4; stroke-dasharray: 9 3; opacity: 0; }
.jet.open { opacity: 0.85; animation: run 0.9s linear infinite; }
.rain { stroke: #b9d6f0; stroke-width: 0.6; stroke-dasharray: 6 18; opacity: 0.55; animation: run 0.35s linear infinite; }

@keyframes run { to { stroke-dashoffset: -24; } }

text { fill: #dce8f5; font-size: 11.5px; font-weight: 600; }
.alarm { fill: var(--flood); }
.name { fill: var(--faint); font-size: 9.5px; font-weight: 400; }

.siren circle, .siren text { fill: var(--siren); font-size: 10px; }
.siren path { fill: none; stroke: var(--siren); stroke-width: 1.5; stroke-linecap: round; }
