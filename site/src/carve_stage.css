.brush-room { stroke-linecap: round; opacity: 0.28; }
.sheet-edge { fill: none; stroke: #3b261499; stroke-width: 0.5; stroke-dasharray: 4 3; }
.proof { display: grid; gap: 0.6rem; max-width: 20rem; margin: 0; }
.record { display: grid; gap: 0.25rem; padding-top: 0.7rem; border-top: 1px solid var(--rule); }
.record h2 { margin: 0; font-size: 1.05rem; }
.spare-note { margin: 0; }
