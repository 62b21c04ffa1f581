.brush-room { stroke-linecap: round; opacity: 0.28; }
.sheet-edge { fill: none; stroke: #3b261499; stroke-width: 0.5; stroke-dasharray: 4 3; }
.proof { display: grid; gap: 0.6rem; max-width: 20rem; margin: 0; }
