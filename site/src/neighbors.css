section { gap: 0.5rem; padding-block: 0.75rem; }
h2 { font-size: 1.05rem; overflow-wrap: anywhere; }
dl { display: grid; grid-template-columns: auto minmax(0, 1fr); align-items: baseline; gap: 0.4rem 0.75rem; margin: 0; font-size: 0.8125rem; }
dd { display: flex; flex-wrap: wrap; gap: 0.25rem; margin: 0; }

.neighbor {
  padding: 0.1rem 0.5rem;
  border: 1px solid var(--rule);
  border-radius: 1rem;
  overflow-wrap: anywhere;
  cursor: help;
}

.neighbor :global(.swatch) { margin-inline-end: 0.35em; }
.neighbor small { white-space: nowrap; }
.neighbor:hover { background: var(--bench); }

path { pointer-events: none; }
.clearance { fill: #1d1030; opacity: 0.4; }
.reach { stroke: #1d1030; stroke-linecap: round; }
.edge { stroke: #fff; stroke-linecap: square; }
.veil { fill: #faf4e4; opacity: 0.88; }
.lit { mix-blend-mode: multiply; shape-rendering: crispEdges; }
.gap, .ends { fill: none; stroke: #221e20; stroke-width: 1.5; }
.gap { stroke-dasharray: 3 2; }
