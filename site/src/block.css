.block {
  display: block;
  width: 100%;
  height: auto;
  border-radius: 3px;
  background: #e2c49d url(./grain.svg) center / cover;
  box-shadow: 0 3px 0 #96704a, 0 5px 8px #0004;
}

.face { shape-rendering: crispEdges; filter: drop-shadow(1px 2px 0 #5b3a1c88); }
.cut { fill: none; stroke: #3b2614; stroke-width: 0.6; stroke-linecap: square; }
.spare { fill: none; stroke: #3b2614; stroke-width: 0.6; }
.marks { fill: #3b2614; }

.ink-names { display: flex; flex-wrap: wrap; gap: 0 0.75em; font-size: 0.8125rem; }
.ink-names > span { display: flex; align-items: center; gap: 0.4em; overflow-wrap: anywhere; }
.carved { padding: 0 0.4em; border: 0; border-radius: 3px; background: #e2c49d; color: #3b2614; font-size: 0.75rem; white-space: nowrap; }

.numeral { flex: none; width: 1.5rem; font: bold 1.3rem var(--font-heading); text-align: center; }
