section :global(:is(div, table, tr, th, td)) { background: var(--panel); }
h2 { font-size: 1.05rem; }
section :global(.wraps) { white-space: normal; }
