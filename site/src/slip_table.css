section :global(:is(div, table, tr, th, td)) { background: var(--panel); }
h2 { font-size: 1.05rem; }
section :global(.wraps) { white-space: normal; overflow-wrap: anywhere; }

/* The table has the least room just after the stage's panel moves beside it. */
@media (50rem < width < 56rem) {
  section :global(.data-table table tr > :is(th, td):nth-child(n)) { padding-inline: 0.4rem; }
}
