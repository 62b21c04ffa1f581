.offset input { width: 100%; }
.misprint { cursor: move; touch-action: none; user-select: none; }

.flaw-bare { --flaw: #e0187a; }
.flaw-altered { --flaw: #2379d8; }
.flaw-stray { --flaw: #b87800; }

path { pointer-events: none; }
.veil { fill: #faf4e4; opacity: 0.8; }
.flaw { fill: var(--flaw); }

.totals { display: flex; gap: 0.5rem; margin: 0; line-height: 1.2; }
.totals div { min-width: 6.25rem; padding-inline-start: 0.5rem; border-inline-start: 4px solid var(--flaw); }
.totals dt { font-size: 0.75rem; }
.totals dd { margin: 0; font-weight: bold; font-variant-numeric: tabular-nums; white-space: nowrap; }

@media (max-width: 24rem) {
  .totals { width: 100%; }
  .totals div { flex: 1; min-width: 0; }
  .totals dd { font-size: 0.8125rem; }
}
