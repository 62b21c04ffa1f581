.before { visibility: hidden; shape-rendering: crispEdges; }

@media (prefers-reduced-motion: no-preference) {
  .before { animation: rub 0.7s ease-in-out; }
}

@keyframes rub {
  from { visibility: visible; clip-path: polygon(0 0, 100% 0, 100% 100%, -30% 100%); }
  to { visibility: visible; clip-path: polygon(130% 0, 130% 0, 130% 100%, 100% 100%); }
}

.strip { display: grid; grid-template-columns: repeat(auto-fill, minmax(6.5rem, 1fr)); gap: 0.75rem; }
.strip button { display: grid; grid-template-columns: 100%; gap: 0.25rem; padding: 0; text-align: center; }
.strip [aria-pressed="true"] { background: none; font-weight: bold; }
.strip [aria-pressed="true"] :global(.washi) { outline: 2px solid var(--primary); outline-offset: 2px; }
