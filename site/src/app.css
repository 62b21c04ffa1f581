.workshop {
  display: grid;
  grid-template-columns: minmax(0, 1fr) 18rem;
  align-items: start;
  gap: 1rem;
  max-width: 104rem;
  margin: 0 auto;
  padding: 0.75rem 1rem 1rem;
}

header {
  grid-column: 1 / -1;
  display: flex;
  flex-wrap: wrap;
  align-items: center;
  justify-content: space-between;
  gap: 0.5rem 1.5rem;
}

.masthead { display: grid; grid-template-columns: auto 1fr; align-items: center; column-gap: 0.6rem; }
.masthead img { grid-row: span 2; width: 2.4rem; height: 2.4rem; }
h1 { margin: 0; font-size: 1.35rem; line-height: 1.1; }

header :global([role="tablist"]) { gap: 1.75rem; border: 0; box-shadow: none; }
header :global([role="tab"]) { font: bold 1.2rem var(--font-heading); }

.stage { display: grid; grid-template-columns: 16rem minmax(0, 1fr); align-items: start; gap: 1rem; }

@media (max-width: 72rem) {
  .workshop { grid-template-columns: minmax(0, 1fr); }
}

@media (max-width: 50rem) {
  .stage { grid-template-columns: minmax(0, 1fr); }
  header { column-gap: 0.5rem; }
  header .row { --gap: 0; }
  header :global([role="tablist"]) { gap: 0.7rem; }
  header :global([role="tab"]) { font-size: 0.95rem; }

  /* A stage's controls come straight after its picture, and its reports after those. */
  .stage > :global(.work) { display: contents; }
  .stage > :global(.panel) { order: 1; }
  .stage > :global(.work > .panel) { order: 2; }
}
