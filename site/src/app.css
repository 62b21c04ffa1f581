.workshop {
  display: grid;
  grid-template-columns: minmax(0, 1fr) 18rem;
  align-items: start;
  gap: 1rem;
  max-width: 104rem;
  margin: 0 auto;
  padding: 0.75rem 1rem 1rem;
}

header {
  grid-column: 1 / -1;
  display: flex;
  flex-wrap: wrap;
  align-items: center;
  justify-content: space-between;
  gap: 0.5rem 1.5rem;
}

h1 { display: flex; align-items: center; gap: 0.6rem; margin: 0; font-size: 1.35rem; }
h1 img { width: 2rem; height: 2rem; }

.stage { display: grid; grid-template-columns: 16rem minmax(0, 1fr); align-items: start; gap: 1rem; }

@media (max-width: 72rem) {
  .workshop { grid-template-columns: minmax(0, 1fr); }
}

@media (max-width: 50rem) {
  .stage { grid-template-columns: minmax(0, 1fr); }
  .stage > :global(.panel) { order: 1; }
}
