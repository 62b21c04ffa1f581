<style>
  body { max-width: 52rem; margin: 2rem auto; padding: 0 1rem; font-family: Georgia, serif; }
  section { display: grid; grid-template-columns: 1fr 1fr; gap: 0 1rem; break-inside: avoid; }
  h2 { grid-column: 1 / -1; margin: 1.5rem 0 0.5rem; font-size: 1.1rem; }
  figure { min-width: 0; margin: 0; font-size: 0.85rem; }
  svg { display: block; width: 100%; height: auto; margin-bottom: 0.3rem; border: 1px solid #bbb; }
</style>
