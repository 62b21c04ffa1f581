<style>
  /* The paper is left to the printer. Inside these margins, A4 and US Letter both hold 257 × 188 mm.
     The empty boxes keep the browser's own date and address out of the margins. */
  @page {
    size: landscape;
    margin: 11mm;
    @top-center { content: ""; }
    @bottom-center { content: ""; }
  }

  body { margin: 0; font: 3.5mm/5mm sans-serif; }
  section { width: 232mm; margin: 0 auto; break-inside: avoid; }
  section + section { break-before: page; }
  section > svg { display: block; margin: 3mm 0; overflow: visible; }
  header, footer { display: flex; gap: 6mm; height: 5mm; white-space: nowrap; }
  footer { justify-content: space-between; font-size: 3mm; }
  .title { flex: 1; overflow: hidden; text-overflow: ellipsis; }
  .ruler { flex: none; width: 100mm; border-bottom: 0.3mm solid; text-align: center; }

  @media screen {
    html { background: #ddd; }
    section { margin: 6mm auto; padding: 11mm; background: white; }
  }
</style>
