.studies { display: grid; gap: 0.9rem; width: 44rem; max-width: calc(100vw - 2rem); }
.studies > *, h2 { margin: 0; }
.current { display: grid; grid-template-columns: minmax(0, 1fr) auto; align-items: end; gap: 0.5rem; }
.gallery { display: grid; grid-template-columns: repeat(auto-fill, minmax(8rem, 1fr)); gap: 0.9rem; }
.gallery button { display: grid; grid-template-columns: 100%; align-content: start; gap: 0.5rem; padding: 0; text-align: center; white-space: normal; overflow-wrap: anywhere; }
