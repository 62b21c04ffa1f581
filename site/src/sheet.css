.washi {
  position: relative;
  isolation: isolate;
  box-shadow: 0 1px 2px #0003, 0 10px 24px -10px #0006;
}

/* The paper's fibers show through every ink. */
.washi::after {
  content: "";
  position: absolute;
  inset: 0;
  background: url(./fibers.svg);
  pointer-events: none;
}

svg { display: block; width: 100%; height: auto; }
path { pointer-events: none; }
.patch { shape-rendering: crispEdges; }

.swatch {
  display: inline-block;
  flex: none;
  width: var(--swatch-size, 0.8em);
  height: var(--swatch-size, 0.8em);
  border-radius: 50%;
  box-shadow: 0 0 0 1px #8888;
}
