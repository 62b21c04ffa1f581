.easel { cursor: crosshair; touch-action: none; user-select: none; }
.ruling { fill: none; stroke: #3b26141a; stroke-width: 0.3; }
.cursor { fill: none; stroke: #fff; stroke-width: 1; mix-blend-mode: difference; }
.wood { fill: none; stroke: #221e20; }
.hatch { stroke: #8a7a6a; stroke-width: 0.5; }
.halo { stroke: #fff; stroke-width: 1.2; stroke-linecap: square; }
.dashes { stroke-width: 1.2; stroke-dasharray: 2 2; stroke-dashoffset: 1; }
path { pointer-events: none; }

/* The readout always takes the hint's room, since a browser scrolls the page when a height on it
   changes. A longer reading lies over what's below, for as long as the sheet is in use. */
#readout { position: relative; }
#readout::before { content: attr(data-hint); visibility: hidden; }
:global(.washi):not(:hover, :focus-within) + #readout:not(.in-stroke) { overflow: clip; }

#readout span {
  position: absolute;
  inset: 0 0 auto;
  z-index: 1;
  background: linear-gradient(transparent, var(--bench) 1.5em);
  pointer-events: none;
}
