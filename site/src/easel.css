.easel { cursor: crosshair; touch-action: none; user-select: none; }
.ruling { fill: none; stroke: #3b26141a; stroke-width: 0.3; }
.cursor { fill: none; stroke: #fff; stroke-width: 1; mix-blend-mode: difference; }
.wood { fill: none; stroke: #221e20; }
.hatch { stroke: #8a7a6a; stroke-width: 0.5; }
.halo { stroke: #fff; stroke-width: 1.2; stroke-linecap: square; }
.dashes { stroke-width: 1.2; stroke-dasharray: 2 2; stroke-dashoffset: 1; }
path { pointer-events: none; }
