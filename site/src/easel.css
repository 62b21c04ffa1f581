.easel { cursor: crosshair; touch-action: none; user-select: none; }
.ruling { fill: none; stroke: #3b26141a; stroke-width: 0.3; }
.cursor { fill: none; stroke: #fff; stroke-width: 1; mix-blend-mode: difference; }
path { pointer-events: none; }
