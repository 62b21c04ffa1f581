<svg xmlns="http://www.w3.org/2000/svg" width="240" height="240">
  <filter id="fibers" x="0" y="0" width="1" height="1">
    <feTurbulence type="fractalNoise" baseFrequency="0.25 0.8" numOctaves="3" stitchTiles="stitch"/>
    <feColorMatrix values="0 0 0 0 0.9  0 0 0 0 0.85  0 0 0 0 0.72  0.6 0 0 0 -0.26"/>
  </filter>
  <rect width="240" height="240" filter="url(#fibers)"/>
</svg>
