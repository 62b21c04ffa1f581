<svg xmlns="http://www.w3.org/2000/svg" viewBox="0 0 448 320">
  <filter id="grain" x="0" y="0" width="1" height="1">
    <feTurbulence type="fractalNoise" baseFrequency="0.004 0.22" numOctaves="3" seed="4"/>
    <feColorMatrix values="0 0 0 0 0.25  0 0 0 0 0.08  0 0 0 0 0.02  0.6 0 0 0 -0.25"/>
  </filter>
  <rect width="448" height="320" filter="url(#grain)"/>
</svg>
