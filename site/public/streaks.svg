<svg xmlns="http://www.w3.org/2000/svg" width="320" height="320">
  <!-- The pale streaks and dark mottling of hand-rolled glass, as a tile. -->
  <filter id="streaks" x="0" y="0" width="1" height="1">
    <feTurbulence type="fractalNoise" baseFrequency="0.00625 0.05" numOctaves="3" seed="4" stitchTiles="stitch"/>
    <feColorMatrix values="0 0 0 0 1  0 0 0 0 1  0 0 0 0 0.9  0.75 0 0 0 -0.34"/>
  </filter>
  <filter id="mottling" x="0" y="0" width="1" height="1">
    <feTurbulence type="fractalNoise" baseFrequency="0.025 0.075" numOctaves="4" seed="9" stitchTiles="stitch"/>
    <feColorMatrix values="0 0 0 0 0.02  0 0 0 0 0  0 0 0 0 0.04  0.26 0 0 0 -0.125"/>
  </filter>
  <rect width="320" height="320" filter="url(#streaks)"/>
  <rect width="320" height="320" filter="url(#mottling)"/>
</svg>
