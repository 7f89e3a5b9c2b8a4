<defs>
<linearGradient id="warp-sheen" x1="0" y1="0" x2="1" y2="0">
  <stop offset="0" stop-color="#2a2018" stop-opacity="0.14"/>
  <stop offset="0.18" stop-color="#2a2018" stop-opacity="0"/>
  <stop offset="0.18" stop-color="#fff" stop-opacity="0"/>
  <stop offset="0.42" stop-color="#fff" stop-opacity="0.38"/>
  <stop offset="0.72" stop-color="#fff" stop-opacity="0"/>
  <stop offset="0.72" stop-color="#2a2018" stop-opacity="0"/>
  <stop offset="1" stop-color="#2a2018" stop-opacity="0.2"/>
</linearGradient>
<linearGradient id="weft-sheen" x1="0" y1="0" x2="0" y2="1">
  <stop offset="0" stop-color="#2a2018" stop-opacity="0.14"/>
  <stop offset="0.18" stop-color="#2a2018" stop-opacity="0"/>
  <stop offset="0.18" stop-color="#fff" stop-opacity="0"/>
  <stop offset="0.42" stop-color="#fff" stop-opacity="0.38"/>
  <stop offset="0.72" stop-color="#fff" stop-opacity="0"/>
  <stop offset="0.72" stop-color="#2a2018" stop-opacity="0"/>
  <stop offset="1" stop-color="#2a2018" stop-opacity="0.2"/>
</linearGradient>
<linearGradient id="warp-rising" x1="0" y1="0" x2="0" y2="1">
  <stop offset="0" stop-color="#2a2018" stop-opacity="0.5"/>
  <stop offset="0.4" stop-color="#2a2018" stop-opacity="0.16"/>
  <stop offset="1" stop-color="#2a2018" stop-opacity="0"/>
</linearGradient>
<linearGradient id="warp-diving" x1="0" y1="1" x2="0" y2="0">
  <stop offset="0" stop-color="#2a2018" stop-opacity="0.5"/>
  <stop offset="0.4" stop-color="#2a2018" stop-opacity="0.16"/>
  <stop offset="1" stop-color="#2a2018" stop-opacity="0"/>
</linearGradient>
<linearGradient id="weft-rising" x1="0" y1="0" x2="1" y2="0">
  <stop offset="0" stop-color="#2a2018" stop-opacity="0.5"/>
  <stop offset="0.4" stop-color="#2a2018" stop-opacity="0.16"/>
  <stop offset="1" stop-color="#2a2018" stop-opacity="0"/>
</linearGradient>
<linearGradient id="weft-diving" x1="1" y1="0" x2="0" y2="0">
  <stop offset="0" stop-color="#2a2018" stop-opacity="0.5"/>
  <stop offset="0.4" stop-color="#2a2018" stop-opacity="0.16"/>
  <stop offset="1" stop-color="#2a2018" stop-opacity="0"/>
</linearGradient>
</defs>
