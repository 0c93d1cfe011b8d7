<svg xmlns="http://www.w3.org/2000/svg" viewBox="0 0 420 120" width="420" height="120">
  <defs>
    <path id="spruce" d="M0-100l9 24h-5l12 24h-7l14 26h-9l15 26h-58l15-26h-9l14-26h-7l12-24h-5z"/>
  </defs>
  <g opacity="0.16">
    <use href="#spruce" transform="translate(32 120) scale(1.05)"/>
    <use href="#spruce" transform="translate(76 120) scale(0.65)"/>
    <use href="#spruce" transform="translate(124 120) scale(0.9)"/>
    <use href="#spruce" transform="translate(168 120) scale(1.18)"/>
    <use href="#spruce" transform="translate(222 120) scale(0.55)"/>
    <use href="#spruce" transform="translate(262 120) scale(0.82)"/>
    <use href="#spruce" transform="translate(318 120) scale(1.1)"/>
    <use href="#spruce" transform="translate(358 120) scale(0.7)"/>
    <use href="#spruce" transform="translate(398 120) scale(0.5)"/>
  </g>
</svg>
