.easel { position: relative; box-shadow: 0 1.5rem 3rem rgb(0 0 0 / 55%); user-select: none; }
svg { display: block; width: 100%; }
.materials { position: absolute; height: 0; }

.sheet { position: absolute; inset: 0; touch-action: none; will-change: transform; cursor: crosshair; }
.sheet.bend { cursor: grab; }
.sheet:focus:not(:focus-visible) { outline: none; }

.outline { fill: none; stroke: #231a10; stroke-width: 7; }
.laying { fill: none; stroke: var(--brass); stroke-width: 4; }
.lifting { fill: none; stroke: #ff5d52; stroke-width: 6; }
.anchor, .target { fill: white; stroke: #231a10; stroke-width: 2; }

.fresh { animation: cool 1.6s ease-in forwards; filter: drop-shadow(0 0 5px white); }
@keyframes cool { to { opacity: 0; } }

.sheet > * { pointer-events: none; }
.length { font-size: 12px; font-weight: 700; text-anchor: middle; fill: white; stroke: #231a10; stroke-width: 3; paint-order: stroke; }

/* The keyboard has no pointer of its own to look at. */
.sight { display: none; fill: rgb(255 255 255 / 45%); stroke: #231a10; stroke-width: 1.5; }
.sheet:focus-visible .sight { display: inline; }
