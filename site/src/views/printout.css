/* A4 is the narrower paper and US Letter the shorter, so these margins leave 186 by 255 mm of both. */
@page papers { size: portrait; margin: 12mm; }

.page { display: none; width: 180mm; margin: 0 auto; font: 9pt / 1.3 var(--font-sans); color: black; break-after: page; break-inside: avoid; }
.heading { display: flex; justify-content: space-between; height: 7mm; font-size: 11pt; }
.foot { display: flex; align-items: start; gap: 8mm; padding: 4mm 0 0 2mm; }
svg { display: block; flex: none; max-width: none; }

.tile { overflow: hidden; }
.lining-up { fill: none; stroke: #1c66b0; stroke-width: 0.25; }
.lining-up rect { stroke-dasharray: 2 2; }

.ruler { overflow: visible; }
.ruler path { stroke: black; stroke-width: 0.25; stroke-linecap: butt; }
.ruler text { font-size: 3px; text-anchor: middle; }

@media print {
  .page { display: block; }
}
