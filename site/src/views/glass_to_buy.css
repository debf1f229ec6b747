.too-big { margin: 0 0 0.8rem; font-size: 0.85rem; }
.purchase { margin-bottom: 1.2rem; break-inside: avoid; }
.sheets { display: flex; flex-wrap: wrap; align-items: start; gap: 0.6rem; max-width: 160mm; }

/* All the sheets are drawn to one scale. */
figure { width: calc(50% - 0.3rem); margin: 0; font-size: 0.8rem; break-inside: avoid; }
figure.large { width: calc(100% - 0.6rem); }
figcaption { margin: 0.2rem 0 0; color: var(--muted-foreground); }
figcaption strong { display: block; }

.layout { display: block; width: 100%; overflow: visible; }
rect, path { stroke: black; stroke-width: 1; }
.blank rect { fill: white; fill-opacity: 0.5; }
.blank path { fill: white; stroke: #555; }

@media screen {
  .picked rect { stroke-width: 5; }
  .picked path { fill: var(--brass); }
}

/* On paper, colors that take one narrow sheet go two abreast. */
@media print {
  .purchases { display: grid; grid-template-columns: 70mm 70mm; column-gap: 12mm; }
  .purchase { margin-bottom: 3mm; }
  .purchase:has(.large, figure + figure) { grid-column: span 2; }
  figure { width: 69mm; }
  figure.large { width: 138mm; }
  .stock { fill-opacity: 0.5; }
}
