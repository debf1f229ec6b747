.cartoon path { stroke: #6b5d52; stroke-width: 0.9; }
.wash { opacity: 0.3; }

.paint path { fill: none; stroke: #2a1710; stroke-width: 2; opacity: 0.75; }
.paint circle { fill: #150d0a; stroke: #fff6e0; stroke-width: 1.2; }
.paint .glint { fill: white; stroke: none; }

.leadwork path { fill: none; transition: stroke 1.2s; }
.lead { stroke: var(--lead); }
.solder { stroke: var(--lead); stroke-width: 8; }
.sheen { stroke: var(--lead-sheen); stroke-width: 1.2; translate: -0.5px -0.6px; }

.glass { filter: var(--daylight); transition: filter 1.4s; }

.frame { filter: var(--lamplight); transition: filter 1.4s; }
.frame path { stroke: #24170c; stroke-width: 0.8; }
.frame rect { fill: none; }
.molding { stroke: #24170c; stroke-width: 1.5; opacity: 0.55; }

.crack path {
  fill: none;
  stroke: white;
  stroke-width: 1.8;
  stroke-linecap: butt;
  stroke-linejoin: miter;
  stroke-dasharray: 1;
  animation: crack 0.18s var(--delay) backwards;
}

.crack .gap { stroke: #150d0a; stroke-width: 3.6; }

@keyframes crack { from { stroke-dashoffset: 1; } }
