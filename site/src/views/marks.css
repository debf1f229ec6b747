.mark, .tag { pointer-events: none; transition: opacity 0.2s; }
.faded { opacity: 0.1; }

.culprit { fill: var(--rule); fill-opacity: 0.35; stroke: var(--rule); stroke-width: 2; }
.ruler, .depth { fill: none; stroke: #c42b1c; stroke-width: 1; opacity: 0.75; }
.depth { stroke-dasharray: 2 4; stroke-width: 1.4; }
.culprit ~ .ruler, .culprit ~ .depth { stroke: white; stroke-width: 2.5; opacity: 1; filter: drop-shadow(0 0 1px black); }
.shadow { fill: none; stroke: #2a0f0b; stroke-width: 3.2; opacity: 0.7; }
.chalk { fill: none; stroke: var(--rule); stroke-width: 1.8; }
.rule-seam .chalk { stroke-width: 3; stroke-dasharray: 9 7; }

/* Ticks are edged with lead, so that they show on a seam's chalk and on a picked pane's outline. */
.edging, .ticks { fill: none; stroke-linecap: butt; }
.edging { stroke: var(--lead); stroke-width: 4.6; }
.ticks { stroke: var(--rule); stroke-width: 1.5; }

@media (max-width: 30rem) {
  .tag > * { scale: 1.25; }
}

circle, .tag rect { fill: var(--rule); stroke: #2a0f0b; stroke-width: 1; }
.needed { fill: none; stroke: white; filter: drop-shadow(0 0 1px black); }
.rule-room .shadow { stroke-width: 2.4; }
.rule-room .chalk { stroke-width: 1.3; }
.tag text { font-size: 10.5px; font-weight: 700; text-anchor: middle; fill: #1d0c09; }
