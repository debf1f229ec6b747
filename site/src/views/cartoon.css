.whole-cartoon { display: block; width: 100%; background: white; }
text { text-rendering: geometricPrecision; }

/* The halo is for finding a small piece. */
.picked { fill: var(--brass); stroke: var(--brass); stroke-width: 14; stroke-opacity: 0.45; }
