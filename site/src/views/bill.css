.bill { display: grid; gap: 0.15rem; margin: 0; font-variant-numeric: tabular-nums lining-nums; }
.bill div { display: flex; justify-content: space-between; align-items: baseline; }
dt { color: var(--muted-foreground); }
dd { margin: 0; }
.used dd { font: 2rem / 1.1 var(--font-heading); color: var(--brass); }
