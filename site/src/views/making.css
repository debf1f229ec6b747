.papers { color: var(--foreground); }
header { display: flex; align-items: center; gap: 0.5rem; }
h2 { flex: 1; margin: 0; font-size: 1.5rem; font-weight: 400; outline: none; }
h3 { margin: 0 0 0.5rem; font: 1.2rem var(--font-heading); }

.summary { display: flex; flex-wrap: wrap; align-items: center; justify-content: space-between; gap: 0.8rem; margin-bottom: 1rem; }
.totals { display: flex; flex-wrap: wrap; gap: 0.4rem 1.8rem; margin: 0; }
dt { font-size: 0.8rem; color: var(--muted-foreground); }
dd { margin: 0; font-weight: 600; }
p { margin: 0 0 0.8rem; font-size: 0.85rem; }

.whereabouts {
  display: none;
  position: sticky;
  bottom: 0;
  z-index: 5;
  grid-template: minmax(0, 1fr) / repeat(2, minmax(0, 1fr));
  gap: 0.6rem;
  height: var(--card-height);
  padding: 0.5rem;
  border: 1px solid var(--border);
  border-radius: var(--radius);
  background: white;
  box-shadow: 0 0 1rem rgb(0 0 0 / 30%);
}

.whereabouts :global(svg) { height: 100%; }

/* In their usual corner, these would cover a number. */
.overview :global(.zoomable-buttons) { position: static; justify-content: end; margin-top: 0.3rem; }

@media screen {
  .papers {
    --card-height: min(15rem, 40dvh);
    width: min(90rem, 100vw - 2rem);
    max-width: none;
    height: calc(100dvh - 2rem);
    max-height: none;
    padding-top: 0;
    scroll-padding: 4rem 0 calc(var(--card-height) + 2.5rem);
  }

  header { position: sticky; top: 0; z-index: 6; margin: 0 -0.8rem; padding: 0.6rem 0.8rem; background: inherit; }
  .spread { display: grid; grid-template-columns: minmax(0, 1fr); gap: 1.5rem; }
  .whereabouts { display: grid; }
  :root:has(.papers) { overflow: hidden; }
}

/* Each paper scrolls by itself, so the cartoon stays beside the list. */
@media screen and (width > 63rem) and (height > 32rem) {
  .papers { display: flex; flex-direction: column; gap: 0; scroll-padding: 0; }

  .spread {
    flex: 1;
    min-height: 0;
    grid-template: minmax(0, 1fr) / min((100dvh - 16.5rem) * 500 / 620, 40%) 21rem minmax(0, 1fr);
  }

  section { position: relative; padding: 0 0.4rem 0 1px; overflow-y: auto; scrollbar-width: thin; }
  .buying :global(fieldset) { position: sticky; top: 0; z-index: 1; margin-left: -1px; padding-left: 1px; background: var(--background); }
  .buying :global(:is(figure, .blank)) { scroll-margin-top: 5.5rem; }
  .whereabouts { display: none; }
}

@media screen and (max-width: 40rem) {
  .papers { width: 100vw; height: 100dvh; margin: 0; padding: 0 0.8rem; border-radius: 0; }
  h2 { font-size: 1.2rem; }
}

/* On paper, the list and the sheets follow the nine pages of the cartoon. */
@media print {
  .papers { padding: 0; background: none; animation: none; }
  .close, .taking-away, .overview, .hint { display: none; }
  .buying { break-before: page; }
}
