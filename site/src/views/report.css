.report { display: grid; gap: 0.8rem; align-content: start; min-height: 0; overflow-y: auto; scrollbar-width: thin; }
h2 { font-size: 1.25rem; font-weight: 400; color: #f6e7c8; }

.rule { display: grid; gap: 0.2rem; padding-top: 0.7rem; border-top: 1px solid var(--border); }
h3 { display: flex; align-items: center; gap: 0.45rem; font: 600 0.875rem var(--font-sans); }
h3::before { content: ""; width: 0.55rem; height: 0.55rem; margin-left: 2px; rotate: 45deg; background: var(--rule); }

.tally { display: flex; align-items: center; gap: 0.2rem; margin-left: auto; font-size: 0.78rem; color: var(--rule); }
.kept { color: #9bd49b; font-weight: 400; }
.limit { font-size: 0.78rem; line-height: 1.35; }

/* A long list scrolls, so that it doesn't push the other limits out of sight. */
ul { max-height: 8.2rem; margin: 0; padding: 0; overflow-y: auto; scrollbar-width: thin; list-style: none; }
li { margin: 0; }
.finding { display: block; width: 100%; padding: 0.17rem 0.45rem; border-radius: 4px; font-size: 0.8rem; text-align: start; outline-offset: -2px; }
.finding:hover { background: rgb(255 255 255 / 9%); }
.finding[aria-pressed="true"] { background: var(--rule); color: #1d0c09; }
