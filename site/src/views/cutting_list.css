.batch { margin-bottom: 1.2rem; break-inside: avoid; }
.batch :global(.data-table) { margin-inline: 0; }
.batch :global(:is(th, td)) { height: auto; padding: 0.3rem 0.5rem; font-size: 0.85rem; }

h4 { display: flex; align-items: center; gap: 0.45rem; margin: 0 0 0.3rem; font-size: 0.95rem; break-after: avoid; }
h4 svg { flex: none; width: 1rem; height: 1rem; border: 1px solid rgb(0 0 0 / 30%); border-radius: 3px; }
small { margin-left: auto; font-size: 0.85rem; font-weight: 400; text-align: end; }

@media screen {
  .batch :global(tr:has([aria-pressed="true"])) { --row-background: #f8dfa9; }
}

@media print {
  .batch { max-width: 110mm; }
  .batch :global(:is(th, td)) { padding-block: 0.15rem; }
}
