/* The measures go under the box and the name, so that all three fit across a phone. */
fieldset { display: flex; flex-wrap: wrap; gap: 0 0.4rem; min-width: 0; margin: 0 0 0.6rem; padding: 0; border: 0; }
label { flex: 1; display: grid; grid-template-columns: auto 1fr; align-content: center; align-items: center; gap: 0 0.4rem; min-height: 3rem; }
small { grid-column: 1 / -1; font-size: 0.75rem; white-space: nowrap; }

@media print {
  fieldset { display: none; }
}
