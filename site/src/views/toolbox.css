.toolbox { grid-area: tools; position: relative; display: grid; gap: 0.6rem; align-content: start; }
.tools { display: grid; grid-template-columns: repeat(4, 1fr); gap: 0.4rem; }

.tool {
  display: grid;
  justify-items: center;
  justify-content: center;
  gap: 0.3rem;
  padding: 0.65rem 0 0.5rem;
  border: 1px solid var(--border);
  border-radius: var(--radius);
  background: rgb(255 255 255 / 4%);
}

.tool :global(svg) { width: 1.35rem; height: 1.35rem; }
.tool:hover { border-color: var(--brass); }
.tool[aria-pressed="true"] { background: var(--brass); border-color: var(--brass); color: #231a10; }

/* The buttons below stay put when the directions change. */
.directions { min-height: 2lh; font-size: 0.8rem; }
.history { display: flex; justify-content: space-between; }
