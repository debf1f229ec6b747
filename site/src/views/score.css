.score {
  display: grid;
  gap: 0.7rem;
  padding: 1.5rem 1.2rem 1.2rem;
  border: 1px solid rgb(233 180 76 / 45%);
  border-radius: var(--radius);
  background: rgb(10 8 6 / 70%);
  text-align: center;
  animation: rise 0.9s 0.7s backwards;
}

h2 { font-size: 1.6rem; font-weight: 400; color: var(--brass); }
.stars { display: flex; justify-content: center; gap: 0.4rem; color: var(--brass); }
.stars :global(svg) { width: 2.1rem; height: 2.1rem; stroke-width: 1; }
.earned :global(svg) { fill: var(--brass); }

@keyframes rise { from { opacity: 0; translate: 0 0.6rem; } }
