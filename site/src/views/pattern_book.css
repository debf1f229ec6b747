.book { grid-area: patterns; z-index: 1; border: 1px solid var(--border); border-radius: var(--radius); }
.subjects { display: grid; grid-template-columns: repeat(3, 1fr); }

.subjects a {
  padding: 0.55rem 0;
  box-shadow: 0 1px var(--border);
  color: var(--muted-foreground);
  text-align: center;
  text-decoration: none;
}

.subjects a:hover { color: var(--foreground); }
.subjects a[aria-current] { color: var(--brass); box-shadow: 0 2px var(--brass); }

.leaf { display: flex; justify-content: space-between; align-items: center; padding: 0.6rem 0.2rem; text-align: center; }
h2 { font-size: 1.1rem; font-style: italic; font-weight: 400; color: #f6e7c8; }
