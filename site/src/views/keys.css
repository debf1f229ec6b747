.help { width: min(38rem, 100vw - 2rem); max-width: none; }
h2 { font-size: 1.4rem; font-weight: 400; outline: none; }
ol { display: grid; gap: 0.5rem; margin: 0.7rem 0 1.1rem; padding-left: 1.2rem; }
b { color: var(--brass); }
p { margin: 0.8rem 0; }
.keys { margin: 0.5rem 0 0; }
