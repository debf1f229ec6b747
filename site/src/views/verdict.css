.verdict { display: grid; gap: 0.7rem; }
button { min-height: 2.6rem; font-size: 0.95rem; }
.remark { min-height: 2lh; font: italic 1rem / 1.3 var(--font-heading); color: #f6e7c8; }
.praise { font-size: 1.5rem; }
