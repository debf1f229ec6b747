@import "stet/look";

@palette { color: #e9b44c; gray: warm }

:root {
  --font-heading: "Iowan Old Style", "Palatino Linotype", Palatino, Georgia, "Liberation Serif", serif;
  --radius: 6px;
  --brass: #e9b44c;
  --lead: #2b2c31;
  --lead-sheen: #767a85;
  --daylight: brightness(0.93) saturate(0.92);
  --lamplight: brightness(1);
}

/* Each rule has a color, which ties the glazier's list to the marks on the window. */
.rule-color { --rule: #d9b8ff; }
.rule-notch { --rule: #ff8577; }
.rule-neck { --rule: #6fe3f0; }
.rule-seam { --rule: #ffd84d; }
.rule-room { --rule: #a6f06f; }

h1, h2, h3, p { margin: 0; }
h2 { font-family: var(--font-heading); }
svg { stroke-linecap: round; stroke-linejoin: round; }

body { background: radial-gradient(ellipse at 50% 35%, #33281e, #14100d 75%) fixed #14100d; }

/* The window takes all the height that there is, with the tools on one side and the glazier on the other. */
.workshop {
  --window-width: min((100dvh - 3rem) * 520 / 640, 100vw - 42rem);
  display: grid;
  grid-template:
    "masthead stage desk" auto
    "patterns stage desk" auto
    "tools    stage desk" 1fr / 17rem max(var(--window-width), 22rem) 19rem;
  gap: 1.5rem clamp(1.25rem, 2vw, 3rem);
  justify-content: center;
  min-height: 100dvh;
  padding: 1.5rem 0;
  overflow: clip;
  isolation: isolate;
  background-color: transparent;
  transition: background-color 1.4s;
}

/* With the light behind it, the glass blazes and everything else falls into shadow. */
.workshop.lit {
  --lead: #08080b;
  --lead-sheen: #121218;
  --daylight: brightness(1.04) saturate(1.25);
  --lamplight: brightness(0.35);
  background-color: #050408;
}

/* The marks wait until the cracking and the folding have been seen. */
.handed-in .sheet { animation: wait 2.2s; }
.handed-in .flap ~ .sheet { animation-duration: 4.4s; }
@keyframes wait { 0%, 90% { opacity: 0; } }

.masthead { grid-area: masthead; z-index: 1; display: grid; gap: 0.7rem; }
.masthead h1 { font-size: 2.6rem; font-weight: 400; line-height: 1; color: #f6e7c8; }
.masthead i { color: var(--brass); }
.stage { grid-area: stage; }
.desk { grid-area: desk; position: relative; display: flex; flex-direction: column; gap: 0.9rem; max-height: max(100dvh - 3rem, 32rem); }

/* A warning of damaged work may have to name every pattern in the book. */
[data-kind="warning"] { align-items: start; max-height: 40dvh; overflow-y: auto; }

@media (max-width: 63rem) {
  .workshop {
    grid-template: "masthead" "patterns" "stage" "tools" "desk" / minmax(0, clamp(22rem, 72dvh, 40rem));
    gap: 1rem;
    padding: 1rem 0.6rem 2rem;
  }

  .masthead h1 { font-size: 1.9rem; }
  .desk { max-height: none; }
}

/* Nothing prints with the papers. The look would only cover the page up, and its glow is slow to print. */
@media print {
  :root:has(.papers) { page: papers; }
  :root:has(.papers), body:has(.papers), .workshop:has(.papers) { background: none; transition: none; }
  .workshop:has(.papers) > :not(.desk), .desk:has(.papers) > :not(.papers) { display: none; }
}
