.glow, .sunlight { position: absolute; pointer-events: none; animation: dawn 1.8s ease-out; }
.glow { inset: 0; width: 100%; z-index: -1; scale: 1.2; filter: blur(70px); opacity: 0.6; }

.sunlight {
  inset: 3.2% 3.9%;
  background: radial-gradient(circle at 42% 26%, rgb(255 250 225 / 70%), transparent 55%, rgb(0 0 20 / 35%));
  mix-blend-mode: soft-light;
}

@keyframes dawn { from { opacity: 0; } }
