svg { display: block; width: 100%; }
.flap { position: absolute; inset: 0; animation: fold 3.6s 0.4s ease-in-out; }

@keyframes fold {
  0%, 100% { transform: perspective(1100px) rotate3d(var(--axis), 0deg); }
  30%, 70% { transform: perspective(1100px) rotate3d(var(--axis), -62deg); filter: brightness(0.55); }
}

@media (prefers-reduced-motion: reduce) {
  .flap { animation: none; }
}
