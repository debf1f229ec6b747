@import "stet/look";

@palette { color: #e9b44c; gray: warm }

:root {
  --font-heading: "Iowan Old Style", "Palatino Linotype", Palatino, Georgia, "Liberation Serif", serif;
  --radius: 6px;
  --brass: #e9b44c;
  --lead: #2b2c31;
  --lead-sheen: #767a85;
  --daylight: brightness(0.84) saturate(0.92);
}

svg { stroke-linecap: round; stroke-linejoin: round; }
