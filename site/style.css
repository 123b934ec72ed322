@import "stet/look";

@palette { color: #f2c14e }

:root {
  --font-heading: "Iowan Old Style", "Palatino Linotype", Palatino, Georgia, "Liberation Serif", serif;
  background: #140f1f;
}

body {
  background: radial-gradient(ellipse at 35% 45%, #2a1f42, #140f1f 75%);
}

.stage {
  position: relative;
  width: min(100vw, 100dvh / 1.06 - 2rem);
}

#board {
  display: block;
  width: 100%;
  aspect-ratio: 1000 / 1060;
}
