@import "stet/look";

@palette { color: #f2a541; gray: cool }

:root {
  --font-heading: "Iowan Old Style", "Palatino Linotype", Palatino, Georgia, serif;
  overscroll-behavior: none;
}

main {
  display: grid;
  grid-template: minmax(0, 1fr) auto / minmax(0, 1fr);
  height: 100dvh;
  background: #08090d;
}

canvas {
  width: 100%;
  height: 100%;
  cursor: pointer;
  touch-action: none;
}
