@import "stet/look";

@palette { color: #f2a541; gray: cool }

main {
  display: grid;
  grid-template: minmax(0, 1fr) auto / minmax(0, 1fr);
  height: 100dvh;
  background: #08090d;
}

canvas {
  width: 100%;
  height: 100%;
  cursor: pointer;
  touch-action: none;
}
