@import "stet/look";

@palette { color: #f2a541; gray: cool }

:root {
  --font-heading: "Iowan Old Style", "Palatino Linotype", Palatino, Georgia, serif;
  overscroll-behavior: none;
}

main {
  display: grid;
  grid-template: minmax(0, 1fr) auto / minmax(0, 1fr);
  height: 100dvh;
  background: #08090d;
}

canvas {
  grid-area: 1 / 1;
  width: 100%;
  height: 100%;
  cursor: pointer;
  touch-action: none;
}

/* The hint lies over the bottom of the canvas, and lets a finger draw through it. */
.hint {
  grid-area: 1 / 1;
  place-self: end center;
  padding: 0 2rem 4vmax;
  pointer-events: none;
  user-select: none;
}

.hint p {
  margin: 0;
  color: #f4f7ff;
  font: italic clamp(1.1rem, 2vw, 1.6rem) / 1.3 var(--font-heading);
  text-align: center;
  text-shadow: 0 1px 0.6em #0a1024;
  text-wrap: balance;
  animation: condense 1.2s;
}

@keyframes condense {
  from {
    opacity: 0;
  }
}

.toasts {
  --toasts-inset: 1.5rem 1.5rem auto auto;
}

dialog h2 {
  font: italic 400 1.6rem/1.2 var(--font-heading);
}

dialog strong {
  color: #ffbe6b;
}

@media (hover: none) {
  dl.shortcuts {
    display: none;
  }
}
