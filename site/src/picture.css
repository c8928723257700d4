.picture {
  position: relative;
  overflow: hidden;
  -webkit-user-select: none;
  user-select: none;
  -webkit-tap-highlight-color: transparent;
}

canvas {
  display: block;
  width: 100%;
  height: 100%;
  outline: none;
  cursor: pointer;
  touch-action: none;
}

/* The keyboard's finger also shows that the canvas has the focus. */
canvas:focus-visible + .fingertip {
  position: absolute;
  width: 3vmax;
  aspect-ratio: 1;
  border: 2px solid #ffbe6b;
  border-radius: 50%;
  box-shadow: 0 0 0 2px #0a102480;
  translate: -50% -50%;
  pointer-events: none;
}

/* The hint lies over the bottom of the canvas, and lets a finger draw through it. */
.hint {
  position: absolute;
  inset: auto 0 0;
  padding: 0 2rem 4vmax;
  pointer-events: none;
}

.hint p {
  margin: 0;
  color: #f4f7ff;
  font: italic clamp(1.1rem, 2vw, 1.6rem) / 1.3 var(--font-heading);
  text-align: center;
  text-shadow: 0 1px 0.6em #0a1024;
  text-wrap: balance;
  animation: condense 1.2s;
}

@keyframes condense {
  from {
    opacity: 0;
  }
}
