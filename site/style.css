@import "stet/look";

@palette { color: #f2a541; gray: cool }

:root {
  --font-heading: "Iowan Old Style", "Palatino Linotype", Palatino, Georgia, serif;
  overscroll-behavior: none;
}

main {
  display: grid;
  grid-template: minmax(6rem, 1fr) auto / minmax(0, 1fr);
  height: 100dvh;
  background: #08090d;
}

.toasts {
  --toasts-inset: 1.5rem 1.5rem auto auto;
}

.toast,
dialog {
  border-color: #ffffff1f;
  background: #10131f;
}

dialog {
  width: min(38rem, 100vw - 2rem);
  max-width: none;
}
