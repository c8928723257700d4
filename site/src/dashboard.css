footer {
  display: grid;
  grid-template-columns: 1fr auto 1fr;
  align-items: end;
  gap: 0.5rem 1.5rem;
  padding: 0 1.75rem 1rem;
  background: linear-gradient(#101119, #07080d);
  user-select: none;
}

h1 {
  margin: 0;
  color: #8f9bb8;
  font: 400 0.95rem/1.2 var(--font-heading);
  letter-spacing: 0;
}

h1 em {
  display: block;
  color: #dfe7f8;
  font-size: 1.4rem;
}

.controls {
  display: flex;
  align-items: end;
  justify-content: center;
  gap: 1.25rem;
}

/* Each group is a switch that's sunk into the dashboard, with its name printed above it. */
fieldset {
  position: relative;
  display: flex;
  flex-flow: row nowrap;
  gap: 0;
  margin: 1.3rem 0 0;
  padding: 3px;
  border: 0;
  border-radius: 2rem;
  background: #040508;
  box-shadow: 0 0 0 1px #ffffff17;
}

legend {
  position: absolute;
  inset: -1.3rem 0 auto;
  color: #8f9bb8;
  font-size: 0.66rem;
  letter-spacing: 0.14em;
  text-align: center;
  text-transform: uppercase;
}

fieldset button {
  display: grid;
  place-content: center;
  width: 3rem;
  min-width: 0;
  height: 2.4rem;
  border-radius: 2rem;
  color: #9aa6c2;
  font-size: 0.85rem;
}

fieldset button[aria-pressed="true"] {
  background: #2a2118;
  color: #ffbe6b;
  box-shadow: inset 0 0 0 1px #ffbe6b40;
}

.dot {
  aspect-ratio: 1;
  border-radius: 50%;
  background: currentColor;
}

.breathe {
  height: 2.8rem;
  padding-inline: 1.6rem;
  border-radius: 2rem;
  font-size: 1rem;
  box-shadow: 0 0 1.6rem #f2a54133;
}

.tools {
  display: flex;
  justify-content: end;
}

.tools button {
  display: grid;
  place-content: center;
  justify-items: center;
  gap: 0.2rem;
  width: 3.4rem;
  min-width: 0;
  height: 2.8rem;
  padding: 0;
  border-radius: 0.7rem;
  color: #9aa6c2;
  font-size: 0.68rem;
  line-height: 1;
  white-space: nowrap;
}

.tools :global(svg) {
  width: 1.2rem;
  height: 1.2rem;
}

.tools button[aria-pressed="true"] {
  color: #ffbe6b;
}

@media (hover: hover) {
  button.plain:hover:not([aria-pressed="true"], :disabled) {
    color: #f4f7ff;
  }
}

@media (width < 70rem) {
  footer {
    grid-template-columns: 1fr auto;
    padding-inline: 0.75rem;
  }

  .controls {
    grid-area: 1 / 1 / 2 / -1;
  }

  h1 {
    font-size: 0.8rem;
  }

  h1 em {
    font-size: 1.05rem;
  }
}

/* The tools need a whole row, so the title goes on one small line below them. */
@media (width < 35rem) {
  footer {
    grid-template-columns: minmax(0, 1fr);
    row-gap: 0.4rem;
    padding-bottom: 0.5rem;
  }

  h1 {
    order: 1;
    text-align: center;
  }

  h1 em {
    display: inline;
    font-size: inherit;
  }

  .tools {
    justify-content: space-between;
  }

  .tools button {
    flex: auto;
    width: auto;
  }
}

@media (width < 32rem) {
  .controls {
    justify-content: space-between;
    gap: 0.4rem;
  }

  fieldset button {
    width: 9.4vw;
  }

  .breathe {
    padding-inline: 2.4vw;
    font-size: 0.9rem;
  }
}

/* A phone on its side has room for only one row. */
@media (height < 30rem) and (width >= 40rem) {
  footer {
    display: flex;
    justify-content: space-between;
    gap: 0.5rem;
    padding: 0 0.75rem 0.4rem;
  }

  h1 {
    position: absolute;
    clip-path: inset(50%);
  }

  .controls {
    gap: 0.5rem;
  }

  fieldset button {
    width: min(3rem, 5vw);
  }

  .breathe {
    padding-inline: 1.4vw;
    font-size: 0.9rem;
  }

  .tools {
    flex: 0 1 24rem;
  }

  .tools button {
    flex: auto;
    width: auto;
  }
}
