h2 {
  margin-bottom: 0.75rem;
  outline: none;
  font: italic 400 1.6rem/1.2 var(--font-heading);
}

p {
  color: #cdd6ea;
}

strong {
  color: #ffbe6b;
}

dl.keys {
  display: grid;
  grid-template-columns: repeat(auto-fit, minmax(13rem, 1fr));
  column-gap: 2rem;
}

@media (hover: none) {
  p.keys,
  dl.keys {
    display: none;
  }
}
