.gallery {
  display: grid;
  justify-items: start;
  gap: 1rem;
  padding: 2rem clamp(1rem, 3vw, 1.75rem) 3rem;
  border-top: 1px solid var(--border);
  outline: none;
}

.gallery > p { margin: 0 }

h2 {
  margin: 0;
  font: 500 1.45rem var(--font-heading);
}

ul {
  display: grid;
  grid-template-columns: repeat(auto-fill, minmax(min(15rem, 42vw), 1fr));
  gap: 1.5rem 1rem;
  width: 100%;
  margin: 0;
  padding: 0;
  list-style: none;
}

li { margin: 0 }

.frame {
  display: grid;
  grid-template-columns: minmax(0, 1fr);
  gap: 0;
  width: 100%;
  text-align: start;
  transition: filter 0.2s;

  &:hover { filter: brightness(1.15) }

  b {
    margin-top: 0.5rem;
    font: 1.05rem var(--font-heading);
  }
}

.opened-shape {
  width: min(70rem, 94vw);
  max-width: none;

  &:has(figure:nth-child(3)) { width: min(100rem, 94vw) }
}

.pair {
  display: grid;
  grid-template-columns: repeat(auto-fit, minmax(15rem, 1fr));
  gap: 1rem;
  margin-block: 1rem;
}

figure { margin: 0 }

figcaption {
  margin-top: 0.4rem;
  color: var(--muted-foreground);
}

.shortfall { margin-block: 0 0.75rem }

footer {
  display: flex;
  flex-wrap: wrap;
  justify-content: end;
  gap: 0.5rem;

  > :first-child { margin-inline-end: auto }
}
