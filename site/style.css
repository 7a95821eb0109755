@import "stet/look";

@palette { color: #d9a05b; gray: warm }

:root {
  --font-heading: "Iowan Old Style", "Palatino Linotype", Palatino, "Book Antiqua", Georgia, serif;
  --radius: 8px;

  /* The colors of the two ghosts, as in src/paint/ghost.stet. */
  --planned: #6ff0dc;
  --baseline: #ffb45e;
}

.workshop {
  display: grid;
  grid-template-columns: minmax(0, 1fr) clamp(23rem, 31vw, 32rem);
  height: max(100dvh, 30rem);
}

.alcove {
  display: grid;
  grid-template: "stage" minmax(0, 1fr) "almanac" auto / minmax(0, 1fr);
}

.desk {
  display: flex;
  flex-direction: column;
  gap: 0.9rem;
  padding: 1.25rem 1.4rem;
  overflow-y: auto;
  scrollbar-gutter: stable;
  border-left: 1px solid var(--border);
}

.toasts { --toasts-inset: 1rem auto auto 1rem }

h1 {
  margin: 0;
  font-size: 1.45rem;
  font-weight: 500;
}

@media (min-width: 1700px) and (min-height: 950px) {
  :root { font-size: 120% }
}

@media (max-width: 820px) {
  .workshop {
    grid-template-columns: minmax(0, 1fr);
    height: auto;
  }

  .alcove { grid-template-rows: min(88vw, 60dvh) auto }

  .desk {
    padding: 1rem;
    border-left: 0;
    overflow-y: visible;
  }

  h1 { order: -1 }
}
