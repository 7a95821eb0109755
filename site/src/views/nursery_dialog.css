.nursery {
  width: min(60rem, 94vw);
  max-width: none;
}

h2 { font: 500 1.45rem var(--font-heading) }

.stock {
  display: grid;
  grid-template-columns: repeat(auto-fit, minmax(min(12rem, 36vw), 1fr));
  align-items: start;
  gap: 0.6rem;
  margin-block: 1rem;

  button {
    display: grid;
    grid-template-columns: minmax(0, 1fr);
    gap: 0;
    padding: 0.4rem;
    border: 2px solid transparent;
    border-radius: 12px;
    text-align: start;
  }

  [aria-pressed="true"] { border-color: var(--primary) }

  b {
    margin-top: 0.5rem;
    font: 1.05rem var(--font-heading);
  }
}

footer {
  display: flex;
  flex-wrap: wrap;
  gap: 0.5rem;
}

.end { margin-inline-start: auto }
