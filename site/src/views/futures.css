header {
  display: flex;
  align-items: baseline;
  justify-content: space-between;
}

h2 {
  font-size: 1.15rem;
  font-weight: 500;
}

.controls {
  display: flex;
  align-items: center;
  gap: 0.75rem;
  margin: 0.1rem 0 0.25rem;
}

input {
  flex: 1;
  min-width: 0;
  margin: 0;
}

.shielded { pointer-events: none }

.enlarged {
  width: min(72rem, 94vw);
  max-width: none;

  .controls { margin-block: 0.5rem }
  .pair { gap: min(2vw, 1.5rem) }
}

.pair {
  display: grid;
  grid-template-columns: repeat(2, minmax(0, 1fr));
  gap: 0.75rem;
}

.baseline { --ghost: var(--baseline) }
.planned { --ghost: var(--planned) }

h3 {
  margin-bottom: 0.35rem;
  font: 600 0.85rem var(--font-sans);
  color: var(--ghost);

  &::before {
    content: "";
    display: inline-block;
    width: 0.55em;
    height: 0.55em;
    margin: 0 0.5em 0.08em 0;
    border-radius: 50%;
    background: currentColor;
    box-shadow: 0 0 7px currentColor;
  }
}

dl {
  display: block;
  margin: 0.4rem 0 0;
  font-size: 0.82rem;

  div {
    display: flex;
    justify-content: space-between;
  }
}

dt { color: var(--muted-foreground) }

dd {
  margin: 0;
  font-variant-numeric: tabular-nums;
}

.blank {
  display: grid;
  place-content: center;
  justify-items: center;
  gap: 0.6rem;
  padding: 1rem;
  border: 1px dashed color-mix(in srgb, var(--planned) 40%, transparent);
  border-radius: var(--radius);
  text-align: center;
  color: var(--planned);
}
