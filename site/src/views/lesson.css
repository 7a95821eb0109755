/* Its height is kept, so that nothing below jumps as the pointer passes over the tree. */
.lesson {
  display: grid;
  align-content: start;
  gap: 0.45rem;
  min-height: 10.8rem;
  padding: 0.7rem 0.85rem;
  border-radius: var(--radius);
  background: color-mix(in srgb, var(--foreground) 5%, transparent);
  font-size: 0.85rem;
  line-height: 1.4;
}

ul {
  display: grid;
  gap: 0.45rem;
  margin: 0;
  padding: 0;
  list-style: none;
  color: var(--muted-foreground);
}

b {
  font-weight: 600;
  color: var(--foreground);
}

/* The dot is the mark that these buds have on the tree. */
strong {
  white-space: nowrap;
  color: var(--planned);

  &::before {
    content: "";
    display: inline-block;
    width: 0.5em;
    height: 0.5em;
    margin: 0 0.45em 0.1em 0.2em;
    border-radius: 50%;
    background: #fff;
    box-shadow: 0 0 0 2px currentColor, 0 0 8px currentColor;
  }
}

p, dd { margin: 0 }

dl {
  display: block;
  margin: 0;

  div {
    display: grid;
    grid-template-columns: 6.8rem 1fr 4.6rem;
    align-items: center;
    gap: 0.5rem;
  }
}

.bars span {
  display: block;
  height: 3px;
  margin-block: 2px;
  border-radius: 2px;
  background: var(--baseline);

  &:last-child { background: var(--planned) }
}

.change {
  text-align: right;
  white-space: nowrap;
  font-variant-numeric: tabular-nums;
}

input { width: 100% }
