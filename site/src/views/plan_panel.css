.plan {
  display: grid;
  gap: 0.45rem;
}

h2 {
  margin: 0;
  font-size: 1.05rem;
  font-weight: 500;
}

h2 small { font: 0.8rem var(--font-sans) }

ol {
  max-height: 11.5rem;
  margin: 0;
  padding: 3px;
  overflow-y: auto;
  outline: none;
  list-style: none;
  font-size: 0.85rem;
}

li {
  display: flex;
  align-items: center;
  gap: 0.4rem;
  margin: 0;
}

/* These have the colors of the tags on the tree, as in src/paint/tags.stet. */
.tag {
  min-width: 1.35rem;
  padding-inline: 0.25rem;
  border-radius: 1rem;
  background: #ff6a55;
  color: #1a0d08;
  font: 700 0.75rem / 1.35rem var(--font-sans);
  text-align: center;
}

.wire .tag { background: #e8c55a }
.idle .tag { background: #8f8a84 }

.work { flex: 1 }
.idle .work { color: var(--muted-foreground) }
