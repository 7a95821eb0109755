.care {
  display: flex;
  flex-wrap: wrap;
  justify-content: space-between;
  gap: 0.45rem 0.75rem;
}

h3 {
  margin-bottom: 0.3rem;
  font: 600 0.72rem var(--font-sans);
  letter-spacing: 0.08em;
  text-transform: uppercase;
  color: var(--muted-foreground);
}

.assumption {
  width: 100%;
  font-size: 0.8rem;
}
