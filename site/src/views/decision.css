.decision, .plan-decision {
  display: grid;
  grid-auto-columns: 1fr;
  grid-auto-flow: column;
  gap: 0.5rem;
}

/* On a phone, these stay in reach while the tree is in view. They're only pinned over what comes
   before them, so there they come before the futures. */
@media (max-width: 820px) {
  .decision { order: -1 }

  .pending {
    position: sticky;
    bottom: 0;
    margin-block: -0.6rem;
    padding-block: 0.6rem;
    background: var(--background);
  }
}
