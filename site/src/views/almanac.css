.almanac {
  display: flex;
  align-items: center;
  justify-content: space-between;
  gap: 1rem;
  padding: 0 1.75rem 1.1rem;
  background: #080605;
}

.date {
  margin: 0;
  font: 1.45rem var(--font-heading);
}

.facts {
  margin: 0.1rem 0 0;
  font-size: 0.8rem;
}

.pace::before { content: " · " }

button {
  flex: none;
  min-width: 11rem;
}

@media (max-width: 820px) {
  .almanac { padding: 0 1rem 0.75rem }
  .date { font-size: 1.15rem }
  .pace { display: block }
  .pace::before { content: none }
  button { min-width: 0 }
}
