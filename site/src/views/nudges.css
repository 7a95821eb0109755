/* They lie over the foot of the stage. */
.nudges {
  grid-area: stage;
  place-self: end center;
  z-index: 1;
  display: flex;
  gap: 0.5rem;
  margin-bottom: 0.4rem;
}
