footer {
  display: flex;
  flex-wrap: wrap;
  justify-content: space-between;
  margin: auto -0.5rem -0.4rem;
}
