.week {
  display: grid;
  grid-template-columns: auto minmax(0, 1fr) minmax(0, 1fr) auto;
  gap: 0.4rem 0.6rem;
  align-items: center;
}
