.results {
  display: grid;
  grid-template-columns: repeat(auto-fill, minmax(min(22rem, 100%), 1fr));
  gap: 1.1rem;
  align-items: start;
}

.others { display: grid; gap: 0.5rem; padding: 1.25rem }
.others li + li { margin-top: 0.35rem }
