.review {
  display: flex;
  flex-direction: column;
  gap: 1.25rem;
  box-sizing: border-box;
  width: 100%;
  max-width: 72rem;
  min-height: calc(100dvh - var(--look-bars));
  margin-inline: auto;
  padding: 1.25rem 2rem 0;
}

header { display: grid; gap: 0.2rem; overflow-wrap: anywhere }
h1 { font-size: 1.75rem }
.back { display: none; margin-bottom: 0.5rem }
q { font: italic 1.1rem var(--font-heading); margin-right: 0.4rem }
.quote small { color: var(--muted-foreground) }

.finding {
  display: grid;
  grid-template-columns: 9rem 1fr;
  gap: 1.25rem;
  align-items: center;
}

.finding h2 { font-size: 1.25rem }
.reason { margin-top: 0.2rem; max-width: 46rem }

@media (max-width: 60rem) {
  .review { padding-inline: 1rem }
  .back { display: block }
  h1 { font-size: 1.4rem }
}

@media (max-width: 36rem) {
  .finding { grid-template-columns: 1fr; gap: 0.75rem }
  .finding .sign { width: fit-content }
}
