.review {
  display: flex;
  flex-direction: column;
  gap: 1.1rem;
  box-sizing: border-box;
  width: 100%;
  max-width: 72rem;
  min-height: calc(100dvh - var(--look-bars));
  margin-inline: auto;
  padding: 1.25rem 2rem 0;
  outline: none;
}

header { display: grid; gap: 0.2rem; overflow-wrap: anywhere }
h1 { font-size: 1.75rem }
.back { display: none; margin-bottom: 0.5rem }
q { font: italic 1.1rem var(--font-heading); margin-right: 0.4rem }
.quote small { color: var(--muted-foreground) }

@media (max-width: 60rem) {
  .review { padding-inline: 1rem }
  .back { display: block }
  h1 { font-size: 1.4rem }
}
