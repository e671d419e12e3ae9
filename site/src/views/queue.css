.queue {
  display: grid;
  grid-template-columns: 21rem minmax(0, 1fr);
  align-items: start;
}

.reports {
  position: sticky;
  top: var(--look-bars);
  height: calc(100dvh - var(--look-bars));
  overflow-y: auto;
  border-right: 1px solid var(--border);
  background: var(--card);
}

header {
  position: sticky;
  top: 0;
  display: flex;
  align-items: center;
  justify-content: space-between;
  padding-inline: 1rem 0.5rem;
  border-bottom: 1px solid var(--border);
  background: var(--card);
}

header :global([role="tablist"]) { border: 0; box-shadow: none }
.reports :global([role="tabpanel"]) { margin: 0; padding: 0 }
.none { padding: 2rem 1rem; text-align: center; color: var(--muted-foreground) }
.all-done { display: grid; gap: 1.5rem; justify-items: center; padding: 25vh 1rem 0 }
.all-done .sign { padding: 1.5rem 2.5rem; font-size: 2rem }

ul { margin: 0; padding: 0; list-style: none }
li { margin: 0; border-bottom: 1px solid var(--border) }

li a {
  display: grid;
  grid-template-columns: minmax(0, 1fr) auto;
  gap: 0.1rem 0.5rem;
  align-items: center;
  padding: 0.65rem 1rem;
  color: inherit;
  text-decoration: none;
  outline-offset: -2px;
}

li a:hover { background: var(--muted) }
li a[aria-current] { background: var(--selected); box-shadow: inset 3px 0 var(--primary) }
.place, .says { grid-column: 1 / -1; overflow-wrap: anywhere }
.when { color: var(--muted-foreground) }

/* A narrow screen shows either the list or the report. */
@media (max-width: 60rem) {
  .queue { display: block }
  .reports { position: static; height: auto; border: 0 }
  .queue.has-chosen .reports, .queue:not(.has-chosen) > :global(article) { display: none }
  li a[aria-current] { background: none; box-shadow: none }
}
