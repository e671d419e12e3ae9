.sides { display: grid; grid-template-columns: 22rem minmax(0, 1fr); gap: 1.25rem; align-items: start }
.work { display: grid; gap: 1.25rem }
.removals { display: flex; flex-wrap: wrap; gap: 0.25rem; margin-top: -0.75rem }
.removals button { color: var(--muted-foreground) }
.panel { display: grid; gap: 0.9rem; padding: 1.25rem }
.panel h2 { font-size: 1.25rem }
.pair:empty, .list:empty { display: none }
.history small { overflow-wrap: anywhere }
footer { display: flex; flex-wrap: wrap; gap: 0.75rem; align-items: center; justify-content: space-between }

@media (max-width: 60rem) {
  .sides { grid-template-columns: minmax(0, 1fr) }
}
