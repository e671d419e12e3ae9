.sides {
  display: grid;
  grid-template-columns: repeat(auto-fit, minmax(min(26rem, 100%), 1fr));
  gap: 1.25rem;
  align-items: start;
}

.sides > * { min-width: 0 }
.panel { --gap: 0.75rem; padding: 1.25rem }
h2 { font-size: 1.25rem }
pre { margin: 0; overflow-x: auto }
.alert { overflow-wrap: anywhere }
.panel :global(.drop-zone) { padding-block: 1.25rem }
