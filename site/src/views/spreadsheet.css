.spreadsheet {
  --gap: 0.6rem;
  display: grid;
  grid-template-columns: repeat(auto-fit, minmax(min(26rem, 100%), 1fr));
  gap: 0.75rem 2rem;
  align-items: start;
  padding: 1.25rem;
}

.spreadsheet > * { min-width: 0 }
h2 { font-size: 1.25rem }
pre { margin: 0; overflow-x: auto; font-size: 0.8rem }
details, .loads { grid-column: 1 / -1; margin: 0 }
.loads { overflow-wrap: anywhere }
details li { margin-block: 0.25rem }
