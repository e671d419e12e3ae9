.editor { display: grid; gap: 0.9rem }
.extents { display: grid; grid-template-columns: repeat(auto-fit, minmax(12rem, 1fr)); gap: 0.6rem }

.extent {
  display: grid;
  grid-template-columns: auto 1fr;
  gap: 0.15rem 0.5rem;
  align-content: start;
  align-items: center;
  margin: 0;
  padding: 0.65rem 0.75rem;
  border: 1px solid var(--border);
  border-radius: 0.5rem;
  cursor: pointer;
}

.extent:hover { background: var(--muted) }
.extent:has(:checked) { border-color: var(--ring); background: var(--selected) }
.extent strong { grid-area: 1 / 2; min-height: 1.4rem }
.extent input { grid-area: 1 / 1 }
.prospect { grid-column: 2; display: grid; font-size: 0.85rem; font-weight: 400; color: var(--muted-foreground) }

.consequences {
  padding: 0.75rem 0 0 1.1rem;
  border-top: 1px solid var(--border);
  font-size: 0.87rem;
  color: var(--muted-foreground);
}

.consequences li { margin: 0.1rem 0 }
