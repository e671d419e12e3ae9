.comparable { --background: var(--card); display: grid; gap: 0.5rem; grid-template-columns: minmax(0, 1fr) }
.comparable :global(tr:has(.reported)) { --row-background: var(--secondary) }
