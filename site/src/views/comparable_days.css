.comparable { display: grid; gap: 0.5rem; grid-template-columns: minmax(0, 1fr) }
.comparable :global(tr:has(.reported)) { --row-background: var(--secondary) }

/* The buttons come before the table where they can't stay in view. */
@media (max-width: 60rem) {
  .comparable { order: 1; margin-bottom: 1.25rem }
}
