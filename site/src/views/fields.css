.fields { display: flex; flex-wrap: wrap; gap: 0.75rem; align-items: end }
.fields > label { width: 9.5rem; margin: 0 }
.fields > .closed { width: auto; padding-block: 0.45rem }
.weekdays { display: flex; gap: 0.2rem }
.weekdays button { width: 2.6rem; min-width: 0; padding-inline: 0; font-size: 0.8rem; font-weight: 500 }

.weekdays button[aria-pressed="true"] {
  border-color: var(--primary);
  background: var(--primary);
  color: var(--primary-foreground);
}

@media (max-width: 36rem) {
  .fields > label { flex: 1 1 8rem }
  .fields > .closed, .weekdays { flex-basis: 100% }
  .weekdays button { flex: 1; width: auto }
}
