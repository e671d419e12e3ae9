.door { display: flex; flex-direction: column; gap: 0.75rem; padding: 1.25rem; overflow-wrap: anywhere }
.door :is(h2, h3, p, dl, dd, dt) { margin: 0 }
header { display: flex; gap: 1rem; align-items: start; justify-content: space-between }
h2 { font-size: 1.4rem }
h3 { display: flex; gap: 1rem; align-items: baseline; justify-content: space-between }
h3 small { font-weight: 400 }
.sign { flex: none; padding: 0.6rem 0.9rem; font-size: 0.9rem; rotate: 3deg }
.counter { display: grid; gap: 0.35rem; padding-top: 0.75rem; border-top: 1px solid var(--border) }

dl { display: grid; grid-template-columns: 1fr; gap: 0.25rem }
dl > div { display: flex; gap: 0.5rem; align-items: baseline; justify-content: space-between }
dt { flex: none; color: inherit; font-size: inherit; font-weight: 400 }
dd { text-align: right; font-weight: 600 }

/* Dots lead the eye from the days to their hours. */
.line::before { content: ""; order: 1; flex: 1; border-bottom: 1px dotted var(--input) }
.line dd { order: 2 }

.notice { margin-inline: -0.5rem; padding: 0.25rem 0.5rem; border-radius: 0.3rem; background: var(--warning-soft) }
.notice.weekly { background: light-dark(#f2e9fa, #352a40) }

footer { display: flex; gap: 0.75rem; align-items: center; margin-top: auto; padding-top: 0.25rem }
.doubts { margin-left: auto; font-size: 0.87rem }
