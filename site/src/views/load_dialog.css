/* The preview scrolls by itself, so that the buttons stay in view. */
.load { display: flex; flex-direction: column; gap: 1rem; max-height: calc(100dvh - 8rem); overflow-wrap: anywhere }
.load :is(h2, h3, p, ul, dl, details) { margin: 0 }
.preview { --gap: 0.75rem; min-height: 0; overflow-y: auto }
.stats { grid-template-columns: repeat(3, auto); gap: 0.5rem }
footer { display: flex; gap: 0.5rem; justify-content: end }

.lines { padding: 0; list-style: none }
.lines > li { display: grid; grid-template-columns: 4.5rem 1fr; padding-block: 0.5rem; border-top: 1px solid var(--border) }
.what small { white-space: nowrap }
.load :is(.note, .more) { margin-top: 0.2rem; padding: 0; border: 0; font-size: 0.87rem }
summary { min-height: 1.5rem; padding: 0 }
.note summary { font-weight: 400 }
