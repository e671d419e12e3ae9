@import "stet/look";

@palette { color: #17594a; gray: warm }

:root {
  --font-heading: "Iowan Old Style", "Palatino Linotype", Georgia, "Liberation Serif", serif;
  --paper: light-dark(#faf7f0, #171614);
}

body { background: var(--paper) }
h1, h2, .brand { font-family: var(--font-heading) }
:is(article, .panel) :is(h1, h2, h3, p, section, ul, form), article > * { margin-block: 0 }
.shell > header { padding-inline: 1rem }
.shell > header .sample { margin-right: auto; text-decoration: none }
.shell > header .brand { font-size: 1.2rem; color: var(--primary-text) }

/* Each verdict has a color, which it keeps wherever it appears. */
[data-verdict] { --tone: light-dark(#57534e, #c4bfb8) }
[data-verdict="one_day"] { --tone: light-dark(#1d5fa8, #8fbdf2) }
[data-verdict="season"], [data-verdict="so_far"] { --tone: light-dark(#9a4f06, #f0b464) }
[data-verdict="weekly"] { --tone: light-dark(#74389f, #cfa4ee) }
[data-verdict="needs_editor"] { --tone: light-dark(#b0302a, #f3a09a) }
[data-verdict="done"] { --tone: light-dark(#17594a, #86d3bd) }

.badge.verdict {
  color: var(--tone);
  background: color-mix(in srgb, var(--tone) 12%, var(--card));
}

.eyebrow {
  font-size: 0.8rem;
  font-weight: 600;
  letter-spacing: 0.06em;
  text-transform: uppercase;
  color: var(--primary-text);
}

/* A plate like the one that hangs in a shop's door. */
.sign {
  padding: 0.8rem 0.9rem;
  border-radius: 0.5rem;
  outline: 1px solid color-mix(in srgb, var(--card) 70%, transparent);
  outline-offset: -5px;
  background: var(--tone);
  color: var(--card);
  font: 700 1.05rem/1.15 var(--font-heading);
  letter-spacing: 0.05em;
  text-align: center;
  text-transform: uppercase;
  rotate: -2deg;
}

/* A sign, with a headline and a sentence or two beside it. */
.finding {
  display: grid;
  grid-template-columns: 10.5rem 1fr;
  gap: 1.25rem;
  align-items: center;
}

.finding .lead { font-size: 0.8rem; color: var(--muted-foreground) }
.finding h2 { font-size: 1.25rem }
.finding .reason { margin-top: 0.2rem; max-width: 46rem; overflow-wrap: anywhere }

.panel {
  padding: 1rem;
  border: 1px solid var(--border);
  border-radius: 0.75rem;
  background: var(--card);
}

/* The buttons that settle a report stay in view at the foot of the window. */
article > .action-bar {
  position: sticky;
  z-index: 3;
  bottom: 0;
  display: flex;
  gap: 0.5rem;
  align-items: center;
  margin-top: auto;
  padding-block: 0.7rem;
  border-top: 1px solid var(--border);
  background: var(--paper);
}

.action-bar > p { flex: 1 }

/* On a narrow screen, the foot of the window belongs to the navigation. */
@media (max-width: 60rem) {
  article > .action-bar { position: static; flex-wrap: wrap; margin-top: 0; padding-top: 0; border: 0 }
}

@media (max-width: 36rem) {
  .finding { grid-template-columns: 1fr; gap: 0.75rem }
  .finding .sign { width: fit-content }
  .action-bar > p { flex-basis: 100% }
}

/* A screen that's read from top to bottom. */
.sheet {
  display: grid;
  grid-template-columns: minmax(0, 1fr);
  gap: 1.25rem;
  align-content: start;
  box-sizing: border-box;
  width: 100%;
  max-width: 76rem;
  margin-inline: auto;
  padding: 1.5rem clamp(1rem, 3vw, 2rem) 3rem;
}

.sheet > header { display: flex; flex-wrap: wrap; gap: 0.5rem; align-items: center }
.sheet > header hgroup { flex: 1 1 20rem; overflow-wrap: anywhere }
.sheet h1 { font-size: 1.75rem }

dialog.wide { width: min(44rem, 100vw - 2rem); max-width: none }
.pair { display: grid; grid-template-columns: repeat(auto-fill, minmax(min(15rem, 100%), 1fr)); gap: 0.75rem }
.panel tr { --row-background: var(--card) }
