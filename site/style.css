@import "stet/look";

@palette { color: #17594a; gray: warm }

:root {
  --font-heading: "Iowan Old Style", "Palatino Linotype", Georgia, "Liberation Serif", serif;
  --paper: light-dark(#faf7f0, #171614);
}

body { background: var(--paper) }
h1, h2, .brand { font-family: var(--font-heading) }
article :is(h1, h2, h3, p, section, ul, form), article > * { margin-block: 0 }
.shell > header { padding-inline: 1rem }
.shell > header .brand { font-size: 1.2rem; color: var(--primary-text) }

/* Each verdict has a color, which it keeps wherever it appears. */
[data-verdict] { --tone: light-dark(#57534e, #c4bfb8) }
[data-verdict="one_day"] { --tone: light-dark(#1d5fa8, #8fbdf2) }
[data-verdict="season"], [data-verdict="so_far"] { --tone: light-dark(#9a4f06, #f0b464) }
[data-verdict="weekly"] { --tone: light-dark(#74389f, #cfa4ee) }
[data-verdict="needs_editor"] { --tone: light-dark(#b0302a, #f3a09a) }

.badge.verdict {
  color: var(--tone);
  background: color-mix(in srgb, var(--tone) 12%, var(--card));
}

.eyebrow {
  font-size: 0.8rem;
  font-weight: 600;
  letter-spacing: 0.06em;
  text-transform: uppercase;
  color: var(--primary-text);
}

/* A plate like the one that hangs in a shop's door. */
.sign {
  padding: 0.8rem 0.9rem;
  border-radius: 0.5rem;
  outline: 1px solid color-mix(in srgb, var(--card) 70%, transparent);
  outline-offset: -5px;
  background: var(--tone);
  color: var(--card);
  font: 700 1.05rem/1.15 var(--font-heading);
  letter-spacing: 0.05em;
  text-align: center;
  text-transform: uppercase;
  rotate: -2deg;
}
