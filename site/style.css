@import "stet/look";

@palette { color: #3f46c8; gray: warm }

:root {
  --font-size: 1rem;
  --font-heading: "Iowan Old Style", "Palatino Linotype", Charter, Georgia, serif;
  --font-mono: ui-monospace, "SF Mono", Menlo, Consolas, "DejaVu Sans Mono", monospace;
  /* When an array is revealed, this is the time from one element to the next. */
  --pace: 45ms;
  --highlight: light-dark(#fbeab8, #3d3313);
  --hops-height: 2.75rem;
}

html, body { background: light-dark(#f5f2ea, #12100d); }

main {
  display: grid;
  grid-template-columns: minmax(0, 1fr);
  gap: 1rem;
  max-width: 74rem;
  margin-inline: auto;
  padding: 1.25rem 1.5rem 2rem;
}

.masthead {
  display: flex;
  flex-wrap: wrap;
  align-items: center;
  justify-content: space-between;
  gap: 0.5rem 2rem;
}

p, h3, h4 { margin-block: 0; }
h1 { font-size: 1.6rem; }
h2 { font: 700 2rem/1.25 var(--font-heading); letter-spacing: 0; }

h2 code {
  padding: 0;
  background: none;
  font-size: 0.9em;
  color: var(--primary-text);
  white-space: nowrap;
}

[role="tabpanel"] {
  display: grid;
  grid-template-columns: minmax(0, 1fr);
  gap: 0.75rem;
  padding: 0;
}

/* A board has its words on the left, the array on the right, and memory across the bottom. */
.board {
  display: grid;
  grid-template-columns: repeat(2, minmax(0, 1fr));
  align-items: center;
  gap: 1rem 2rem;
  padding: 1.5rem 2rem;
  border: 1px solid var(--border);
  border-radius: 1rem;
  background: var(--card);
  box-shadow: 0 12px 32px -20px #0005;
}

/* Scrolling to a new question brings its banner into view too. */
#prompt { outline: none; scroll-margin-top: 14rem; }

.brief { display: grid; gap: 1rem; align-self: start; }
.whole { grid-column: 1 / -1; }

.eyebrow {
  font: 600 0.72rem/1.4 var(--font-sans);
  letter-spacing: 0.07em;
  text-transform: uppercase;
  color: var(--muted-foreground);
}

.sum { font: 600 1rem/1.5 var(--font-mono); }

/* Each row of the array keeps its color in memory. */
.tinted {
  --hue: calc(215 + var(--row) * 58);
  --tint: light-dark(oklch(0.88 0.065 var(--hue)), oklch(0.42 0.075 var(--hue)));
}

.tinted.halo { --tint: light-dark(#e4e1da, #2b2925); }

.pip {
  display: block;
  width: 1.4rem;
  height: 0.5rem;
  border-radius: 1rem;
  background: var(--mark, #8884);
}

.is-chosen { --mark: var(--primary-text); }
.is-right { --mark: var(--success); }
.is-wrong { --mark: light-dark(#b8430b, #ffa262); }

@keyframes appear { from { opacity: 0; } }

@media (width < 56rem) {
  main { padding-inline: 0.6rem; }
  h2 { font-size: 1.5rem; }
  .masthead p { display: none; }
  .sum { font-size: 0.9rem; word-spacing: -0.3em; }
  .board { grid-template-columns: minmax(0, 1fr); padding: 1.1rem; }
}

@media (prefers-reduced-motion: reduce) {
  * { animation: none !important; transition: none !important; }
}
