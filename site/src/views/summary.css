.summary { row-gap: 1.5rem; }
.again { display: grid; gap: 0.35rem; }

.findings {
  display: grid;
  grid-template-columns: repeat(auto-fit, minmax(15rem, 1fr));
  gap: 1rem;
  margin: 0;
  padding: 0;
  list-style: none;
}

.findings li {
  display: grid;
  align-content: start;
  justify-items: start;
  gap: 0.5rem;
  margin: 0;
  padding: 1.1rem;
  border-radius: 0.75rem;
  background: color-mix(in srgb, var(--tint) 45%, var(--card));
}

.findings .badge { background: var(--card); }
h3 { font: 700 1.3rem/1.25 var(--font-heading); }

section :global(td), section :global(.status) { white-space: normal; }

@media (width >= 56rem) {
  .again { justify-self: end; }
}
