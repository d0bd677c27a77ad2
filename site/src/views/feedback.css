.feedback {
  display: grid;
  grid-template-columns: subgrid;
  align-items: start;
  row-gap: 1rem;
  padding-top: 1rem;
  border-top: 1px solid var(--border);
  animation: appear 0.3s;
}

.verdict { display: grid; gap: 0.75rem; justify-items: start; }

.verdict h3 {
  margin-bottom: 0.25rem;
  font: 700 1.4rem/1.25 var(--font-heading);
  color: var(--mark);
}

.verdict button { min-width: 8rem; min-height: 2.5rem; scroll-margin-bottom: 2rem; }

.workings { display: grid; gap: 0.5rem; }

.working {
  padding: 0.5rem 0.85rem;
  border-radius: 0.6rem;
  background: color-mix(in srgb, var(--mark) 9%, var(--card));
}

.working header {
  display: flex;
  flex-wrap: wrap;
  align-items: baseline;
  justify-content: space-between;
  column-gap: 1rem;
}

.working h4 { color: var(--mark); }
