.nest { padding: 0.5rem; border-radius: 0.6rem; background: var(--muted); }
code { margin-left: calc(var(--depth) * 2ch); padding: 0; background: none; font-size: 0.95rem; }
.body { display: block; padding: 0.4rem 0 0 2.6rem; }

.locked { display: grid; gap: 0.375rem; margin: 0; padding: 0; list-style: none; }
.locked li { padding: 0.25rem 0 0.25rem 2.6rem; }

@media (width < 56rem) {
  code { margin-left: calc(var(--depth) * 1ch); font-size: 0.85rem; }
}
