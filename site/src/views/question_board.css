/* The hops take this heading's place, so the row stays where it was clicked. */
h3 { display: flex; align-items: end; height: var(--hops-height); padding-bottom: 0.4rem; }

.facts { display: grid; grid-template-columns: repeat(2, minmax(0, 1fr)); gap: 0.5rem; margin: 0; }
.facts div { padding: 0.45rem 0.75rem; border: 1px solid var(--border); border-radius: 0.6rem; }
.facts .alternates { border-color: transparent; background: var(--highlight); }
.facts dd { display: grid; margin: 0; }
.facts strong { font-size: 1.1rem; line-height: 1.3; }
.facts small { font-size: 0.82rem; line-height: 1.3; color: var(--muted-foreground); }

footer { --gap: 1rem; flex-wrap: nowrap; }
footer button { flex: none; min-width: 8rem; min-height: 2.5rem; }
