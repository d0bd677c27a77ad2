.hops { position: relative; height: var(--hops-height); color: var(--mark); }

.hop {
  position: absolute;
  bottom: 0;
  border: 2px solid;
  border-bottom: 0;
  border-radius: 50% 50% 0 0 / 100% 100% 0 0;
}

.hop, span { animation: appear 0.2s calc(var(--step) * var(--pace)) backwards; }

/* The arrowhead is at the end where the hop lands. */
.hop::after {
  content: "";
  position: absolute;
  right: -5px;
  bottom: -6px;
  border: 5px solid transparent;
  border-top: 7px solid;
}

.crowded.is-wrong { height: 5rem; margin-bottom: -1rem; }
.crowded.is-wrong .hop { border-width: 1px 1px 0; }

.hop.back { border-width: 1px 1px 0; border-style: dashed; }
.hop.back::after { right: auto; left: -5px; }

/* This is as wide as a slot, so that a query can ask whether a label fits in one. */
.one-slot {
  container-type: inline-size;
  width: var(--slot);
  height: 100%;
  font: 700 0.78rem/1 var(--font-mono);
}

.labels { display: flex; width: calc(var(--slots) * 100%); height: 100%; }
.labels div { display: flex; align-items: end; justify-content: end; }
.joined { display: none; }

/* A label that has given way may cross an arc, so it has a background. */
span { position: relative; margin: 0 0 1px 0.5ch; background: var(--card); white-space: nowrap; }

@container (width < 1.2rem) {
  .apart { display: none; }
  .joined { display: flex; }
}

/* A mistaken walk hangs below the row, so it's turned over, and its labels are turned back. */
.is-wrong, .is-wrong span { scale: 1 -1; }

/* Where the row of memory wraps, the hops land on a small copy of it that doesn't. */
@media (width < 56rem) {
  .hops { margin-bottom: 1rem; }
  .hops.is-wrong { margin-block: 1rem 0; }

  .hops::after {
    content: "";
    position: absolute;
    inset: calc(100% + 2px) 0 auto;
    height: 7px;
    background: repeating-linear-gradient(to right, var(--input) 0 calc(var(--slot) - 2px), transparent 0 var(--slot));
  }
}
