.hops { position: relative; height: var(--hops-height); color: var(--mark); }

.hop {
  position: absolute;
  bottom: 0;
  border: 2px solid;
  border-bottom: 0;
  border-radius: 50% 50% 0 0 / 100% 100% 0 0;
  animation: appear 0.2s calc(var(--step) * var(--pace)) backwards;
}

/* The arrowhead is at the end where the hop lands. */
.hop::after {
  content: "";
  position: absolute;
  right: -5px;
  bottom: -6px;
  border: 5px solid transparent;
  border-top: 7px solid;
}

.crowded.is-wrong { height: 5rem; margin-bottom: -1rem; }
.crowded.is-wrong .hop { border-width: 1px 1px 0; }

.hop.back { border-width: 1px 1px 0; border-style: dashed; }
.hop.back::after { right: auto; left: -5px; }

span {
  position: absolute;
  top: -0.95rem;
  left: 50%;
  translate: -50%;
  font: 700 0.78rem/1 var(--font-mono);
}

/* A mistaken walk hangs below the row, so it's turned over, and its labels are turned back. */
.is-wrong, .is-wrong span { scale: 1 -1; }

/* Where the row of memory wraps, the hops land on a small copy of it that doesn't. */
@media (width < 56rem) {
  .hops { margin-bottom: 1rem; }
  .hops.is-wrong { margin-block: 1rem 0; }

  .hops::after {
    content: "";
    position: absolute;
    inset: calc(100% + 2px) 0 auto;
    height: 7px;
    background: repeating-linear-gradient(to right, var(--input) 0 calc(var(--slot) - 2px), transparent 0 var(--slot));
  }
}
